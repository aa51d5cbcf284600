part of rules

// Where a row is once the noise has been left out.
spec fn number_of(rows: [Wording], at: Int) -> Int {
  require 0 <= at <= rows.size

  taken(room_of(rows)[..at])
}

spec fn cleaned(sent: Captions) -> Captions {
  Captions {
    before: without_noise(sent.before),
    after: without_noise(sent.after),
    unmatched: number_of(sent.before, min(sent.unmatched, sent.before.size)),
  }
}

proof fn numbers_count_the_rest(rows: [Wording], at: Int) {
  require 0 <= at <= rows.size
  decreases at
  claim without_noise(rows[..at]).size == number_of(rows, at)

  if at > 0 { numbers_count_the_rest(rows, at - 1) }
}

proof fn a_row_keeps_its_number(rows: [Wording], at: Int) {
  require 0 <= at < rows.size

  spec (clean, number) = (without_noise(rows), number_of(rows, at))
  claim number_of(rows, at + 1) == number + Int(rows[at].takes_room)
  claim if rows[at].takes_room { number < clean.size and clean[number] == rows[at] }

  numbers_count_the_rest(rows, at)
}

proof fn a_row_is_replaced(rows: [Wording], at: Int, row: Wording) {
  require 0 <= at < rows.size, rows[at].takes_room, row.takes_room
  claim number_of(rows, at) < without_noise(rows).size
    and without_noise(rows.with_item_at(at, row))
      == without_noise(rows).with_item_at(number_of(rows, at), row)

  numbers_count_the_rest(rows, at)
}

proof fn the_search_passes_over_noise(line: Wording, rows: [Wording], top: Int) {
  require only_noise_lacks_room(rows), 0 <= top <= rows.size
  decreases rows.size - top

  spec clean = earlier_copy(line, without_noise(rows), number_of(rows, top))
  claim if earlier_copy(line, rows, top) is some(found) {
    rows[found].takes_room and clean == number_of(rows, found)
  } else {
    clean is none
  }

  if top == rows.size {
    numbers_count_the_rest(rows, top)
  } else {
    the_search_passes_over_noise(line, rows, top + 1)
    a_row_keeps_its_number(rows, top)
    if earlier_copy(line, rows, top + 1) is some(found) { a_row_keeps_its_number(rows, found) }
    if not rows[top].takes_room { noise_matches_nothing(rows[top], line) }
  }
}

proof fn filling_takes_that_room(rows: [Bool], room: Int) {
  require room >= 0
  decreases rows.size
  claim taken(rows[..filling(rows, room)]) == min(room, taken(rows))
  claim if every takes_room in rows { takes_room } { filling(rows, room) == min(room, rows.size) }

  if rows.size > 0 and room > 0 { filling_takes_that_room(rows[1..], room - Int(rows[0])) }
}

proof fn levels_pass_over_noise(sent: Captions, row: Int) {
  require 0 <= row <= sent.after.size

  spec (clean, number) = (cleaned(sent), number_of(sent.after, row))
  claim number <= clean.after.size
    and clean.level_with(number) == number_of(sent.before, sent.level_with(row))

  numbers_count_the_rest(sent.after, sent.after.size)
  prove taken(room_of(clean.after)[..number]) == number
  filling_takes_that_room(room_of(sent.before), number)
  filling_takes_that_room(room_of(clean.before), number)
}

proof fn a_match_passes_over_noise(sent: Captions, row: Int) {
  require only_noise_lacks_room(sent.before), 0 <= row < sent.after.size
  require sent.after[row].takes_room, sent.unmatched <= sent.before.size

  spec (clean, number) = (cleaned(sent), number_of(sent.after, row))
  claim number < clean.after.size and cleaned(sent.match_row(row)) == clean.match_row(number)

  spec (line, level) = (sent.after[row], sent.level_with(row))
  spec top = max(level, sent.unmatched)
  a_row_keeps_its_number(sent.after, row)
  levels_pass_over_noise(sent, row)
  prove max(clean.level_with(number), clean.unmatched) == number_of(sent.before, top)
  the_search_passes_over_noise(line, sent.before, top)
  if earlier_copy(line, sent.before, top) is some(found) {
    spec matched = sent.match_row(row)
    a_row_keeps_its_number(sent.before, found)
    a_row_is_replaced(sent.before, found, matched.before[found])
    a_row_is_replaced(sent.after, row, matched.after[row])
    prove room_of(matched.before) == room_of(sent.before)
  }
}

proof fn matching_passes_over_noise(sent: Captions, count: Int) {
  require only_noise_lacks_room(sent.before), only_noise_lacks_room(sent.after)
  require sent.unmatched == 0, 0 <= count <= sent.after.size
  decreases count

  spec (clean, number) = (cleaned(sent), number_of(sent.after, count))
  claim sent.match_rows(count).unmatched <= sent.before.size
  claim number <= clean.after.size and cleaned(sent.match_rows(count)) == clean.match_rows(number)

  if count > 0 {
    spec (row, so_far) = (count - 1, sent.match_rows(count - 1))
    spec line = so_far.after[row]
    matching_passes_over_noise(sent, row)
    matching_leaves_noise(sent, row)
    a_row_keeps_its_number(sent.after, row)
    if line.takes_room {
      a_match_passes_over_noise(so_far, row)
    } else if earlier_copy(line, so_far.before, max(so_far.level_with(row), so_far.unmatched))
        is some(found) {
      noise_matches_nothing(line, so_far.before[found])
    }
  }
}
