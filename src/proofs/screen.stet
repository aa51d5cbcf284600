part of screen

// Typing codes one at a time is the same as adding them all at once, if they fit.
proof fn a_run_is_typed_at_once(viewer: Viewer, run: Run, count: Int) {
  require run.has_no_pause(), 1 <= count <= run.size

  spec ready = viewer.ready_for(run.codes[0], run.frame_at(0))

  require ready.cursor is not none, ready.typed().size + count <= 32
  require ready.cursor is some(at)
    and (ready.lines[at].wording.takes_room or every k in 0..count { run.codes[k] == damage_mark })
  decreases count

  claim run.typed_into(viewer, count)
    == ready.retype(ready.typed() + run.codes[..count], run.frame_at(count - 1))

  if count > 1 { a_run_is_typed_at_once(viewer, run, count - 1) }
}

proof fn filling_goes_on(rows: [Bool], room: Int) {
  require room >= 0
  decreases rows.size
  claim filling(rows, room + 1) == filling(rows, room) + filling(rows[filling(rows, room)..], 1)

  if rows.size > 0 and room > 0 { filling_goes_on(rows[1..], room - Int(rows[0])) }
}

proof fn the_next_level(sent: Captions, row: Int) {
  require 0 <= row < sent.after.size

  spec level = sent.level_with(row)
  claim sent.level_with(row + 1)
    == level
      + if sent.after[row].takes_room { filling(room_of(sent.before)[level..], 1) } else { 0 }

  filling_goes_on(room_of(sent.before), taken(room_of(sent.after)[..row]))
}

proof fn reported_lines_come_in_parts(
  first: [ModelLine],
  second: [ModelLine],
  is_speech_only: Bool,
) {
  spec (earlier, later) = (reported(first, is_speech_only), reported(second, is_speech_only))
  claim reported(first + second, is_speech_only) == earlier + later
  claim Page {}.add_all(earlier + later) == Page {}.add_all(earlier).add_all(later)

  lines_can_come_in_parts(Page {}, earlier, later)  // The second claim holds for any two lists.
}
