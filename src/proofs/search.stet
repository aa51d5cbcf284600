part of search

// These are the speech's last lines, and no match could reach past them from a later one.
spec fn is_enough_of(kept: [ModelLine], speech: [ModelLine]) -> Bool {
  kept.size <= speech.size
    and kept == speech[speech.size - kept.size..]
    and (kept.size == speech.size or words_of_lines(kept).size >= max_match_size)
}

spec fn has_enough_before_its_end(kept: [ModelLine], speech: [ModelLine]) -> Bool {
  kept.size > 0
    and is_enough_of(kept, speech)
    and (kept.size == speech.size
      or words_of_lines(kept).size - words_to_write(kept[kept.size - 1]).size >= max_match_size)
}

proof fn a_line_goes_in_front(lines: [ModelLine], first: Int) {
  require 0 <= first < lines.size

  spec line = lines[first]
  claim words_of_lines(lines[first..]).size
    == words_to_write(line).size + words_of_lines(lines[first + 1..]).size
  claim lowest_frame(lines[first..])
    == if first + 1 == lines.size {
      line.first_frame
    } else {
      min(line.first_frame, lowest_frame(lines[first + 1..]))
    }

  claim highest_frame(lines[first..])
    == if first + 1 == lines.size {
      line.last_frame
    } else {
      max(line.last_frame, highest_frame(lines[first + 1..]))
    }
}

proof fn a_text_can_be_cut(lines: [ModelLine], first: Int) {
  require 0 <= first <= lines.size
  claim text_of(lines) == text_of(lines[..first]) + words_of_lines(lines[first..])
}

proof fn words_end_in_a_space(codes: [u8], end: Int) {
  require 0 < end <= codes.size, codes[end - 1] == ' '
  decreases end
  claim squeezed(codes, end).is_empty() or squeezed(codes, end).last() == ' '

  if end > 1 and codes[end - 2] == ' ' { words_end_in_a_space(codes, end - 1) }
}

proof fn a_text_ends_in_a_space(lines: [ModelLine]) {
  decreases lines.size
  claim text_of(lines).last() == ' '

  if lines.last() is some(last) {
    a_text_ends_in_a_space(lines[..lines.size - 1])
    words_end_in_a_space(last.wording.codes + [' '], last.wording.codes.size + 1)
  }
}

proof fn a_finding_is_the_models(found: Finding?, phrases: [List<u8>], text: [u8], from: Int) {
  require is_sound(found, phrases, text, from)
  require every words in phrases { covers_all(found, words, text, from, text.size) }
  claim (found is none) == (earliest_start(phrases, text, from, text.size) is none)
  claim if found is some(f) {
    earliest_start(phrases, text, from, text.size) == f.start
      and f.is_exact == has_exact_match(phrases, text, from)
  }
}

// The text has lost its first `dropped` codes, which no match that ends after `from` could reach.
spec fn is_end_of(text: [u8], whole: [u8], dropped: Int, from: Int) -> Bool {
  0 <= dropped <= whole.size and text == whole[dropped..] and from > max_match_size
}

proof fn a_start_moves_with_its_text(
  phrases: [List<u8>],
  text: [u8],
  whole: [u8],
  dropped: Int,
  from: Int,
  start: Int,
) {
  require is_end_of(text, whole, dropped, from)
  claim begins_match(phrases, text, from, start)
    == begins_match(phrases, whole, from + dropped, start + dropped)
}

proof fn exactness_moves_with_its_text(
  phrases: [List<u8>],
  text: [u8],
  whole: [u8],
  dropped: Int,
  from: Int,
) {
  require is_end_of(text, whole, dropped, from)
  claim has_exact_match(phrases, text, from) == has_exact_match(phrases, whole, from + dropped)
}

proof fn the_earliest_moves_with_its_text(
  phrases: [List<u8>],
  text: [u8],
  whole: [u8],
  dropped: Int,
  from: Int,
) {
  require is_end_of(text, whole, dropped, from)

  spec ours = earliest_start(phrases, text, from, text.size)
  spec theirs = earliest_start(phrases, whole, from + dropped, whole.size)
  claim if ours is some(start) { start > 0 and theirs == start + dropped } else { theirs is none }

  if ours is some(start) {
    a_start_moves_with_its_text(phrases, text, whole, dropped, from, start)
  }
}

proof fn old_lines_are_not_needed(lines: [ModelLine], first: Int, size: Int) {
  require 0 <= first < lines.size, 0 < size <= words_of_lines(lines[first..]).size
  decreases lines.size
  claim lines_for(lines[first..], size) == lines_for(lines, size)

  spec (earlier, last) = (lines[..lines.size - 1], lines[lines.size - 1])
  if size > words_to_write(last).size {
    old_lines_are_not_needed(earlier, first, size - words_to_write(last).size)
  }
}

proof fn old_lines_change_no_result(
  phrases: [List<u8>],
  kept: [ModelLine],
  speech: [ModelLine],
  label: Text?,
) {
  require has_enough_before_its_end(kept, speech)
  claim result_for(phrases, kept, label) == result_for(phrases, speech, label)

  if kept.size < speech.size {
    spec (first, text, whole) = (speech.size - kept.size, text_of(kept), text_of(speech))
    spec (dropped, from) =
      (whole.size - text.size, text.size - words_to_write(kept[kept.size - 1]).size)
    a_text_ends_in_a_space(speech[..first])
    the_earliest_moves_with_its_text(phrases, text, whole, dropped, from)
    exactness_moves_with_its_text(phrases, text, whole, dropped, from)
    if earliest_start(phrases, text, from, text.size) is some(start) {
      old_lines_are_not_needed(speech, first, text.size - start)
    }
  }
}

proof fn enough_is_still_kept(
  before: [ModelLine],
  speech: [ModelLine],
  kept: [ModelLine],
  line: ModelLine,
) {
  require is_enough_of(before, speech), has_enough_before_its_end(kept, with_line(before, line))
  claim has_enough_before_its_end(kept, with_line(speech, line))

  prove before.last() == speech.last()
}
