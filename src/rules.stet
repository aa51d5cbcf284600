// What's true of the model's transcripts and searches, and so of the decoder's. The numbers are
// those of the rules in NOTES.md.
part proofs/copies
part proofs/crowding
part proofs/descriptions
part proofs/frames
part proofs/hiding
part proofs/marks
part proofs/noise
part proofs/readings
part proofs/spaces
part proofs/window

import ./model/descriptions { is_cut_off, is_described, is_description, spoken, spoken_codes }
import ./model/lines {
  Captions, ModelLine, Wording, earlier_copy, end_of, indent_of, marks_in, marks_of_line,
  marks_of_lines, match_as_they_stand, room_of, without_outer_spaces,
}
import ./model/matches {
  can_be_read, in_lower_case, is_exact_match, is_match, is_word_character, letters_in, phrase_words,
}
import ./model/page { Page, Passage, as_text, marks_of, squeezed, words_to_write }
import ./model/results { results_for, latest_speech }
import ./model/room { filling, fitting, taken }
import ./model/stream {
  event_at, frame_in, in_whole_frames, is_good_character, lines_of, transcript_of, watch, watch_all,
}
import ./model/viewer { Viewer, opened, wrap_column }
import ./wire { Command, Rows, damage_mark, padding }

pub spec fn words_of(passages: [Passage]) -> [u8] { passages.flat_map(passage => passage.words) }

// Rules 1 and 5. The transcript has the words of each line once, in the screen's order, except that
// it has only the marks of a line that stayed.
pub proof fn each_line_is_written_once(stream: [u8], is_speech_only: Bool) {
  claim words_of(transcript_of(stream, is_speech_only))
    == lines_of(stream, is_speech_only).flat_map(line => words_to_write(line))

  a_page_has_each_line(lines_of(stream, is_speech_only))
}

spec fn said_by(speaker: Int, words: [u8]) -> [(Int, u8)] { words.map(code => (speaker, code)) }

// Rules 5 and 8. Each word is in a paragraph of its own line's speaker, in the screen's order.
pub proof fn words_keep_their_speakers(stream: [u8], is_speech_only: Bool) {
  claim transcript_of(stream, is_speech_only)
      .flat_map(passage => said_by(passage.speaker, passage.words))
    == lines_of(stream, is_speech_only)
      .flat_map(line => said_by(line.wording.speaker, words_to_write(line)))

  a_page_keeps_speakers(lines_of(stream, is_speech_only))
}

// The line has the same speaker, and every good character is still in its column.
spec fn keeps_text_of(line: Wording, sent: Wording) -> Bool {
  line.speaker == sent.speaker
    and line.codes.size == sent.codes.size
    and every column in 0..sent.codes.size {
      sent.codes[column] == damage_mark or line.codes[column] == sent.codes[column]
    }
}

// Rule 5. The end of a stream loses no line, not even one that's still being loaded.
pub proof fn the_end_of_a_stream_loses_nothing(stream: [u8]) {
  spec whole = in_whole_frames(stream)
  spec (viewer, all) = (watch(whole, whole.size), watch_all(stream).lines)
  claim all.size == viewer.lines.size
    and every at in 0..all.size { keeps_text_of(all[at].wording, viewer.lines[at].wording) }

  matching_keeps_text(viewer.captions(), viewer.lines.size - viewer.bottom)
}

spec fn has_bracket_pair(codes: [u8]) -> Bool {
  any open in 0..codes.size {
    any close in open..codes.size { codes[open] == '[' and codes[close] == ']' }
  }
}

spec fn has_unmarked_pair(codes: [u8]) -> Bool {
  any open in 0..codes.size {
    any close in open..codes.size {
      codes[open] == '['
        and codes[close] == ']'
        and every column in open..close { codes[column] != damage_mark }
    }
  }
}

// Rule 8. With `--speech-only`, the lines are those that viewers saw, with the same
// speakers and frames. No `[` is left before a `]` unless there's a mark between them, and a line
// that had no such pair is unchanged.
pub proof fn speech_has_the_same_lines(stream: [u8], at: Int) {
  require 0 <= at < watch_all(stream).lines.size

  spec (seen, left) = (watch_all(stream).lines[at], lines_of(stream, true)[at])
  claim lines_of(stream, false) == watch_all(stream).lines
  claim lines_of(stream, true).size == watch_all(stream).lines.size
  claim left == ModelLine { ..seen, wording: Wording { ..seen.wording, codes: left.wording.codes } }
  claim not has_unmarked_pair(left.wording.codes)
  claim has_bracket_pair(seen.wording.codes) or left == seen

  no_pair_is_left(seen.wording.codes)
}

spec fn has_bracket_after_mark(codes: [u8]) -> Bool {
  any mark in 0..codes.size {
    any open in mark..codes.size { codes[mark] == damage_mark and codes[open] == '[' }
  }
}

// Rule 8. Reading from the left, all before the first `[` is kept, all from there to the next `]`
// becomes spaces unless it's a mark, and the rest is read in the same way.
pub proof fn only_descriptions_are_left_out(before: [u8], inside: [u8], after: [u8]) {
  require not before.has('['), not inside.has(']'), not has_bracket_after_mark(inside)

  spec description = ['['] + inside + [']']
  spec blanked = description.map(code => if code == damage_mark { code } else { ' ' })
  claim spoken_codes(before + description + after) == before + blanked + spoken_codes(after)
}

// But if a mark and then another `[` come before the next `]`, the first `[` stays, and reading
// goes on just after it.
pub proof fn a_bracket_that_is_cut_off_stays(before: [u8], inside: [u8], after: [u8]) {
  require not before.has('['), not inside.has(']'), has_bracket_after_mark(inside)
  claim spoken_codes(before + ['['] + inside + after)
    == before + ['['] + spoken_codes(inside + after)
}

// The line was undamaged when it was sent, and each `]` ended a description.
spec fn is_well_formed(sent: [u8]) -> Bool {
  not sent.has(damage_mark) and every close in 0..sent.size {
    sent[close] != ']' or any open in 0..close { is_description(sent, open, close) }
  }
}

// Any of the line's characters may have become marks, except a `[`.
spec fn is_worn_copy(worn: [u8], sent: [u8]) -> Bool {
  worn.size == sent.size and every column in 0..sent.size {
    worn[column] == sent[column] or (worn[column] == damage_mark and sent[column] != '[')
  }
}

// Rule 8. Speech is never taken for a description, however many of a line's `]` are lost.
pub proof fn a_lost_bracket_takes_no_speech(sent: [u8], worn: [u8], column: Int) {
  require is_well_formed(sent), is_worn_copy(worn, sent), 0 <= column < sent.size
  claim is_described(sent, column) or spoken_codes(worn)[column] == worn[column]
}

// The window and a caption never hold more rows than they may, and the cursor never leaves them.
pub proof fn a_viewer_fits_its_window(stream: [u8], end: Int) {
  decreases end
  claim fits_window(watch(stream, end))

  if end > 0 {
    spec (viewer, frame) = (watch(stream, end - 1), (end - 1) / 2)
    a_viewer_fits_its_window(stream, end - 1)
    if event_at(stream, end - 1) is :typed(code) { typing_fits(viewer, code, frame) }
    if event_at(stream, end - 1) is :obeyed(command) { a_command_fits(viewer, command, frame) }
  }
}

spec fn is_noise(codes: [u8]) -> Bool {
  codes.size > 0 and every code in codes { code == damage_mark }
}

spec fn only_noise_lacks_room(rows: [Wording]) -> Bool {
  every at in 0..rows.size { rows[at].takes_room or is_noise(rows[at].codes) }
}

// Rule 7. Every row takes room unless it has marks and nothing else. So in a stream with no
// damage, they all do.
pub proof fn every_other_row_takes_room(stream: [u8], end: Int) {
  decreases end
  claim only_noise_lacks_room(watch(stream, end).wordings())

  if end > 0 {
    spec (viewer, frame) = (watch(stream, end - 1), (end - 1) / 2)
    every_other_row_takes_room(stream, end - 1)
    if event_at(stream, end - 1) is :typed(code) { typing_leaves_noise(viewer, code, frame) }
    if event_at(stream, end - 1) is :obeyed(command) {
      a_command_leaves_noise(viewer, command, frame)
    }
  }
}

// Rule 7. Typing in a row of nothing but marks takes no more room than before.
pub proof fn noise_takes_no_room(viewer: Viewer, frame: Int) {
  spec after = viewer.put(damage_mark, frame)

  require fits_window(viewer), is_noise(after.typed())

  claim taken(after.room()) == taken(viewer.room())

  typing_pushes_out_no_more(viewer, damage_mark, frame)
}

spec fn are_too_many(rows: [Bool], room: Int) -> Bool { taken(rows) > room or rows.size > 8 }

// A caption only overflows if it's too large, and the last row to roll off couldn't have stayed.
spec fn only_moves_if_it_must(before: Viewer, after: Viewer) -> Bool {
  if before.is_loading {
    (after.top == before.top and after.bottom == before.bottom)
      or (before.bottom <= after.lines.size and are_too_many(after.room()[before.bottom..], 4))
  } else {
    after.top == before.top
      or (after.top > before.top and are_too_many(after.room()[after.top - 1..], before.rows))
  }
}

// Rule 7. Within the eight rows, only those that take room can crowd a line off the screen.
pub proof fn nothing_is_crowded_out(viewer: Viewer, code: u8, frame: Int) {
  require fits_window(viewer)
  claim only_moves_if_it_must(viewer, viewer.put(code, frame))

  typing_pushes_out_no_more(viewer, code, frame)
}

// Rule 7. A roll command leaves as many live rows as fit in the new window.
pub proof fn a_new_window_keeps_what_fits(viewer: Viewer, rows: Rows, frame: Int) {
  spec after = viewer.obey(:roll(rows), frame)
  claim after.top == viewer.stop_loading(frame).top
    or after.lines[after.top - 1].wording.origin is not :live
    or taken(after.room()[after.top - 1..]) > rows

  rolling_pushes_out_no_more(Viewer { ..viewer.stop_loading(frame), rows }, frame)
}

// Rule 7. A revisit counts just the live rows that take room, and finds its row if that's there.
pub proof fn a_revisit_passes_over_noise(viewer: Viewer, row: Rows, frame: Int) {
  require not viewer.is_loading

  spec cursor = viewer.obey(:revisit(row), frame).cursor
  claim (cursor is none) == (taken(viewer.live_rows()) < row)
  claim if cursor is some(at) {
    viewer.top <= at < viewer.bottom
      and viewer.lines[at].wording.origin is :live
      and viewer.lines[at].wording.takes_room
      and taken(viewer.room()[at..viewer.bottom]) == row
  }
}

spec fn without_noise(rows: [Wording]) -> [Wording] { rows.filter(row => row.takes_room) }

// Rule 7. Lines are found to have stayed, and are mended, just as if the rows of noise weren't on
// the screen or in the caption.
pub proof fn noise_hides_no_line_that_stayed(viewer: Viewer) {
  require only_noise_lacks_room(viewer.wordings())

  spec (before, after) = (viewer.captions().before, viewer.captions().after)
  spec clean = Captions { before: without_noise(before), after: without_noise(after) }
  claim without_noise(viewer.matched().before) == clean.match_rows(clean.after.size).before
  claim without_noise(viewer.matched().after) == clean.match_rows(clean.after.size).after

  matching_passes_over_noise(viewer.captions(), after.size)
  numbers_count_the_rest(after, after.size)
}

// The caption's first `count` lines are copies of those on screen, `shift` rows higher. A copy may
// be damaged, unless a row further down has just the same text.
spec fn has_rolled(sent: Captions, shift: Int, count: Int) -> Bool {
  0 <= shift
    and 0 <= count <= min(sent.after.size, sent.before.size - shift)
    and every row in 0..count {
      line = sent.after[row]
      line.repeats(sent.before[row + shift])
        or (line.matches(sent.before[row + shift])
          and every lower in row + shift + 1..sent.before.size {
            not line.repeats(sent.before[lower])
          })
    }
}

// Rule 1. When a prepared caption rolls, every line that it sends again is found to have stayed.
pub proof fn lines_that_roll_have_stayed(viewer: Viewer, frame: Int, shift: Int, count: Int) {
  require only_noise_lacks_room(viewer.wordings()), has_rolled(viewer.captions(), shift, count)
  claim every row in 0..count {
    viewer.show(frame).lines[viewer.bottom + row].wording.origin is :stayed
  }

  rolled_rows_are_matched(viewer.captions(), shift, count, viewer.captions().after.size)
}

// Some line whose words are written has this speaker and this text, without damage. Only their
// outer spaces may differ.
spec fn is_written_in(all: [ModelLine], wording: Wording) -> Bool {
  any line in all {
    line.wording.origin is not :stayed and line.wording.repeats(wording)
  }
}

// Rules 1 and 5. A line's words are only left out if the same words are in the transcript anyway.
pub proof fn a_line_that_stayed_is_not_missing(stream: [u8], is_speech_only: Bool) {
  spec all = lines_of(stream, is_speech_only)
  claim every line in all {
    line.wording.origin is not :stayed or is_written_in(all, line.wording)
  }

  the_last_viewer_has_first_copies(stream)
  spec seen = watch_all(stream).lines
  prove every at in 0..all.size {
    if all[at].wording.origin is :stayed { is_written_in(all, all[at].wording) }
  } by {
    prove every first in 0..all.size {
      if seen[first].wording.repeats(seen[at].wording) {
        all[first].wording.repeats(all[at].wording)
      }
    } by {
      copies_have_the_same_speech(seen[first], seen[at])
    }
  }
}

// Rule 5. Two copies that match are both made whole, and then differ only in their outer spaces.
pub proof fn mended_copies_are_the_same(a: Wording, b: Wording) {
  require a.matches(b)
  claim b.matches(a) and a.mended_by(b).repeats(b.mended_by(a))

  if match_as_they_stand(a.codes, b.codes) {
    prove a.mended_by(b).codes == b.mended_by(a).codes
  } else {
    mending_keeps_outer_spaces(a, b)
    mending_keeps_outer_spaces(b, a)
    prove without_outer_spaces(a.mended_by(b).codes) == without_outer_spaces(b.mended_by(a).codes)
  }
}

spec fn is_timed_by_its_speaker(passage: Passage, all: [ModelLine]) -> Bool {
  (any line in all {
    line.wording.speaker == passage.speaker and line.first_frame == passage.first_frame
  })
    and any line in all {
      line.wording.speaker == passage.speaker and line.last_frame == passage.last_frame
    }
}

// Rule 6. A paragraph begins when a line of its own speaker does, and ends when one does.
pub proof fn nobody_is_given_another_speakers_frames(stream: [u8], is_speech_only: Bool) {
  claim every passage in transcript_of(stream, is_speech_only) {
    is_timed_by_its_speaker(passage, lines_of(stream, is_speech_only))
  }

  a_page_keeps_frames_apart(lines_of(stream, is_speech_only), lines_of(stream, is_speech_only).size)
}

// Rule 3. If one copy of a command is whole, and the other is whole or fails a check, the command
// is obeyed once in these four bytes, at the first whole copy, and no other command is.
pub proof fn a_doubled_command_is_obeyed_once(stream: [u8], number: Int, command: Command) {
  spec (first, second) = (frame_in(stream, number), frame_in(stream, number + 1))

  require number >= 0
  require (first == command.frame()
      and (second == command.frame().twin() or wire.has_damage(second)))
    or (wire.has_damage(first) and second == command.frame().twin())

  spec place = 2 * number + if first == command.frame() { 0 } else { 2 }
  claim event_at(stream, place) == :obeyed(command)
  claim every at in 2 * number..2 * number + 4 {
    at == place or event_at(stream, at) is not :obeyed(_)
  }

  wire.a_doubled_command_acts_once(
    command,
    frame_in(stream, number - 1),
    first,
    second,
    frame_in(stream, number + 2),
  )
}

// The frame is a whole copy of a command, or what's left of one beside its whole twin.
spec fn belongs_to_a_command(stream: [u8], number: Int) -> Bool {
  any command: Command {
    wire.belongs_to(
      command,
      frame_in(stream, number - 1),
      frame_in(stream, number),
      frame_in(stream, number + 1),
    )
  }
}

// Rule 2. Outside a command, a good character is typed as itself, and any other byte but padding as
// a mark. That includes a command's code that belongs to no command.
pub proof fn every_other_byte_is_marked(stream: [u8], at: Int) {
  require 0 <= at < stream.size, stream[at] != 0x80, not belongs_to_a_command(stream, at / 2)
  claim event_at(stream, at)
    == :typed(if is_good_character(stream[at]) { stream[at] % 128 } else { damage_mark })

  spec number = at / 2
  wire.only_a_copy_of_a_command_is_not_typed(
    frame_in(stream, number - 1),
    frame_in(stream, number),
    frame_in(stream, number + 1),
  )
}

// How many of the bytes before `end` are typed as marks.
pub spec fn marks_typed(stream: [u8], end: Int) -> Int {
  decreases end

  if end <= 0 { return 0 }
  marks_typed(stream, end - 1) + Int(event_at(stream, end - 1) == :typed(damage_mark))
}

// How often U+FFFD occurs in a text whose other characters are ASCII.
pub spec fn marks_printed(text: [u8]) -> Int { text.count(byte => byte == 0xef) }

// Rule 2. Every mark that's typed is in the transcript, once, whatever is erased, wrapped,
// matched or abandoned afterward.
pub proof fn every_mark_is_written(stream: [u8], is_speech_only: Bool) {
  spec whole = in_whole_frames(stream)
  claim marks_of(transcript_of(stream, is_speech_only)) == marks_typed(whole, whole.size)
  claim marks_of_lines(lines_of(stream, is_speech_only)) == marks_typed(whole, whole.size)

  reported_lines_have_every_mark(stream, is_speech_only)
  a_page_keeps_marks(lines_of(stream, is_speech_only))
}

// A paragraph's marks, which decide its `damaged` column and are counted on standard error, are
// those that can be seen in its text. No byte of the text can add a column or a line.
pub proof fn the_marks_that_count_are_those_printed(stream: [u8], is_speech_only: Bool) {
  claim every passage in transcript_of(stream, is_speech_only) {
    marks_printed(passage.text()) == passage.marks()
      and every byte in passage.text() { byte >= ' ' }
  } by {
    reported_lines_have_every_mark(stream, is_speech_only)
    a_page_keeps_marks(lines_of(stream, is_speech_only))
    a_passage_prints_its_marks(passage)
  }
}

spec fn good_letters(text: [u8]) -> [u8] {
  code = text.first() else return []
  if is_word_character(code) {
    [in_lower_case(code)] + good_letters(text[1..])
  } else {
    good_letters(text[1..])
  }
}

// Leaving out this many of the whole's codes gives the rest.
spec fn is_left_of(rest: [u8], whole: [u8], left_out: Int) -> Bool {
  decreases whole.size

  code = whole.first() else return rest.is_empty() and left_out == 0
  (rest.first() == code and is_left_of(rest[1..], whole[1..], left_out))
    or is_left_of(rest, whole[1..], left_out - 1)
}

// Rule 9. A match's good letters and digits are all the phrase's, in order. It lacks at most a
// quarter of those, and has a mark for each that it lacks.
pub proof fn no_match_contradicts_a_good_character(phrase: [u8], text: [u8], start: Int, end: Int) {
  require is_match(phrase_words(phrase), text, start, end)

  spec found = good_letters(text[start..end])
  spec wanted = good_letters(phrase)
  spec lacking = wanted.size - found.size
  claim is_left_of(found, wanted, lacking)
  claim 4 * lacking <= wanted.size and lacking <= marks_in(text[start..end])

  phrase_words_are_well_formed(phrase)
  phrase_words_keep_their_letters(phrase)
  a_reading_keeps_good_letters(
    text[start..end],
    phrase_words(phrase),
    letters_in(phrase_words(phrase)) / 4,
    false,
  )
}

// Rule 9. A match is exact just when it's whole words, with no mark in or beside them,
// that differ from the phrase only in case, spaces and punctuation.
pub proof fn exact_means_undamaged(phrase: [u8], text: [u8], start: Int, end: Int) {
  require 0 < start < end < text.size, not phrase_words(phrase).is_empty()
  claim is_exact_match(phrase_words(phrase), text, start, end)
    == (phrase_words(text[start..end]) == phrase_words(phrase)
      and end - start <= 128
      and is_word_character(text[start])
      and is_word_character(text[end - 1])
      and not is_word_character(text[start - 1])
      and not is_word_character(text[end])
      and every at in start - 1..end + 1 { text[at] != damage_mark })

  phrase_words_are_well_formed(phrase)
  if every at in start - 1..end + 1 { text[at] != damage_mark } {
    good_text_has_one_reading(
      text[start..end],
      phrase_words(phrase),
      letters_in(phrase_words(phrase)) / 4,
      false,
    )
  }
}

// Rule 10. While one speaker has the floor, a later copy of another's line changes no result,
// whatever its damage, and whatever comes after it.
pub proof fn another_speakers_copy_hides_nothing(
  phrases: [List<u8>],
  before: [ModelLine],
  stayed: ModelLine,
  after: [ModelLine],
  label: Text?,
) {
  require stayed.wording.origin is :stayed
  require latest_speech(before).last() is some(last)
    and last.wording.speaker != stayed.wording.speaker
  decreases after.size
  claim latest_speech(before + [stayed] + after) == latest_speech(before + after)
  claim results_for(phrases, before + [stayed] + after, label)
    == results_for(phrases, before + after, label)

  if after.size > 0 {
    another_speakers_copy_hides_nothing(phrases, before, stayed, after[..after.size - 1], label)
  }
}
