// What's true of the model's transcript of every stream, and so of the decoder's. The numbers are
// those of the rules in NOTES.md.
part proofs/marks

import ./model/lines { Captions, PlainLine, Wording, marks_in }
import ./model/page { Page, Passage, as_text, marks_of, squeezed, words_in, words_to_write }
import ./model/stream {
  byte_at, event_at, frame_in, in_whole_frames, is_good_character, role_at, transcript_of, watch,
  watch_all,
}
import ./model/viewer { Viewer, after_last, wrap_column }
import ./wire { Command, damage_mark, padding }

// The frame is a whole copy of a command, or what's left of one beside its whole twin.
spec fn belongs_to_a_command(stream: [u8], number: Int) -> Bool {
  any command: Command {
    wire.belongs_to(
      command,
      frame_in(stream, number - 1),
      frame_in(stream, number),
      frame_in(stream, number + 1),
    )
  }
}

// Rule 2. Outside a command, a good character is typed as itself, and any other byte but padding as
// a mark. That includes a command's code that belongs to no command.
pub proof fn every_other_byte_is_marked(stream: [u8], at: Int) {
  require 0 <= at < stream.size, stream[at] != 0x80, not belongs_to_a_command(stream, at / 2)
  claim event_at(stream, at)
    == :typed(if is_good_character(stream[at]) { stream[at] % 128 } else { damage_mark })

  spec number = at / 2
  wire.only_a_copy_of_a_command_is_not_typed(
    frame_in(stream, number - 1),
    frame_in(stream, number),
    frame_in(stream, number + 1),
  )
}

// How many of the bytes before `end` are typed as marks.
pub spec fn marks_typed(stream: [u8], end: Int) -> Int {
  decreases end

  if end <= 0 { return 0 }
  marks_typed(stream, end - 1) + Int(event_at(stream, end - 1) == :typed(damage_mark))
}

// How often U+FFFD occurs in a text whose other characters are ASCII.
pub spec fn marks_printed(text: [u8]) -> Int { text.count(byte => byte == 0xef) }

// Rules 2 and 6. Every mark that's typed is in the transcript, once, whatever is erased, wrapped,
// matched or abandoned afterward.
pub proof fn every_mark_is_written(stream: [u8]) {
  spec whole = in_whole_frames(stream)
  claim marks_of(transcript_of(stream)) == marks_typed(whole, whole.size)

  the_last_viewer_has_every_mark(stream)
  a_page_keeps_marks(watch_all(stream).lines)
}

// A paragraph's marks, which decide its `damaged` column and are counted on standard error, are
// those that can be seen in its text. No byte of the text can add a column or a line.
pub proof fn the_marks_that_count_are_those_printed(stream: [u8]) {
  claim every passage in transcript_of(stream) {
    marks_printed(passage.text()) == passage.marks()
      and every byte in passage.text() { byte >= ' ' }
  } by {
    the_last_viewer_has_every_mark(stream)
    a_page_keeps_marks(watch_all(stream).lines)
    a_passage_prints_its_marks(passage)
  }
}
