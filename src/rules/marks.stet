// Every damaged byte is marked, and every mark reaches the transcript.
//
// `Decoder.finish` has the claims on the count of marks, and wire.stet those on the check bit.
part of rules

// The frame is a whole copy of a command, or what's left of one beside its whole twin.
spec fn belongs_to_a_command(stream: [u8], number: Int) -> Bool {
  any command: Command {
    wire.belongs_to(
      command,
      frame_in(stream, number - 1),
      frame_in(stream, number),
      frame_in(stream, number + 1),
    )
  }
}

// Rule 2. Outside a command, a good character is typed as itself, and any other byte but padding as
// a mark. That includes a command's code that belongs to no command.
pub proof fn every_other_byte_is_marked(stream: [u8], at: Int) {
  require 0 <= at < stream.size, stream[at] != 0x80, not belongs_to_a_command(stream, at / 2)
  claim event_at(stream, at)
    == :typed(if is_good_character(stream[at]) { stream[at] % 128 } else { damage_mark })

  spec number = at / 2
  wire.only_a_copy_of_a_command_is_not_typed(
    frame_in(stream, number - 1),
    frame_in(stream, number),
    frame_in(stream, number + 1),
  )
}

// How many of the bytes before `end` are typed as marks.
pub spec fn marks_typed(stream: [u8], end: Int) -> Int {
  decreases end

  if end <= 0 { return 0 }
  marks_typed(stream, end - 1) + Int(event_at(stream, end - 1) == :typed(damage_mark))
}

// How often U+FFFD occurs in a text whose other characters are ASCII.
pub spec fn marks_printed(text: [u8]) -> Int { text.count(byte => byte == 0xef) }

// Rule 2. Every mark that's typed is in the transcript, once, whatever is erased, wrapped,
// matched or abandoned afterward.
pub proof fn every_mark_is_written(stream: [u8], is_speech_only: Bool) {
  spec whole = in_whole_frames(stream)
  claim marks_of(transcript_of(stream, is_speech_only)) == marks_typed(whole, whole.size)
  claim marks_of_lines(lines_of(stream, is_speech_only)) == marks_typed(whole, whole.size)

  reported_lines_have_every_mark(stream, is_speech_only)
  a_page_keeps_marks(lines_of(stream, is_speech_only))
}

// Rule 2. A paragraph's marks, which decide its `damaged` column and are counted on standard error,
// are those that can be seen in its text. No byte of the text can add a column or a line.
pub proof fn the_marks_that_count_are_those_printed(stream: [u8], is_speech_only: Bool) {
  claim every passage in transcript_of(stream, is_speech_only) {
    marks_printed(passage.text()) == passage.marks()
      and every byte in passage.text() { byte >= ' ' }
  } by {
    reported_lines_have_every_mark(stream, is_speech_only)
    a_page_keeps_marks(lines_of(stream, is_speech_only))
    a_passage_prints_its_marks(passage)
  }
}
