// The transcript has the words of every line, in order, and under their own speakers.
part of rules

pub spec fn words_of(passages: [Passage]) -> [u8] { passages.flat_map(passage => passage.words) }

// Rules 1 and 5. The transcript has the words of each line once, in the screen's order, except that
// it has only the marks of a line that stayed.
pub proof fn each_line_is_written_once(stream: [u8], is_speech_only: Bool) {
  claim words_of(transcript_of(stream, is_speech_only))
    == lines_of(stream, is_speech_only).flat_map(line => words_to_write(line))

  a_page_has_each_line(lines_of(stream, is_speech_only))
}

spec fn said_by(speaker: Int, words: [u8]) -> [(Int, u8)] { words.map(code => (speaker, code)) }

// Rules 5 and 8. Each word is in a paragraph of its own line's speaker, in the screen's order.
pub proof fn words_keep_their_speakers(stream: [u8], is_speech_only: Bool) {
  claim transcript_of(stream, is_speech_only)
      .flat_map(passage => said_by(passage.speaker, passage.words))
    == lines_of(stream, is_speech_only)
      .flat_map(line => said_by(line.wording.speaker, words_to_write(line)))

  a_page_keeps_speakers(lines_of(stream, is_speech_only))
}

// The line has the same speaker, and every good character is still in its column.
spec fn keeps_text_of(line: Wording, sent: Wording) -> Bool {
  line.speaker == sent.speaker
    and line.codes.size == sent.codes.size
    and every column in 0..sent.codes.size {
      sent.codes[column] == damage_mark or line.codes[column] == sent.codes[column]
    }
}

// Rule 5. The end of a stream loses no line, not even one that's still being loaded.
pub proof fn the_end_of_a_stream_loses_nothing(stream: [u8]) {
  spec whole = in_whole_frames(stream)
  spec (viewer, all) = (watch(whole, whole.size), watch_all(stream).lines)
  claim all.size == viewer.lines.size
    and every at in 0..all.size { keeps_text_of(all[at].wording, viewer.lines[at].wording) }

  matching_keeps_text(viewer.captions(), viewer.lines.size - viewer.bottom)
}
