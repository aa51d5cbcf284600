// A paragraph's frames are its own speaker's.
part of rules

spec fn is_timed_by_its_speaker(passage: Passage, all: [ModelLine]) -> Bool {
  (any line in all {
    line.wording.speaker == passage.speaker and line.first_frame == passage.first_frame
  })
    and any line in all {
      line.wording.speaker == passage.speaker and line.last_frame == passage.last_frame
    }
}

// Rule 6. A paragraph begins when a line of its own speaker does, and ends when one does.
pub proof fn nobody_is_given_another_speakers_frames(stream: [u8], is_speech_only: Bool) {
  claim every passage in transcript_of(stream, is_speech_only) {
    is_timed_by_its_speaker(passage, lines_of(stream, is_speech_only))
  }

  a_page_keeps_frames_apart(lines_of(stream, is_speech_only), lines_of(stream, is_speech_only).size)
}
