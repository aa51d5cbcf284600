part of rules

proof fn speech_keeps_its_marks(line: ModelLine) {
  require is_sound_line(line.wording)
  claim is_sound_line(spoken(line).wording)
  claim marks_of_line(spoken(line).wording) == marks_of_line(line.wording)
}

proof fn reported_lines_have_every_mark(stream: [u8], is_speech_only: Bool) {
  spec (whole, all) = (in_whole_frames(stream), lines_of(stream, is_speech_only))
  claim every at in 0..all.size { is_sound_line(all[at].wording) }
  claim marks_of_lines(all) == marks_typed(whole, whole.size)

  the_last_viewer_has_every_mark(stream)
  spec seen = watch_all(stream).lines
  prove every at in 0..all.size {
    is_sound_line(all[at].wording)
      and marks_of_line(all[at].wording) == marks_of_line(seen[at].wording)
  } by {
    speech_keeps_its_marks(seen[at])
  }
}

proof fn no_pair_is_left(codes: [u8]) {
  claim not has_unmarked_pair(spoken_codes(codes))
  claim has_bracket_pair(codes) or spoken_codes(codes) == codes

  prove every open in 0..codes.size {
    if codes[open] == '[' and codes[open..].has(']') and not is_cut_off(codes, open) {
      is_described(codes, open)
    }
  }
}
