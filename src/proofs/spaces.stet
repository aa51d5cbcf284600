part of rules

spec fn is_blank_outside(codes: [u8], start: Int, end: Int) -> Bool {
  0 <= start <= end <= codes.size
    and every column in 0..codes.size { start <= column < end or codes[column] == ' ' }
}

proof fn mending_keeps_outer_spaces(a: Wording, b: Wording) {
  require a.matches(b), not match_as_they_stand(a.codes, b.codes)

  spec (ours, theirs) = (without_outer_spaces(a.codes), without_outer_spaces(b.codes))
  spec whole = without_outer_spaces(a.mended_by(b).codes)
  claim not a.mended_by(b).codes.has(damage_mark)
  claim whole.size == ours.size and every column in 0..whole.size {
    whole[column] == if ours[column] == damage_mark { theirs[column] } else { ours[column] }
  }

  // The other copy has no space at either end of its text, so mending puts none there.
  spec (mended, start, end) = (a.mended_by(b).codes, indent_of(a.codes), end_of(a.codes))
  if end > 0 {
    prove start < end and indent_of(b.codes) < end_of(b.codes)
    prove mended[start] != ' '
    prove mended[end - 1] != ' '
  }

  prove end_of(mended) == end
  prove indent_of(mended) == start
}

proof fn outer_spaces_change_no_speech(codes: [u8], start: Int, end: Int) {
  require is_blank_outside(codes, start, end)
  claim without_outer_spaces(spoken_codes(codes))
    == without_outer_spaces(spoken_codes(codes[start..end]))

  prove every column in start..end {
    is_described(codes, column) == is_described(codes[start..end], column - start)
  }

  prove spoken_codes(codes)[start..end] == spoken_codes(codes[start..end])
}

proof fn copies_have_the_same_speech(a: ModelLine, b: ModelLine) {
  require a.wording.repeats(b.wording)
  claim spoken(a).wording.repeats(spoken(b).wording)

  spec (ours, theirs) = (a.wording.codes, b.wording.codes)
  outer_spaces_change_no_speech(ours, min(indent_of(ours), end_of(ours)), end_of(ours))
  outer_spaces_change_no_speech(theirs, min(indent_of(theirs), end_of(theirs)), end_of(theirs))
}
