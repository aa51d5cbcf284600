// What `--speech-only` leaves out, and what it keeps.
//
// The claims in the other files that take `is_speech_only` hold with the option too. So it hides no
// mark, and the words that are left keep their order and their speakers.
part of rules

spec fn has_bracket_pair(codes: [u8]) -> Bool {
  any open in 0..codes.size {
    any close in open..codes.size { codes[open] == '[' and codes[close] == ']' }
  }
}

spec fn has_unmarked_pair(codes: [u8]) -> Bool {
  any open in 0..codes.size {
    any close in open..codes.size {
      codes[open] == '['
        and codes[close] == ']'
        and every column in open..close { codes[column] != damage_mark }
    }
  }
}

// Rule 8. With `--speech-only`, the lines are those that viewers saw, with the same speakers and
// frames. No `[` is left before a `]` unless there's a mark between them, and a line that had no
// such pair is unchanged.
pub proof fn speech_has_the_same_lines(stream: [u8], at: Int) {
  require 0 <= at < watch_all(stream).lines.size

  spec (seen, left) = (watch_all(stream).lines[at], lines_of(stream, true)[at])
  claim lines_of(stream, false) == watch_all(stream).lines
  claim lines_of(stream, true).size == watch_all(stream).lines.size
  claim left == ModelLine { ..seen, wording: Wording { ..seen.wording, codes: left.wording.codes } }
  claim not has_unmarked_pair(left.wording.codes)
  claim has_bracket_pair(seen.wording.codes) or left == seen

  no_pair_is_left(seen.wording.codes)
}

spec fn has_bracket_after_mark(codes: [u8]) -> Bool {
  any mark in 0..codes.size {
    any open in mark..codes.size { codes[mark] == damage_mark and codes[open] == '[' }
  }
}

// Rule 8. Reading from the left, all before the first `[` is kept, all from there to the next `]`
// becomes spaces unless it's a mark, and the rest is read in the same way.
pub proof fn only_descriptions_are_left_out(before: [u8], inside: [u8], after: [u8]) {
  require not before.has('['), not inside.has(']'), not has_bracket_after_mark(inside)

  spec description = ['['] + inside + [']']
  spec blanked = description.map(code => if code == damage_mark { code } else { ' ' })
  claim spoken_codes(before + description + after) == before + blanked + spoken_codes(after)
}

// Rule 8. But if a mark and then another `[` come before the next `]`, the first `[` stays, and
// reading goes on just after it.
pub proof fn a_bracket_that_is_cut_off_stays(before: [u8], inside: [u8], after: [u8]) {
  require not before.has('['), not inside.has(']'), has_bracket_after_mark(inside)
  claim spoken_codes(before + ['['] + inside + after)
    == before + ['['] + spoken_codes(inside + after)
}

// The line was undamaged when it was sent, and each `]` ended a description.
spec fn is_well_formed(sent: [u8]) -> Bool {
  not sent.has(damage_mark) and every close in 0..sent.size {
    sent[close] != ']' or any open in 0..close { is_description(sent, open, close) }
  }
}

// Any of the line's characters may have become marks, except a `[`.
spec fn is_worn_copy(worn: [u8], sent: [u8]) -> Bool {
  worn.size == sent.size and every column in 0..sent.size {
    worn[column] == sent[column] or (worn[column] == damage_mark and sent[column] != '[')
  }
}

// Rule 8. Speech is never taken for a description, however many of a line's `]` are lost.
pub proof fn a_lost_bracket_takes_no_speech(sent: [u8], worn: [u8], column: Int) {
  require is_well_formed(sent), is_worn_copy(worn, sent), 0 <= column < sent.size
  claim is_described(sent, column) or spoken_codes(worn)[column] == worn[column]
}
