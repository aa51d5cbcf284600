// A line that stays on screen is recognized, and its words are in the transcript already.
//
// `Line.shift_to` has the claims on when two copies match. That a line which stayed isn't written
// again is in words.stet, and that noise can't hide it is in room.stet.
part of rules

// The caption's first `count` lines are copies of those on screen, `shift` rows higher. A copy may
// be damaged, unless a row further down has just the same text.
spec fn has_rolled(sent: Captions, shift: Int, count: Int) -> Bool {
  0 <= shift
    and 0 <= count <= min(sent.after.size, sent.before.size - shift)
    and every row in 0..count {
      line = sent.after[row]
      line.repeats(sent.before[row + shift])
        or (line.matches(sent.before[row + shift])
          and every lower in row + shift + 1..sent.before.size {
            not line.repeats(sent.before[lower])
          })
    }
}

// Rule 1. When a prepared caption rolls, every line that it sends again is found to have stayed.
pub proof fn lines_that_roll_have_stayed(viewer: Viewer, frame: Int, shift: Int, count: Int) {
  require only_noise_lacks_room(viewer.wordings()), has_rolled(viewer.captions(), shift, count)
  claim every row in 0..count {
    viewer.show(frame).lines[viewer.bottom + row].wording.origin is :stayed
  }

  rolled_rows_are_matched(viewer.captions(), shift, count, viewer.captions().after.size)
}

// Some line whose words are written has this speaker and this text, without damage. Only their
// outer spaces may differ.
spec fn is_written_in(all: [ModelLine], wording: Wording) -> Bool {
  any line in all {
    line.wording.origin is not :stayed and line.wording.repeats(wording)
  }
}

// Rules 1 and 5. A line's words are only left out if the same words are in the transcript anyway.
pub proof fn a_line_that_stayed_is_not_missing(stream: [u8], is_speech_only: Bool) {
  spec all = lines_of(stream, is_speech_only)
  claim every line in all {
    line.wording.origin is not :stayed or is_written_in(all, line.wording)
  }

  the_last_viewer_has_first_copies(stream)
  spec seen = watch_all(stream).lines
  prove every at in 0..all.size {
    if all[at].wording.origin is :stayed { is_written_in(all, all[at].wording) }
  } by {
    prove every first in 0..all.size {
      if seen[first].wording.repeats(seen[at].wording) {
        all[first].wording.repeats(all[at].wording)
      }
    } by {
      copies_have_the_same_speech(seen[first], seen[at])
    }
  }
}

// Rule 5. Two copies that match are both made whole, and then differ only in their outer spaces.
pub proof fn mended_copies_are_the_same(a: Wording, b: Wording) {
  require a.matches(b)
  claim b.matches(a) and a.mended_by(b).repeats(b.mended_by(a))

  if match_as_they_stand(a.codes, b.codes) {
    prove a.mended_by(b).codes == b.mended_by(a).codes
  } else {
    mending_keeps_outer_spaces(a, b)
    mending_keeps_outer_spaces(b, a)
    prove without_outer_spaces(a.mended_by(b).codes) == without_outer_spaces(b.mended_by(a).codes)
  }
}
