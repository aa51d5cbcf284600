part of rules

proof fn a_page_has_each_line(all: [ModelLine]) {
  decreases all.size
  claim words_of(Page {}.add_all(all).passages()) == all.flat_map(line => words_to_write(line))

  if all.last() is some(line) { a_page_has_each_line(all[..all.size - 1]) }
}

proof fn a_page_keeps_speakers(all: [ModelLine]) {
  decreases all.size
  claim Page {}.add_all(all).passages().flat_map(passage => said_by(passage.speaker, passage.words))
    == all.flat_map(line => said_by(line.wording.speaker, words_to_write(line)))

  if all.last() is some(line) { a_page_keeps_speakers(all[..all.size - 1]) }
}

proof fn rolled_rows_are_matched(sent: Captions, shift: Int, count: Int, done: Int) {
  require has_rolled(sent, shift, count), sent.unmatched == 0, 0 <= done <= sent.after.size
  require only_noise_lacks_room(sent.before)
  decreases done

  spec matched = sent.match_rows(done)
  claim every row in 0..min(count, done) { matched.after[row].origin is :stayed }
  claim every row in done..sent.after.size { matched.after[row] == sent.after[row] }
  claim every row in matched.unmatched..sent.before.size { matched.before[row] == sent.before[row] }
  claim done > count or matched.unmatched <= done + shift

  if done > 0 { rolled_rows_are_matched(sent, shift, count, done - 1) }
  if 0 < done <= count { a_rolled_row_is_level(sent, shift, count, done - 1) }
}

proof fn a_rolled_row_is_level(sent: Captions, shift: Int, count: Int, row: Int) {
  require has_rolled(sent, shift, count), only_noise_lacks_room(sent.before), 0 <= row < count
  claim sent.match_rows(row).level_with(row) <= row + shift

  spec room = room_of(sent.before)
  prove every at in shift..shift + row { room[at] }
  fewer_rows_take_less(room, 0, shift, shift + row)
}

proof fn matching_keeps_text(sent: Captions, count: Int) {
  require count <= sent.after.size
  decreases count

  spec matched = sent.match_rows(count)
  claim every row in 0..sent.before.size { keeps_text_of(matched.before[row], sent.before[row]) }
  claim every row in 0..sent.after.size { keeps_text_of(matched.after[row], sent.after[row]) }

  if count > 0 { matching_keeps_text(sent, count - 1) }
}

// Each line that stayed has its first copy among those that have left the screen, which never
// change again.
spec fn has_first_copies(viewer: Viewer) -> Bool {
  (viewer.cursor is none or (viewer.cursor is some(at) and at >= viewer.top))
    and every at in 0..viewer.lines.size {
      viewer.lines[at].wording.origin is not :stayed or has_left(viewer, viewer.lines[at].wording)
    }
}

spec fn has_left(viewer: Viewer, wording: Wording) -> Bool {
  opaque

  any at in 0..viewer.top {
    viewer.lines[at].wording.origin is not :stayed and viewer.lines[at].wording.repeats(wording)
  }
}

spec fn goes_on_from(before: Viewer, after: Viewer) -> Bool {
  before.top <= after.top
    and every at in 0..before.top { after.lines[at].wording == before.lines[at].wording }
}

// This covers every change that finds no new copies.
proof fn no_line_has_newly_stayed(before: Viewer, after: Viewer) {
  require has_first_copies(before), goes_on_from(before, after)
  require after.cursor is none or (after.cursor is some(at) and at >= after.top)
  require every at in 0..after.lines.size {
    after.lines[at].wording.origin is not :stayed
      or (at < before.lines.size and after.lines[at].wording == before.lines[at].wording)
      or (0 < at <= before.lines.size and after.lines[at].wording == before.lines[at - 1].wording)
      or (at + 1 < before.lines.size and after.lines[at].wording == before.lines[at + 1].wording)
  }

  claim has_first_copies(after)
}

proof fn matching_finds_real_copies(sent: Captions, count: Int) {
  require 0 <= count <= sent.after.size, sent.unmatched == 0
  require every row in 0..sent.after.size { sent.after[row].origin is not :stayed }
  decreases count

  spec matched = sent.match_rows(count)
  claim every row in 0..sent.before.size {
    (was, now) = (sent.before[row], matched.before[row])
    now.origin == was.origin
      and now.speaker == was.speaker
      and (marks_in(was.codes) > 0 or now.codes == was.codes)
  }

  claim matched.unmatched <= sent.before.size
  claim every row in 0..sent.after.size {
    matched.after[row].origin is not :stayed
      or any found in 0..matched.unmatched { matched.before[found].repeats(matched.after[row]) }
  }

  if count > 0 {
    matching_finds_real_copies(sent, count - 1)
    spec so_far = sent.match_rows(count - 1)
    spec line = so_far.after[count - 1]
    if earlier_copy(line, so_far.before, max(so_far.level_with(count - 1), so_far.unmatched))
        is some(found) {
      mended_copies_are_the_same(so_far.before[found], line)
    }
  }
}

proof fn a_copy_on_screen_leaves(viewer: Viewer, frame: Int, row: Int, wording: Wording) {
  require is_sound(viewer), has_first_copies(viewer), 0 <= row < viewer.bottom - viewer.top
  require viewer.matched().before[row].repeats(wording)
  claim has_left(viewer.show(frame), wording)

  spec (shown, was) = (viewer.show(frame), viewer.lines[viewer.top + row].wording)
  matching_finds_real_copies(viewer.captions(), viewer.lines.size - viewer.bottom)
  if was.origin is not :stayed {
    prove shown.lines[viewer.top + row].wording == viewer.matched().before[row]
  }
}

proof fn a_shown_line_has_its_first_copy(viewer: Viewer, frame: Int, at: Int) {
  spec shown = viewer.show(frame)

  require is_sound(viewer), has_first_copies(viewer), 0 <= at < viewer.lines.size
  require shown.lines[at].wording.origin is :stayed

  claim has_left(shown, shown.lines[at].wording)

  spec (now, matched) = (shown.lines[at].wording, viewer.matched())
  matching_finds_real_copies(viewer.captions(), viewer.lines.size - viewer.bottom)
  if at >= viewer.bottom {
    prove every row in 0..matched.unmatched {
      if matched.before[row].repeats(now) { has_left(shown, now) }
    } by {
      a_copy_on_screen_leaves(viewer, frame, row, now)
    }
  }
}

proof fn showing_keeps_first_copies(viewer: Viewer, frame: Int) {
  require is_sound(viewer), has_first_copies(viewer)
  claim has_first_copies(viewer.show(frame))

  spec shown = viewer.show(frame)
  prove every at in 0..shown.lines.size {
    if shown.lines[at].wording.origin is :stayed { has_left(shown, shown.lines[at].wording) }
  } by {
    a_shown_line_has_its_first_copy(viewer, frame, at)
  }
}

proof fn a_new_line_keeps_first_copies(viewer: Viewer, at: Int, line: ModelLine, frame: Int) {
  require is_sound(viewer), has_first_copies(viewer), line.wording.origin is not :stayed

  spec room = viewer.make_room(line.wording.takes_room, frame)

  require room.top <= at <= viewer.lines.size

  claim has_first_copies(viewer.add(at, line, frame))

  if viewer.is_loading and room == viewer.show(frame) {
    showing_keeps_first_copies(viewer, frame)
  } else {
    no_line_has_newly_stayed(viewer, room)
  }
}

proof fn wrapping_keeps_first_copies(viewer: Viewer, at: Int, code: u8, frame: Int) {
  require is_sound(viewer), has_first_copies(viewer), fits_window(viewer), viewer.cursor == at
  claim has_first_copies(viewer.wrap(at, code, frame))

  spec codes = viewer.lines[at].wording.codes
  spec cut = viewer.with_codes(at, codes[..wrap_column(codes, code)])
  wrapping_fits(viewer, at, code, frame)
  a_new_line_keeps_first_copies(cut, at + 1, viewer.wrap(at, code, frame).lines[at + 1], frame)
}

proof fn giving_room_keeps_first_copies(viewer: Viewer, at: Int, frame: Int) {
  require is_sound(viewer), has_first_copies(viewer), fits_window(viewer), viewer.cursor == at
  claim has_first_copies(viewer.give_room(at, frame))

  spec rest = viewer.without(at)
  giving_room_fits(viewer, at, frame)
  a_new_line_keeps_first_copies(rest, at, viewer.give_room(at, frame).lines[at], frame)
}

proof fn typing_keeps_first_copies(viewer: Viewer, code: u8, frame: Int) {
  require is_sound(viewer), has_first_copies(viewer), fits_window(viewer)
  claim has_first_copies(viewer.put(code, frame))

  spec (ready, end) = (viewer.ready_for(code, frame), viewer.lines.size)
  a_new_line_keeps_first_copies(viewer, end, viewer.open_line(code, frame).lines[end], frame)
  if viewer.cursor is some(at) {
    wrapping_keeps_first_copies(viewer, at, code, frame)
    giving_room_keeps_first_copies(viewer, at, frame)
  }

  no_line_has_newly_stayed(ready, viewer.put(code, frame))
}

proof fn a_command_keeps_first_copies(viewer: Viewer, command: Command, frame: Int) {
  require is_sound(viewer), has_first_copies(viewer)

  spec after = viewer.obey(command, frame)
  claim has_first_copies(after)

  if command is :roll(_) | :load {
    no_line_has_newly_stayed(viewer.stop_loading(frame), after)
  } else if command is :show and viewer.is_loading {
    showing_keeps_first_copies(viewer, frame)
  }
}

proof fn a_viewer_has_first_copies(stream: [u8], end: Int) {
  decreases end
  claim has_first_copies(watch(stream, end))

  if end > 0 {
    spec (viewer, frame) = (watch(stream, end - 1), (end - 1) / 2)
    a_viewer_has_first_copies(stream, end - 1)
    a_viewer_fits_its_window(stream, end - 1)
    a_viewer_has_every_mark(stream, end - 1)
    if event_at(stream, end - 1) is :typed(code) { typing_keeps_first_copies(viewer, code, frame) }
    if event_at(stream, end - 1) is :obeyed(command) {
      a_command_keeps_first_copies(viewer, command, frame)
    }
  }
}

proof fn the_last_viewer_has_first_copies(stream: [u8]) {
  spec all = watch_all(stream).lines
  claim every at in 0..all.size {
    all[at].wording.origin is not :stayed or is_written_in(all, all[at].wording)
  }

  spec whole = in_whole_frames(stream)
  spec (viewer, frame) = (watch(whole, whole.size), max(whole.size / 2 - 1, 0))
  a_viewer_has_first_copies(whole, whole.size)
  a_viewer_has_every_mark(whole, whole.size)
  a_command_keeps_first_copies(viewer, :show, frame)
  no_line_has_newly_stayed(viewer.obey(:show, frame), watch_all(stream))
}
