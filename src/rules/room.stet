// Which rows take room on the screen. A row of nothing but marks, called noise here, takes none.
part of rules

// The window and a caption never hold more rows than they may, and the cursor never leaves them.
pub proof fn a_viewer_fits_its_window(stream: [u8], end: Int) {
  decreases end
  claim fits_window(watch(stream, end))

  if end > 0 {
    spec (viewer, frame) = (watch(stream, end - 1), (end - 1) / 2)
    a_viewer_fits_its_window(stream, end - 1)
    if event_at(stream, end - 1) is :typed(code) { typing_fits(viewer, code, frame) }
    if event_at(stream, end - 1) is :obeyed(command) { a_command_fits(viewer, command, frame) }
  }
}

spec fn is_noise(codes: [u8]) -> Bool {
  codes.size > 0 and every code in codes { code == damage_mark }
}

spec fn only_noise_lacks_room(rows: [Wording]) -> Bool {
  every at in 0..rows.size { rows[at].takes_room or is_noise(rows[at].codes) }
}

// Rule 7. Every row takes room unless it has marks and nothing else. So in a stream with no
// damage, they all do.
pub proof fn every_other_row_takes_room(stream: [u8], end: Int) {
  decreases end
  claim only_noise_lacks_room(watch(stream, end).wordings())

  if end > 0 {
    spec (viewer, frame) = (watch(stream, end - 1), (end - 1) / 2)
    every_other_row_takes_room(stream, end - 1)
    if event_at(stream, end - 1) is :typed(code) { typing_leaves_noise(viewer, code, frame) }
    if event_at(stream, end - 1) is :obeyed(command) {
      a_command_leaves_noise(viewer, command, frame)
    }
  }
}

// Rule 7. Typing in a row of nothing but marks takes no more room than before.
pub proof fn noise_takes_no_room(viewer: Viewer, frame: Int) {
  spec after = viewer.put(damage_mark, frame)

  require fits_window(viewer), is_noise(after.typed())

  claim taken(after.room()) == taken(viewer.room())

  typing_pushes_out_no_more(viewer, damage_mark, frame)
}

spec fn are_too_many(rows: [Bool], room: Int) -> Bool { taken(rows) > room or rows.size > 8 }

// A caption only overflows if it's too large, and the last row to roll off couldn't have stayed.
spec fn only_moves_if_it_must(before: Viewer, after: Viewer) -> Bool {
  if before.is_loading {
    (after.top == before.top and after.bottom == before.bottom)
      or (before.bottom <= after.lines.size and are_too_many(after.room()[before.bottom..], 4))
  } else {
    after.top == before.top
      or (after.top > before.top and are_too_many(after.room()[after.top - 1..], before.rows))
  }
}

// Rule 7. Within the eight rows, only those that take room can crowd a line off the screen.
pub proof fn nothing_is_crowded_out(viewer: Viewer, code: u8, frame: Int) {
  require fits_window(viewer)
  claim only_moves_if_it_must(viewer, viewer.put(code, frame))

  typing_pushes_out_no_more(viewer, code, frame)
}

// Rule 7. A roll command leaves as many live rows as fit in the new window.
pub proof fn a_new_window_keeps_what_fits(viewer: Viewer, rows: Rows, frame: Int) {
  spec after = viewer.obey(:roll(rows), frame)
  claim after.top == viewer.stop_loading(frame).top
    or after.lines[after.top - 1].wording.origin is not :live
    or taken(after.room()[after.top - 1..]) > rows

  rolling_pushes_out_no_more(Viewer { ..viewer.stop_loading(frame), rows }, frame)
}

// Rule 7. A revisit counts just the live rows that take room, and finds its row if that's there.
pub proof fn a_revisit_passes_over_noise(viewer: Viewer, row: Rows, frame: Int) {
  require not viewer.is_loading

  spec cursor = viewer.obey(:revisit(row), frame).cursor
  claim (cursor is none) == (taken(viewer.live_rows()) < row)
  claim if cursor is some(at) {
    viewer.top <= at < viewer.bottom
      and viewer.lines[at].wording.origin is :live
      and viewer.lines[at].wording.takes_room
      and taken(viewer.room()[at..viewer.bottom]) == row
  }
}

spec fn without_noise(rows: [Wording]) -> [Wording] { rows.filter(row => row.takes_room) }

// Rule 7. Lines are found to have stayed, and are mended, just as if the rows of noise weren't on
// the screen or in the caption.
pub proof fn noise_hides_no_line_that_stayed(viewer: Viewer) {
  require only_noise_lacks_room(viewer.wordings())

  spec (before, after) = (viewer.captions().before, viewer.captions().after)
  spec clean = Captions { before: without_noise(before), after: without_noise(after) }
  claim without_noise(viewer.matched().before) == clean.match_rows(clean.after.size).before
  claim without_noise(viewer.matched().after) == clean.match_rows(clean.after.size).after

  matching_passes_over_noise(viewer.captions(), after.size)
  numbers_count_the_rest(after, after.size)
}
