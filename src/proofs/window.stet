part of rules

spec fn fits_rows(viewer: Viewer) -> Bool {
  (shown, loaded) = (viewer.room()[viewer.top..viewer.bottom], viewer.room()[viewer.bottom..])
  taken(shown) <= viewer.rows and taken(loaded) <= 4 and shown.size <= 8 and loaded.size <= 8
}

// A row can be added here without rolling off at once.
spec fn is_in_reach(viewer: Viewer, at: Int) -> Bool {
  if viewer.is_loading { return at == viewer.lines.size }
  viewer.top <= at <= viewer.bottom
    and viewer.bottom - at < 8
    and taken(viewer.room()[at..viewer.bottom]) < viewer.rows
}

pub spec fn fits_window(viewer: Viewer) -> Bool {
  opaque

  fits_rows(viewer)
    and (viewer.is_loading or viewer.bottom == viewer.lines.size)
    and if viewer.cursor is some(at) {
      at >= (if viewer.is_loading { viewer.bottom } else { viewer.top })
        and is_in_reach(viewer, at + 1)
    } else {
      true
    }
}

proof fn rolling_fits(viewer: Viewer, rows_left: Int, frame: Int) {
  require fits_window(viewer), rows_left >= 0, viewer.cursor is none or viewer.is_loading
  claim viewer.roll_up_to(rows_left, frame).room() == viewer.room()
  claim fits_window(viewer.roll_up_to(rows_left, frame))

  fewer_rows_take_less(
    viewer.room(),
    viewer.top,
    viewer.roll_up_to(rows_left, frame).top,
    viewer.bottom,
  )
}

proof fn showing_fits(viewer: Viewer, frame: Int) {
  require fits_window(viewer)
  claim viewer.show(frame).room() == viewer.room()
  claim fits_window(viewer.show(frame))
}

proof fn abandoning_fits(viewer: Viewer, frame: Int) {
  require fits_window(viewer)
  claim fits_window(viewer.stop_loading(frame))

  showing_fits(viewer, frame)
}

proof fn making_room_fits(viewer: Viewer, at: Int, takes_room: Bool, frame: Int) {
  require fits_window(viewer), is_in_reach(viewer, at)

  spec made = viewer.make_room(takes_room, frame)
  claim made.room() == viewer.room() and made.cursor is none
  claim fits_window(made) and is_in_reach(made, at)
  claim has_room_for(made, takes_room)

  if not viewer.is_loading {
    spec shown = viewer.room()[viewer.top..viewer.bottom]
    spec kept = fitting(shown, viewer.rows - Int(takes_room))
    rolling_fits(viewer.end_line(), min(kept, 7), frame)
    fewer_rows_take_less(viewer.room(), viewer.bottom - kept, made.top, viewer.bottom)
    if at < viewer.bottom - kept {
      fewer_rows_take_less(viewer.room(), at, viewer.bottom - kept - 1, viewer.bottom)
    }
  }
}

proof fn fewer_rows_take_less(rows: [Bool], top: Int, lower: Int, bottom: Int) {
  require 0 <= top <= lower <= bottom <= rows.size
  claim taken(rows[top..bottom]) == taken(rows[top..lower]) + taken(rows[lower..bottom])
}

spec fn has_room_for(viewer: Viewer, takes_room: Bool) -> Bool {
  top = if viewer.is_loading { viewer.bottom } else { viewer.top }
  rows = if viewer.is_loading { 4 } else { viewer.rows }
  viewer.lines.size - top < 8 and taken(viewer.room()[top..]) + Int(takes_room) <= rows
}

proof fn inserting_fits(viewer: Viewer, at: Int, line: ModelLine) {
  require fits_window(viewer),
    is_in_reach(viewer, at),
    has_room_for(viewer, line.wording.takes_room)

  spec (was, now) = (viewer.room(), viewer.insert(at, line).room())
  claim now == was[..at] + [line.wording.takes_room] + was[at..]
  claim fits_window(viewer.insert(at, line))

  spec top = if viewer.is_loading { viewer.bottom } else { viewer.top }
  prove now[top..] == was[top..at] + [line.wording.takes_room] + was[at..]
}

proof fn adding_fits(viewer: Viewer, at: Int, line: ModelLine, frame: Int) {
  require fits_window(viewer), is_in_reach(viewer, at)
  claim fits_window(viewer.add(at, line, frame)) and viewer.add(at, line, frame).top <= at

  making_room_fits(viewer, at, line.wording.takes_room, frame)
  inserting_fits(viewer.make_room(line.wording.takes_room, frame), at, line)
}

proof fn retyping_fits(viewer: Viewer, codes: [u8], frame: Int) {
  require fits_window(viewer)
  claim viewer.retype(codes, frame).room() == viewer.room()
  claim fits_window(viewer.retype(codes, frame))
}

proof fn cutting_fits(viewer: Viewer, at: Int, codes: [u8]) {
  require fits_window(viewer), viewer.cursor == at

  spec cut = viewer.with_codes(at, codes)
  claim cut.room() == viewer.room()
  claim fits_window(cut) and is_in_reach(cut, at + 1)
}

pub proof fn wrapping_fits(viewer: Viewer, at: Int, code: u8, frame: Int) {
  require fits_window(viewer), viewer.cursor == at
  claim fits_window(viewer.wrap(at, code, frame)) and viewer.wrap(at, code, frame).top <= at + 1

  spec codes = viewer.lines[at].wording.codes
  spec kept = codes[..wrap_column(codes, code)]
  cutting_fits(viewer, at, kept)
  adding_fits(
    viewer.with_codes(at, kept),
    at + 1,
    viewer.wrap(at, code, frame).lines[at + 1],
    frame,
  )
}

proof fn removing_fits(viewer: Viewer, at: Int) {
  require fits_window(viewer), viewer.cursor == at

  spec (was, now) = (viewer.room(), viewer.without(at).room())
  claim now == was[..at] + was[at + 1..]
  claim fits_window(viewer.without(at)) and is_in_reach(viewer.without(at), at)

  spec top = if viewer.is_loading { viewer.bottom } else { viewer.top }
  prove now[top..] == was[top..at] + was[at + 1..]
}

pub proof fn giving_room_fits(viewer: Viewer, at: Int, frame: Int) {
  require fits_window(viewer), viewer.cursor == at
  claim fits_window(viewer.give_room(at, frame)) and viewer.give_room(at, frame).top <= at

  removing_fits(viewer, at)
  adding_fits(viewer.without(at), at, viewer.give_room(at, frame).lines[at], frame)
}

proof fn typing_fits(viewer: Viewer, code: u8, frame: Int) {
  require fits_window(viewer)
  claim fits_window(viewer.ready_for(code, frame)) and fits_window(viewer.put(code, frame))

  spec ready = viewer.ready_for(code, frame)
  adding_fits(
    viewer,
    viewer.lines.size,
    viewer.open_line(code, frame).lines[viewer.lines.size],
    frame,
  )
  if viewer.cursor is some(at) {
    wrapping_fits(viewer, at, code, frame)
    giving_room_fits(viewer, at, frame)
  }

  retyping_fits(ready, ready.typed() + [code], frame)
}

proof fn a_new_window_fits(viewer: Viewer, rows: Rows, frame: Int) {
  require fits_window(viewer), viewer.cursor is none, not viewer.is_loading

  spec live = Viewer { ..viewer, rows }
  spec after = live.roll_up_to(fitting(live.live_rows(), rows), frame)
  claim fits_window(after)

  prove after.room() == viewer.room()
}

proof fn a_command_fits(viewer: Viewer, command: Command, frame: Int) {
  require fits_window(viewer)
  claim fits_window(viewer.obey(command, frame))

  match command {
    :roll(rows) => {
      abandoning_fits(viewer, frame)
      a_new_window_fits(viewer.stop_loading(frame), rows, frame)
    }
    :show => showing_fits(viewer, frame)
    else => {}
  }
}
