part of rules

proof fn adding_pushes_out_no_more(viewer: Viewer, at: Int, line: ModelLine, frame: Int) {
  require fits_window(viewer), is_in_reach(viewer, at)
  claim only_moves_if_it_must(viewer, viewer.add(at, line, frame))
  claim taken(viewer.add(at, line, frame).room())
    == taken(viewer.room()) + Int(line.wording.takes_room)

  spec (made, after) =
    (viewer.make_room(line.wording.takes_room, frame), viewer.add(at, line, frame))
  making_room_fits(viewer, at, line.wording.takes_room, frame)
  spec (was, now) = (viewer.room(), after.room())
  if made.top > viewer.top or made.bottom > viewer.bottom {
    spec top = if viewer.is_loading { viewer.bottom } else { made.top - 1 }
    prove now[top..] == was[top..at] + [line.wording.takes_room] + was[at..]
    prove taken(now[top..]) == taken(was[top..]) + Int(line.wording.takes_room)
  }
}

proof fn typing_pushes_out_no_more(viewer: Viewer, code: u8, frame: Int) {
  require fits_window(viewer)

  spec after = viewer.put(code, frame)
  claim only_moves_if_it_must(viewer, after)
  claim if is_noise(after.typed()) { taken(after.room()) == taken(viewer.room()) }

  spec (end, ready) = (viewer.lines.size, viewer.ready_for(code, frame))
  prove after.room() == ready.room()
  adding_pushes_out_no_more(viewer, end, viewer.open_line(code, frame).lines[end], frame)
  if viewer.cursor is some(at) {
    spec codes = viewer.lines[at].wording.codes
    spec kept = codes[..wrap_column(codes, code)]
    spec below = viewer.wrap(at, code, frame).lines[at + 1]
    cutting_fits(viewer, at, kept)
    adding_pushes_out_no_more(viewer.with_codes(at, kept), at + 1, below, frame)
    removing_fits(viewer, at)
    adding_pushes_out_no_more(viewer.without(at), at, viewer.give_room(at, frame).lines[at], frame)
  }
}

proof fn rolling_pushes_out_no_more(viewer: Viewer, frame: Int) {
  require viewer.bottom == viewer.lines.size

  spec after = viewer.roll_up_to(fitting(viewer.live_rows(), viewer.rows), frame)
  claim after.top == viewer.top
    or after.lines[after.top - 1].wording.origin is not :live
    or taken(after.room()[after.top - 1..]) > viewer.rows

  prove after.room() == viewer.room()
  if after.top > viewer.live_top(viewer.bottom) {
    fewer_rows_take_less(viewer.room(), after.top - 1, after.top, viewer.bottom)
  }
}
