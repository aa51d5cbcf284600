part of screen

// Typing codes one at a time is the same as adding them all at once, if they fit.
proof fn a_run_is_typed_at_once(viewer: Viewer, run: Run, count: Int) {
  require run.has_no_pause(), 1 <= count <= run.size

  spec ready = viewer.ready_for(run.codes[0], run.frame_at(0))

  require ready.cursor is not none, ready.typed().size + count <= 32
  require ready.cursor is some(at)
    and (ready.lines[at].wording.takes_room or every k in 0..count { run.codes[k] == damage_mark })
  decreases count

  claim run.typed_into(viewer, count)
    == ready.retype(ready.typed() + run.codes[..count], run.frame_at(count - 1))

  if count > 1 { a_run_is_typed_at_once(viewer, run, count - 1) }
}
