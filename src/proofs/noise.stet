part of rules

proof fn noise_matches_nothing(noise: Wording, other: Wording) {
  require is_noise(noise.codes)
  claim not noise.matches(other) and not other.matches(noise)
}

proof fn matching_leaves_noise(sent: Captions, count: Int) {
  require count <= sent.after.size
  require only_noise_lacks_room(sent.before), only_noise_lacks_room(sent.after)
  decreases count
  claim only_noise_lacks_room(sent.match_rows(count).before)
  claim only_noise_lacks_room(sent.match_rows(count).after)

  if count > 0 { matching_leaves_noise(sent, count - 1) }
}

proof fn showing_leaves_noise(viewer: Viewer, frame: Int) {
  require only_noise_lacks_room(viewer.wordings())
  claim only_noise_lacks_room(viewer.show(frame).wordings())

  matching_leaves_noise(viewer.captions(), viewer.lines.size - viewer.bottom)
}

proof fn abandoning_leaves_noise(viewer: Viewer, frame: Int) {
  require only_noise_lacks_room(viewer.wordings())
  claim only_noise_lacks_room(viewer.stop_loading(frame).wordings())

  showing_leaves_noise(viewer, frame)
}

// Only the row at the cursor may be empty, and only if a mark is about to be typed there.
spec fn is_ready_for(viewer: Viewer, code: u8) -> Bool {
  viewer.cursor is some(cursor) and every at in 0..viewer.lines.size {
    Wording { codes, takes_room, .. } = viewer.lines[at].wording
    takes_room or is_noise(if at == cursor { codes + [code] } else { codes })
  }
}

proof fn adding_leaves_noise(viewer: Viewer, at: Int, line: ModelLine, code: u8, frame: Int) {
  require only_noise_lacks_room(viewer.wordings()), 0 <= at <= viewer.lines.size
  require line.wording.takes_room or is_noise(line.wording.codes + [code])
  claim is_ready_for(viewer.add(at, line, frame), code)

  showing_leaves_noise(viewer, frame)
}

proof fn wrapping_leaves_noise(viewer: Viewer, at: Int, code: u8, frame: Int) {
  require only_noise_lacks_room(viewer.wordings()), viewer.cursor == at
  claim is_ready_for(viewer.wrap(at, code, frame), code)

  spec codes = viewer.lines[at].wording.codes
  spec cut = viewer.with_codes(at, codes[..wrap_column(codes, code)])
  adding_leaves_noise(cut, at + 1, viewer.wrap(at, code, frame).lines[at + 1], code, frame)
}

proof fn typing_leaves_noise(viewer: Viewer, code: u8, frame: Int) {
  require only_noise_lacks_room(viewer.wordings())
  claim only_noise_lacks_room(viewer.put(code, frame).wordings())

  if viewer.cursor is some(at) {
    wrapping_leaves_noise(viewer, at, code, frame)
    adding_leaves_noise(viewer.without(at), at, viewer.give_room(at, frame).lines[at], code, frame)
  }
}

proof fn a_command_leaves_noise(viewer: Viewer, command: Command, frame: Int) {
  require only_noise_lacks_room(viewer.wordings())
  claim only_noise_lacks_room(viewer.obey(command, frame).wordings())

  abandoning_leaves_noise(viewer, frame)
  showing_leaves_noise(viewer, frame)
}
