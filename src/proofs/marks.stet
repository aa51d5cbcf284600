part of rules

spec fn is_printable(codes: [u8]) -> Bool {
  every code in codes { ' ' <= code <= damage_mark }
}

// The text of a line that stayed isn't written, so it mustn't hold a mark.
spec fn is_sound_line(wording: Wording) -> Bool {
  is_printable(wording.codes)
    and wording.mended_marks >= 0
    and (wording.origin is not :stayed or marks_in(wording.codes) == 0)
}

spec fn is_sound(viewer: Viewer) -> Bool {
  (every at in 0..viewer.lines.size { is_sound_line(viewer.lines[at].wording) })
    and (every at in viewer.bottom..viewer.lines.size {
      viewer.lines[at].wording.mended_marks == 0 and viewer.lines[at].wording.origin is not :stayed
    })
    and (viewer.is_loading or viewer.bottom == viewer.lines.size)
    and if viewer.cursor is some(at) {
      viewer.lines[at].wording.origin is not :stayed
        and (not viewer.is_loading or (at >= viewer.bottom and at == viewer.lines.size - 1))
    } else {
      true
    }
}

spec fn adds_marks(before: Viewer, after: Viewer, count: Int) -> Bool {
  is_sound(after) and marks_of_lines(after.lines) == marks_of_lines(before.lines) + count
}

proof fn mending_keeps_marks(line: Wording, other: Wording) {
  require line.matches(other), is_sound_line(line), is_sound_line(other)
  claim is_sound_line(line.mended_by(other)) and marks_in(line.mended_by(other).codes) == 0
}

spec fn have_same_marks(a: [Wording], b: [Wording]) -> Bool {
  a.size == b.size and every row in 0..a.size {
    is_sound_line(a[row]) and marks_of_line(a[row]) == marks_of_line(b[row])
  }
}

proof fn matching_keeps_marks(sent: Captions, count: Int) {
  require count <= sent.after.size
  require every row in 0..sent.before.size { is_sound_line(sent.before[row]) }
  require every row in 0..sent.after.size { is_sound_line(sent.after[row]) }
  decreases count
  claim have_same_marks(sent.match_rows(count).before, sent.before)
  claim have_same_marks(sent.match_rows(count).after, sent.after)

  if count > 0 {
    matching_keeps_marks(sent, count - 1)
    spec so_far = sent.match_rows(count - 1)
    spec line = so_far.after[count - 1]
    if earlier_copy(line, so_far.before, max(so_far.level_with(count - 1), so_far.unmatched))
        is some(found) {
      mending_keeps_marks(line, so_far.before[found])
      mending_keeps_marks(so_far.before[found], line)
    }
  }
}

proof fn rolling_keeps_marks(viewer: Viewer, rows_left: Int, frame: Int) {
  require is_sound(viewer), rows_left >= 0
  claim adds_marks(viewer, viewer.roll_up_to(rows_left, frame), 0)
}

proof fn showing_keeps_marks(viewer: Viewer, frame: Int) {
  require is_sound(viewer)
  claim adds_marks(viewer, viewer.show(frame), 0)

  spec sent = viewer.captions()

  spec shown = viewer.show(frame).lines
  matching_keeps_marks(sent, sent.after.size)
  prove every at in 0..shown.size {
    is_sound_line(shown[at].wording)
      and marks_of_line(shown[at].wording) == marks_of_line(viewer.lines[at].wording)
  }
}

proof fn abandoning_keeps_marks(viewer: Viewer, frame: Int) {
  require is_sound(viewer)
  claim adds_marks(viewer, viewer.stop_loading(frame), 0)

  if viewer.is_loading_damage() { showing_keeps_marks(viewer, frame) }
}

proof fn making_room_keeps_marks(viewer: Viewer, takes_room: Bool, frame: Int) {
  require is_sound(viewer)
  claim adds_marks(viewer, viewer.make_room(takes_room, frame), 0)

  showing_keeps_marks(viewer, frame)
  spec kept = fitting(viewer.room()[viewer.top..viewer.bottom], viewer.rows - Int(takes_room))
  rolling_keeps_marks(viewer.end_line(), min(kept, 7), frame)
}

proof fn opening_a_line_keeps_marks(viewer: Viewer, code: u8, frame: Int) {
  require is_sound(viewer)
  claim adds_marks(viewer, viewer.ready_for(code, frame), 0)
  claim viewer.ready_for(code, frame).cursor is not none

  if viewer.ready_for(code, frame) == viewer.open_line(code, frame) {
    making_room_keeps_marks(viewer, code != damage_mark, frame)
  } else if viewer.cursor is some(at) {
    giving_room_keeps_marks(viewer, at, frame)
    wrapping_keeps_marks(viewer, at, code, frame)
  }
}

proof fn giving_room_keeps_marks(viewer: Viewer, at: Int, frame: Int) {
  require is_sound(viewer), viewer.cursor == at
  claim adds_marks(viewer, viewer.give_room(at, frame), 0)

  prove adds_marks(viewer, viewer.without(at), -marks_of_line(viewer.lines[at].wording))

  making_room_keeps_marks(viewer.without(at), true, frame)
}

proof fn wrapping_keeps_marks(viewer: Viewer, at: Int, code: u8, frame: Int) {
  require is_sound(viewer), viewer.cursor == at
  claim adds_marks(viewer, viewer.wrap(at, code, frame), 0)

  spec full = viewer.lines[at].wording
  spec column = wrap_column(full.codes, code)
  spec cut = viewer.with_codes(at, full.codes[..column])
  prove adds_marks(viewer, cut, -marks_in(full.codes[column..]))
  making_room_keeps_marks(cut, true, frame)
  making_room_keeps_marks(cut, false, frame)
}

proof fn typing_adds_its_mark(viewer: Viewer, code: u8, frame: Int) {
  require is_sound(viewer), ' ' <= code <= damage_mark
  claim adds_marks(viewer, viewer.put(code, frame), Int(code == damage_mark))

  opening_a_line_keeps_marks(viewer, code, frame)
}

proof fn erasing_keeps_marks(viewer: Viewer, count: Int, frame: Int) {
  require is_sound(viewer), count >= 0
  claim adds_marks(viewer, viewer.erase(count, frame), 0)
}

proof fn a_command_keeps_marks(viewer: Viewer, command: Command, frame: Int) {
  require is_sound(viewer)
  claim adds_marks(viewer, viewer.obey(command, frame), 0)

  abandoning_keeps_marks(viewer, frame)
  showing_keeps_marks(viewer, frame)
  rolling_keeps_marks(viewer, 0, frame)
  if command is :erase(count) { erasing_keeps_marks(viewer, count, frame) }
  if command is :roll(rows) {
    spec live = Viewer { ..viewer.stop_loading(frame), rows }
    rolling_keeps_marks(live, fitting(live.live_rows(), rows), frame)
  }
}

proof fn a_viewer_has_every_mark(stream: [u8], end: Int) {
  decreases end
  claim adds_marks(Viewer {}, watch(stream, end), marks_typed(stream, end))

  if end > 0 {
    spec (viewer, frame) = (watch(stream, end - 1), (end - 1) / 2)
    a_viewer_has_every_mark(stream, end - 1)
    if event_at(stream, end - 1) is :typed(code) { typing_adds_its_mark(viewer, code, frame) }
    if event_at(stream, end - 1) is :obeyed(command) {
      a_command_keeps_marks(viewer, command, frame)
    }
  }
}

proof fn the_last_viewer_has_every_mark(stream: [u8]) {
  spec whole = in_whole_frames(stream)
  claim adds_marks(Viewer {}, watch_all(stream), marks_typed(whole, whole.size))

  spec (viewer, frame) = (watch(whole, whole.size), max(whole.size / 2 - 1, 0))
  a_viewer_has_every_mark(whole, whole.size)
  a_command_keeps_marks(viewer, :show, frame)
  a_command_keeps_marks(viewer.obey(:show, frame), :clear, frame)
}

spec fn are_words(codes: [u8]) -> Bool {
  is_printable(codes) and (codes.is_empty() or codes.last() == ' ')
}

proof fn squeezing_keeps_marks(codes: [u8], end: Int) {
  require is_printable(codes), 0 <= end <= codes.size
  decreases end
  claim is_printable(squeezed(codes, end))
    and marks_in(squeezed(codes, end)) == marks_in(codes[..end])
  claim squeezed(codes, end).is_empty()
    or (end > 0 and squeezed(codes, end).last() == codes[end - 1])

  if end > 0 { squeezing_keeps_marks(codes, end - 1) }
}

proof fn a_line_is_written_with_its_marks(line: ModelLine) {
  require is_sound_line(line.wording)
  claim are_words(words_to_write(line))
    and marks_in(words_to_write(line)) == marks_of_line(line.wording)

  squeezing_keeps_marks(line.wording.codes + [' '], line.wording.codes.size + 1)
}

proof fn a_page_keeps_marks(all: [ModelLine]) {
  require every at in 0..all.size { is_sound_line(all[at].wording) }
  decreases all.size
  claim marks_of(Page {}.add_all(all).passages()) == marks_of_lines(all)
  claim every passage in Page {}.add_all(all).passages() { are_words(passage.words) }

  if all.last() is some(line) {
    a_page_keeps_marks(all[..all.size - 1])
    a_page_gains_a_line(Page {}.add_all(all[..all.size - 1]), line)
  }
}

proof fn a_page_gains_a_line(before: Page, line: ModelLine) {
  require is_sound_line(line.wording),
    every passage in before.passages() { are_words(passage.words) }
  claim marks_of(before.add(line).passages())
    == marks_of(before.passages()) + marks_of_line(line.wording)
  claim every passage in before.add(line).passages() { are_words(passage.words) }

  a_line_is_written_with_its_marks(line)
}

proof fn text_has_the_marks(codes: [u8]) {
  require is_printable(codes)
  claim marks_printed(as_text(codes)) == marks_in(codes)
  claim every byte in as_text(codes) { byte >= ' ' }
}

proof fn a_passage_prints_its_marks(passage: Passage) {
  require are_words(passage.words)
  claim marks_printed(passage.text()) == passage.marks()
    and every byte in passage.text() { byte >= ' ' }

  if not passage.words.is_empty() {
    spec start = passage.words[..passage.words.size - 1]
    text_has_the_marks(start)
  }
}
