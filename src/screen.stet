// Follows what viewers see. A line goes to the transcript only as it leaves the screen, so it's
// written once, with all of its corrections.
part proofs/screen

must only panic explicitly

import ./line { Line, Width, plain_lines, wordings }
import ./model/lines { Captions, PlainLine, earlier_copy }
import ./model/page { Page }
import ./model/viewer { Viewer, wrap_column }
import ./run { Run }
import ./transcript { Transcript, lines_can_come_in_parts, longest_pause }
import ./wire { Command, Rows, Voice, max_rows, no_speaker }

// The transcript takes many lines at a time, so this is far more than two captions need.
const max_lines = 64

type Place = Int where 0 <= it <= max_lines

// Lines are kept in the order that they'll be written, so rolling and showing move no text. Those
// before `top` have left the screen, those from there to `bottom` are on it, and those from there
// to `end` are being loaded.
pub type Screen {
  lines: [Line; max_lines + max_rows] = [Line(:live, no_speaker, 0); max_lines + max_rows],
  top: Place = 0,
  live_top: Place = 0,  // Live lines are always below any prepared ones, which end here.
  bottom: Place = 0,
  end: Place = 0,
  is_loading: Bool = false,  // Text goes to the hidden caption, and the cursor is there.
  rows: Rows = max_rows,
  cursor: Place? = none,  // The line that's being typed in, or none once it has ended.
  last_active: Size = 0,  // The frame of the latest character, erase or revisit.
  speaker: Voice = no_speaker,
  pub readonly transcript: Transcript,
  history: ProofOnly<List<PlainLine>> = proof_only([]),  // The model's lines, up to `end`.
}
  // The places are in order, the window and a caption hold no more than they may, and the cursor is
  // on the last line that's being loaded, or else on a live one.
  claim @top <= @bottom <= @end <= @history.size and @live_top <= @bottom
  claim @bottom - @top <= @rows and @end - @bottom <= if @is_loading { max_rows } else { 0 }
  claim if @cursor is some(place) {
    if @is_loading {
      @bottom <= place and place == @end - 1
    } else {
      max(@top, @live_top) <= place < @bottom
    }
  }
  claim every place in @top..@end {
    (@lines[place].origin is :live) == (@live_top <= place < @bottom)
  }

  // The lines are the model's, except in frames that are yet to be set.
  claim every place in 0..@end {
    agrees(@lines[place], @history[@history.size - @end + place], place < @bottom, place < @top)
  }

  // Each earlier line has gone to the transcript once, in order.
  claim @transcript.page() == Page {}.add_all(@history[..@history.size - @end])

spec fn agrees(line: Line, plain: PlainLine, was_shown: Bool, is_gone: Bool) -> Bool {
  line.wording() == plain.wording
    and (not was_shown or line.first_frame == plain.first_frame)
    and (not (is_gone or line.origin is :live) or line.last_frame == plain.last_frame)
}

// The state of the model that this screen stands for.
pub spec fn Screen.viewer(self) -> Viewer {
  written = @history.size - @end
  Viewer {
    lines: @history,
    top: written + @top,
    bottom: written + @bottom,
    is_loading: @is_loading,
    rows: @rows,
    cursor: if @cursor is some(place) { written + place } else { none },
    last_active: @last_active,
    speaker: @speaker,
  }
}

pub fn Screen.new(take transcript: Transcript) -> Screen {
  proved require transcript.page() == Page {}
  claim result.viewer() == Viewer {}

  Screen { transcript }
}

pub fn Screen.clear_output(edit self) { @transcript.clear_output() }

// Types as much of the run as fits on one line, and returns how much that was.
pub inline fn Screen.type_in(edit self, run: Run) -> Width {
  proved require run.has_no_pause()
  claim 1 <= result <= run.size and @viewer() == run.typed_into((old self).viewer(), result)

  frame = run.frame_of(0)
  spec before = @viewer()
  if @cursor is some(place) and (@is_loading or frame - @last_active <= longest_pause) {
    has_room = @lines[place].room() > 0
    ready = if has_room { place } else { @wrap(place, run.codes[0], frame) }
    count = @type_at(ready, run)
    proof a_run_is_typed_at_once(before, run, count)
    return count
  }

  @type_new_line(run)
  proof a_run_is_typed_at_once(before, run, run.size)
  run.size
}

inline fn Screen.type_new_line(edit self, run: Run) {
  proved require run.has_no_pause()
  claim @viewer() == (old self).viewer()
    .open_line(run.frame_at(0))
    .retype(run.codes[..run.size], run.frame_at(run.size - 1))

  frame = run.frame_of(0)
  @make_room(frame)
  place = @end
  last_frame = run.frame_of(run.size - 1)
  edit line = @lines[place]
  line.begin(if @is_loading { :prepared } else { :live }, @speaker, run.row(), run.size)
  (line.first_frame, line.last_frame) = (frame, last_frame)
  (@cursor, @last_active, @end) = (place, last_frame, place + 1)
  if not @is_loading { @bottom = @end }
  @history = proof_only(@history + [@lines[place].plain()])
}

inline fn Screen.type_at(edit self, place: Place, run: Run) -> Width {
  proved require run.has_no_pause(), @cursor == place, @lines[place].room() > 0
  spec before = (old self).viewer()
  claim 1 <= result <= run.size and before.typed().size + result <= 32
  claim @viewer() == before.retype(before.typed() + run.codes[..result], run.frame_at(result - 1))

  edit line = @lines[place]
  count = min(line.room(), run.size)
  last_frame = run.frame_of(count - 1)
  line.extend(run.row(), count)
  line.last_frame = last_frame
  @last_active = last_frame
  @history = proof_only(before.retype(before.typed() + run.codes[..count], last_frame).lines)
  count
}

// Makes way for one more line at the bottom.
inline fn Screen.make_room(edit self, frame: Size) {
  claim @viewer() == (old self).viewer().make_room(frame) and @end < max_lines
  claim if @is_loading { @end - @bottom < max_rows } else { @bottom - @top < @rows }

  @cursor = none
  if @end == max_lines { @write_gone_lines() }
  if not @is_loading {
    @roll_up_to(@rows - 1, frame)
  } else if @end - @bottom == max_rows {
    @show(frame)
  }
}

// Opens a line just below a full one, for a character that didn't fit there.
fn Screen.wrap(edit self, full: Place, code: u8, frame: Size) -> Place {
  proved require @cursor == full, @lines[full].size == 32
  claim @cursor == result and @lines[result].room() > 0
  claim @viewer() == (old self).viewer().wrap(old @history.size - old @end + full, code, frame)

  spec (before, at) = (@viewer(), @history.size - @end + full)
  spec codes = before.lines[at].wording.codes
  var below = Line(@lines[full].origin, @lines[full].speaker, frame)
  if code != ' ' { @lines[full].move_last_word(edit below) }
  @history = proof_only(before.with_codes(at, codes[..wrap_column(codes, code)]).lines)
  prove @viewer() == before.with_codes(at, codes[..wrap_column(codes, code)])

  lower_lines = @end - full - 1
  @make_room(frame)
  place = @end - lower_lines
  @insert(place, below)
  place
}

inline fn Screen.insert(edit self, place: Place, line: Line) {
  proved require @end < max_lines, line.first_frame == line.last_frame
  proved require if @is_loading {
    @end - @bottom < max_rows and place == @end and line.origin is not :live
  } else {
    @bottom - @top < @rows and max(@top, @live_top) <= place <= @end and line.origin is :live
  }

  spec at = old @history.size - old @end + place
  claim @viewer() == (old self).viewer().insert(at, line.wording(), line.first_frame)
  claim @cursor == place and @lines[place].size == line.size

  for from in reverse place..@end {
    invariant every k in 0..from + 1 { @lines[k] == (old @lines)[k] }
    invariant every k in from + 1..@end + 1 { @lines[k] == (old @lines)[k - 1] }

    @lines[from + 1] = @lines[from]
  }

  @lines[place] = line
  (@cursor, @end) = (place, @end + 1)
  if not @is_loading { @bottom = @end }
  @history = proof_only(@history[..at] + [line.plain()] + @history[at..])
}

inline fn Screen.roll_up_to(edit self, rows_left: Size, frame: Size) {
  proved require @cursor is none or @is_loading
  claim @viewer() == (old self).viewer().roll_up_to(rows_left, frame)

  top = max(@top, @bottom - rows_left)
  var place = @top
  while place < @live_top and place < top {
    invariant @top <= place <= max(@top, min(@live_top, top))

    @lines[place].last_frame = frame
    place += 1
  }

  @top = top
  @history = proof_only((old self).viewer().roll_up_to(rows_left, frame).lines)
}

// Passes the lines that have left the screen to the transcript, and moves the rest to the front.
pub fn Screen.write_gone_lines(edit self) {
  claim @viewer() == (old self).viewer() and @top == 0

  gone = @top
  spec written = @history.size - @end
  prove @history[..written + gone] == @history[..written] + plain_lines(@lines[..gone])
  proof lines_can_come_in_parts(Page {}, @history[..written], plain_lines(@lines[..gone]))
  @transcript.add(@lines[..gone])
  @lines.copy_items(gone, 0, @end - gone)
  (@top, @live_top, @bottom, @end) = (0, max(@live_top, gone) - gone, @bottom - gone, @end - gone)
  if @cursor is some(place) { @cursor = place - gone }
}

spec fn have_same_frames(a: [Line], b: [Line]) -> Bool {
  a.size == b.size and every row in 0..a.size {
    a[row].first_frame == b[row].first_frame and a[row].last_frame == b[row].last_frame
  }
}

// Prepared captions roll by sending their lower lines again, higher up. This finds those lines.
fn mark_stayed_lines(edit before: [Line], edit after: [Line]) {
  spec sent = Captions { before: wordings(old before), after: wordings(old after) }
  claim every row in 0..before.size { before[row].keeps_all_of((old before)[row]) }
  claim every row in 0..after.size { after[row].keeps_all_of((old after)[row]) }

  // Which rows are searched, and which match wins, are just as the model has them.
  claim wordings(before) == sent.match_rows(after.size).before
  claim wordings(after) == sent.match_rows(after.size).after
  claim have_same_frames(before, old before) and have_same_frames(after, old after)
  claim every row in 0..after.size {
    after[row].origin is :stayed or after[row].origin == (old after)[row].origin
  }

  var unmatched = 0
  for row in 0..after.size {
    invariant sent.match_rows(row)
      == Captions { before: wordings(before), after: wordings(after), unmatched }

    edit line = after[row]
    found = match_with_copy(edit line, edit before, max(unmatched, row)) else continue
    line.origin = :stayed
    unmatched = found + 1
  }
}

// Returns the highest row from `top` down that the line repeats exactly, or else that it matches.
// Both copies are left whole: the row to be written, and the line for later copies to match.
fn match_with_copy(edit line: Line, edit rows: [Line], top: Size) -> Size? {
  claim (result is none) == every row in top..rows.size { not (old line).matches((old rows)[row]) }
  claim line.keeps_all_of(old line)
  claim every row in 0..rows.size { rows[row].keeps_all_of((old rows)[row]) }

  // The line's text won't be written, so the row that it matched has to have all of it.
  claim if result is some(row) { top <= row < rows.size and rows[row].codes() == line.codes() }

  claim result == earlier_copy((old line).wording(), wordings(old rows), top)
  claim if result is some(row) {
    line.wording() == (old line).wording().mended_by((old rows)[row].wording())
      and wordings(rows) == wordings(old rows)
        .with_item_at(row, (old rows)[row].wording().mended_by((old line).wording()))
  } else {
    line.wording() == (old line).wording() and wordings(rows) == wordings(old rows)
  }

  for row in top..rows.size {
    if line.repeats(rows[row]) { return row }
  }

  for row in top..rows.size {
    if line.matches(rows[row]) {
      rows[row].mend(line)
      line.mend(rows[row])
      return row
    }
  }

  none
}

fn Screen.show(edit self, frame: Size) {
  claim @viewer() == (old self).viewer().show(frame)

  (top, bottom, end) = (@top, @bottom, @end)
  spec before = @viewer()
  prove wordings(@lines[top..bottom]) == before.wordings()[before.top..before.bottom]
  prove wordings(@lines[bottom..end]) == before.wordings()[before.bottom..]
  mark_stayed_lines(edit @lines[top..bottom], edit @lines[bottom..end])
  prove wordings(@lines[top..bottom]) == before.matched().before
  prove wordings(@lines[bottom..end]) == before.matched().after
  prove every place in bottom..end { @lines[place].origin is not :live }
  stamp_change(edit @lines, top, @live_top, bottom, frame)
  (@top, @live_top, @bottom, @rows, @cursor) = (bottom, end, end, max_rows, none)
  @history = proof_only(before.show(frame).lines)
}

// Ends the prepared lines on screen at this frame, and begins those below it.
inline fn stamp_change(
  edit lines: [Line],
  top: Place,
  live_top: Place,
  bottom: Place,
  frame: Size,
) {
  proved require top <= bottom <= top + max_rows,
    live_top <= bottom,
    bottom + max_rows <= lines.size
  claim every place in 0..lines.size { lines[place].wording() == (old lines)[place].wording() }
  claim every place in 0..bottom + max_rows {
    lines[place].first_frame == if place < bottom { (old lines)[place].first_frame } else { frame }
  }

  claim every place in 0..bottom {
    lines[place].last_frame
      == if top <= place < live_top { frame } else { (old lines)[place].last_frame }
  }

  // A branch couldn't predict a caption's size, so these loops go past its end. That only reaches
  // frames that are yet to be set.
  if live_top == bottom {
    for row in 0..max_rows { lines[top + row].last_frame = frame }
  } else {
    for place in top..live_top { lines[place].last_frame = frame }
  }

  for row in 0..max_rows { lines[bottom + row].first_frame = frame }
}

// A caption that was never shown is dropped, unless its damage may be a lost command to show it.
inline fn Screen.stop_loading(edit self, frame: Size) {
  claim @viewer() == (old self).viewer().stop_loading(frame)

  if @bottom < @end and @lines[@bottom..@end].any(line => line.is_damaged()) { @show(frame) }
  @history = proof_only(@history[..@history.size - @end + @bottom])
  (@end, @is_loading, @cursor) = (@bottom, false, none)
}

pub inline fn Screen.obey(edit self, command: Command, frame: Size) {
  claim @viewer() == (old self).viewer().obey(command, frame)

  match command {
    :roll(rows) => {
      @stop_loading(frame)
      @roll_up_to(min(Int(rows), @live_rows()), frame)
      @rows = rows
    }
    :load => {
      @stop_loading(frame)
      @is_loading = true
    }
    :show => if @is_loading {
      @show(frame)
      @is_loading = false
    }
    :clear => {
      if not @is_loading { @cursor = none }
      @roll_up_to(0, frame)
    }
    :new_line => @cursor = none
    :speaker(speaker) => (@speaker, @cursor) = (speaker, none)
    :erase(count) => @erase(count, frame)
    :revisit(from_bottom) => {
      is_there = not @is_loading and from_bottom <= @live_rows()
      @cursor = if is_there { @bottom - from_bottom } else { none }
      @last_active = frame
    }
  }
}

inline fn Screen.erase(edit self, count: u8, frame: Size) {
  claim @viewer() == (old self).viewer().erase(count, frame)

  place = @cursor else return
  edit line = @lines[place]
  line.erase(count)
  line.last_frame = frame
  @last_active = frame
  @history = proof_only((old self).viewer().erase(count, frame).lines)
}

fn Screen.live_rows(self) -> Size {
  claim result == @viewer().live_rows()

  @bottom - max(@top, @live_top)
}

pub fn Screen.finish(take self, last_frame: Size) -> Transcript {
  claim result.page()
    == Page { ended: Page {}.add_all(@viewer().finish(last_frame).lines).passages() }
  claim result.label == @transcript.label and result.cleared == @transcript.cleared

  @stop_loading(last_frame)
  @roll_up_to(0, last_frame)
  @write_gone_lines()
  var transcript = take @transcript
  transcript.end_paragraph()
  transcript
}
