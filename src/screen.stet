// Follows what viewers see. A line goes to the transcript only as it leaves the screen, so it's
// written once, with all of its corrections.
import ./line { Line, Width, wordings }
import ./model/lines { Captions, earlier_copy }
import ./run { Run }
import ./transcript { Transcript, longest_pause }
import ./wire { Command, Rows, Voice, max_rows, no_speaker }

// The transcript takes many lines at a time, so this is far more than two captions need.
const max_lines = 64

type Place = Int where 0 <= it <= max_lines

// Lines are kept in the order that they'll be written, so rolling and showing move no text. Those
// before `top` have left the screen, those from there to `bottom` are on it, and those from there
// to `end` are being loaded.
pub type Screen {
  lines: [Line; max_lines + max_rows] = [Line(:live, no_speaker, 0); max_lines + max_rows],
  top: Place = 0,
  live_top: Place = 0,  // Live lines are always below any prepared ones, which end here.
  bottom: Place = 0,
  end: Place = 0,
  is_loading: Bool = false,  // Text goes to the hidden caption, and the cursor is there.
  rows: Rows = max_rows,
  cursor: Place? = none,  // The line that's being typed in, or none once it has ended.
  last_active: Size = 0,  // The frame of the latest character, erase or revisit.
  speaker: Voice = no_speaker,
  pub transcript: Transcript,
}

pub fn Screen.new(take transcript: Transcript) -> Screen { Screen { transcript } }

// Types as much of the run as fits on one line, and returns how much that was.
pub inline fn Screen.type_in(edit self, run: Run) -> Width {
  frame = run.frame_of(0)
  if @cursor is some(place) and (@is_loading or frame - @last_active <= longest_pause) {
    has_room = @lines[place].room() > 0
    return @type_at(if has_room { place } else { @wrap(place, run.codes[0], frame) }, run)
  }

  place = @open_bottom_line(frame)
  last_frame = run.frame_of(run.size - 1)
  edit line = @lines[place]
  line.begin(if @is_loading { :prepared } else { :live }, @speaker, run.row(), run.size)
  (line.first_frame, line.last_frame) = (frame, last_frame)
  (@cursor, @last_active) = (place, last_frame)
  run.size
}

inline fn Screen.type_at(edit self, place: Place, run: Run) -> Width {
  edit line = @lines[place]
  count = min(line.room(), run.size)
  last_frame = run.frame_of(count - 1)
  line.extend(run.row(), count)
  line.last_frame = last_frame
  (@cursor, @last_active) = (place, last_frame)
  count
}

// Makes way for a line at the bottom, and returns its place.
inline fn Screen.open_bottom_line(edit self, frame: Size) -> Place {
  if @end == max_lines { @write_gone_lines() }
  place = @end
  end = Place(place + 1)
  if @is_loading {
    if place - @bottom == max_rows { @show(frame) }
  } else {
    @bottom = end
    @roll_up_to(@rows, frame)
  }

  @end = end
  place
}

// Opens a line just below a full one, for a character that didn't fit there.
fn Screen.wrap(edit self, full: Place, code: u8, frame: Size) -> Place {
  var below = Line(@lines[full].origin, @lines[full].speaker, frame)
  if code != ' ' { @lines[full].move_last_word(edit below) }

  lower_lines = @end - full - 1
  place = @open_bottom_line(frame) - lower_lines
  for from in reverse place..place + lower_lines { @lines[from + 1] = @lines[from] }
  @lines[place] = below
  place
}

inline fn Screen.roll_up_to(edit self, rows_left: Size, frame: Size) {
  top = max(@top, @bottom - rows_left)
  var place = @top
  while place < @live_top and place < top {
    @lines[place].last_frame = frame
    place += 1
  }

  @top = top
}

// Passes the lines that have left the screen to the transcript, and moves the rest to the front.
pub fn Screen.write_gone_lines(edit self) {
  gone = @top
  @transcript.add(@lines[..gone])
  @lines.copy_items(gone, 0, @end - gone)
  (@top, @live_top, @bottom, @end) = (0, max(@live_top, gone) - gone, @bottom - gone, @end - gone)
  if @cursor is some(place) { @cursor = place - gone }
}

spec fn have_same_frames(a: [Line], b: [Line]) -> Bool {
  a.size == b.size and every row in 0..a.size {
    a[row].first_frame == b[row].first_frame and a[row].last_frame == b[row].last_frame
  }
}

// Prepared captions roll by sending their lower lines again, higher up. This finds those lines.
fn mark_stayed_lines(edit before: [Line], edit after: [Line]) {
  spec sent = Captions { before: wordings(old before), after: wordings(old after) }
  claim every row in 0..before.size { before[row].keeps_all_of((old before)[row]) }
  claim every row in 0..after.size { after[row].keeps_all_of((old after)[row]) }

  // Which rows are searched, and which match wins, are just as the model has them.
  claim wordings(before) == sent.match_rows(after.size).before
  claim wordings(after) == sent.match_rows(after.size).after
  claim have_same_frames(before, old before) and have_same_frames(after, old after)

  var unmatched = 0
  for row in 0..after.size {
    invariant sent.match_rows(row)
      == Captions { before: wordings(before), after: wordings(after), unmatched }

    edit line = after[row]
    found = match_with_copy(edit line, edit before, max(unmatched, row)) else continue
    line.origin = :stayed
    unmatched = found + 1
  }
}

// Returns the highest row from `top` down that the line repeats exactly, or else that it matches.
// Both copies are left whole: the row to be written, and the line for later copies to match.
fn match_with_copy(edit line: Line, edit rows: [Line], top: Size) -> Size? {
  claim (result is none) == every row in top..rows.size { not (old line).matches((old rows)[row]) }
  claim line.keeps_all_of(old line)
  claim every row in 0..rows.size { rows[row].keeps_all_of((old rows)[row]) }

  // The line's text won't be written, so the row that it matched has to have all of it.
  claim if result is some(row) { top <= row < rows.size and rows[row].codes() == line.codes() }

  claim result == earlier_copy((old line).wording(), wordings(old rows), top)
  claim if result is some(row) {
    line.wording() == (old line).wording().mended_by((old rows)[row].wording())
      and wordings(rows) == wordings(old rows)
        .with_item_at(row, (old rows)[row].wording().mended_by((old line).wording()))
  } else {
    line.wording() == (old line).wording() and wordings(rows) == wordings(old rows)
  }

  for row in top..rows.size {
    if line.repeats(rows[row]) { return row }
  }

  for row in top..rows.size {
    if line.matches(rows[row]) {
      rows[row].mend(line)
      line.mend(rows[row])
      return row
    }
  }

  none
}

fn Screen.show(edit self, frame: Size) {
  (top, bottom, end) = (@top, @bottom, @end)
  mark_stayed_lines(edit @lines[top..bottom], edit @lines[bottom..end])

  // A branch couldn't predict a caption's size, so these loops go past its end. That only reaches
  // frames that are yet to be set.
  if @live_top == bottom {
    for row in 0..max_rows { @lines[top + row].last_frame = frame }
  } else {
    @roll_up_to(0, frame)
  }

  for row in 0..max_rows { @lines[bottom + row].first_frame = frame }
  (@top, @live_top, @bottom, @rows) = (bottom, end, end, max_rows)
}

// A caption that was never shown is dropped, unless its damage may be a lost command to show it.
inline fn Screen.stop_loading(edit self, frame: Size) {
  if @bottom < @end and @lines[@bottom..@end].any(line => line.is_damaged()) { @show(frame) }
  (@end, @is_loading, @cursor) = (@bottom, false, none)
}

pub inline fn Screen.obey(edit self, command: Command, frame: Size) {
  match command {
    :roll(rows) => {
      @stop_loading(frame)
      @rows = rows
      @roll_up_to(min(Int(rows), @live_rows()), frame)
    }
    :load => {
      @stop_loading(frame)
      @is_loading = true
    }
    :show => if @is_loading {
      @show(frame)
      @stop_loading(frame)
    }
    :clear => {
      if not @is_loading { @cursor = none }
      @roll_up_to(0, frame)
    }
    :new_line => @cursor = none
    :speaker(speaker) => (@speaker, @cursor) = (speaker, none)
    :erase(count) => if @cursor is some(place) {
      edit line = @lines[place]
      line.erase(count)
      line.last_frame = frame
      @last_active = frame
    }
    :revisit(from_bottom) => {
      is_there = not @is_loading and from_bottom <= @live_rows()
      @cursor = if is_there { @bottom - from_bottom } else { none }
      @last_active = frame
    }
  }
}

fn Screen.live_rows(self) -> Size { @bottom - max(@top, @live_top) }

pub fn Screen.finish(edit self, last_frame: Size) {
  @stop_loading(last_frame)
  @roll_up_to(0, last_frame)
  @write_gone_lines()
  @transcript.end_paragraph()
}
