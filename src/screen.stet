// Follows what viewers see. A line goes to the transcript only as it leaves the screen, so it's
// written once, with all of its corrections.
import ./line { Line, Width }
import ./run { Run }
import ./transcript { Transcript, longest_pause }
import ./wire { Command, Rows, Speaker, max_rows }

pub type Screen {
  pub transcript: Transcript,
  visible: List<Line> = [],  // From the top down.
  hidden: List<Line> = [],
  is_loading: Bool = false,  // Text goes to the hidden caption, and the cursor is there.
  rows: Rows = max_rows,
  cursor: Size? = none,   // The row that's being typed in, or none once that line has ended.
  last_active: Size = 0,  // The frame of the latest character, erase or revisit.
  speaker: Speaker? = none,
}

pub fn Screen.new(take transcript: Transcript) -> Screen { Screen { transcript } }

fn Screen.line_at(self, row: Size) -> edit Line {
  if @is_loading { @hidden[row] } else { @visible[row] }
}

// Types as much of the run as fits on one line, and returns how much that was.
pub inline fn Screen.type_in(edit self, run: Run) -> Width {
  row = @row_for(run.codes[0], run.frame_of(0))
  edit line = @line_at(row)
  count = min(line.room(), run.size)
  last_frame = run.frame_of(count - 1)
  line.extend(run.codes[..count])
  line.last_frame = last_frame
  (@cursor, @last_active) = (row, last_frame)
  count
}

// Returns the row that this character goes in, after opening a line for it if it needs one.
fn Screen.row_for(edit self, code: u8, frame: Size) -> Size {
  if not @is_loading and frame - @last_active > longest_pause { @cursor = none }
  row = @cursor else return @open_bottom_line(frame)
  edit line = @line_at(row)
  if line.room() > 0 { return row }

  var below = Line(line.origin, line.speaker, frame)
  if code != ' ' { line.move_last_word(edit below) }
  @insert(row + 1, below, frame)
}

fn Screen.open_bottom_line(edit self, frame: Size) -> Size {
  if @is_loading {
    return @insert(@hidden.size, Line(:prepared, @speaker, frame), frame)
  }

  @insert(@visible.size, Line(:live, @speaker, frame), frame)
}

// Returns the row that the line is in once the others have made way.
fn Screen.insert(edit self, row: Size, line: Line, frame: Size) -> Size {
  if @is_loading {
    if @hidden.size == max_rows { @show(frame) }
    @hidden.push(line)
    return @hidden.size - 1
  }

  @visible.insert(row, line)
  if @visible.size <= @rows { return row }
  @roll_up_to(@rows, frame)
  row - 1
}

fn Screen.roll_up_to(edit self, rows_left: Size, frame: Size) {
  while @visible.size > rows_left {
    var line = @visible.remove(0)
    if line.origin is not :live { line.last_frame = frame }
    @transcript.add(line)
  }
}

// Prepared captions roll by sending their lower lines again, higher up. This finds those lines.
fn mark_stayed_lines(edit before: [Line], edit after: [Line]) {
  claim every row in 0..before.size { before[row].keeps_all_of((old before)[row]) }
  claim every row in 0..after.size { after[row].keeps_all_of((old after)[row]) }

  var unmatched = 0
  for row in 0..after.size {
    edit line = after[row]
    found = match_with_copy(edit line, edit before, max(unmatched, row)) else continue
    line.origin = :stayed
    unmatched = found + 1
  }
}

// Returns the highest row from `top` down that the line repeats exactly, or else that it matches.
// Both copies are left whole: the row to be written, and the line for later copies to match.
fn match_with_copy(edit line: Line, edit rows: [Line], top: Size) -> Size? {
  claim (result is none) == every row in top..rows.size { not (old line).matches((old rows)[row]) }
  claim line.keeps_all_of(old line)
  claim every row in 0..rows.size { rows[row].keeps_all_of((old rows)[row]) }

  // The line's text won't be written, so the row that it matched has to have all of it.
  claim if result is some(row) { top <= row < rows.size and rows[row].codes() == line.codes() }

  for row in top..rows.size {
    if line.repeats(rows[row]) { return row }
  }

  for row in top..rows.size {
    if line.matches(rows[row]) {
      rows[row].mend(line)
      line.mend(rows[row])
      return row
    }
  }

  none
}

fn Screen.show(edit self, frame: Size) {
  mark_stayed_lines(edit @visible, edit @hidden)
  @roll_up_to(0, frame)
  for edit line in @hidden { (line.first_frame, line.last_frame) = (frame, frame) }
  swap(edit @visible, edit @hidden)
  @rows = max_rows
}

// A caption that was never shown is dropped, unless its damage may be a lost command to show it.
fn Screen.stop_loading(edit self, frame: Size) {
  if @hidden.any(line => line.is_damaged()) { @show(frame) }
  @hidden.clear()
  (@is_loading, @cursor) = (false, none)
}

pub inline fn Screen.obey(edit self, command: Command, frame: Size) {
  match command {
    :roll(rows) => {
      @stop_loading(frame)
      @rows = rows
      @roll_up_to(min(Int(rows), @live_rows()), frame)
    }
    :load => {
      @stop_loading(frame)
      @is_loading = true
    }
    :show => if @is_loading {
      @show(frame)
      @stop_loading(frame)
    }
    :clear => {
      if not @is_loading { @cursor = none }
      @roll_up_to(0, frame)
    }
    :new_line => @cursor = none
    :speaker(speaker) => (@speaker, @cursor) = (speaker, none)
    :erase(count) => if @cursor is some(row) {
      edit line = @line_at(row)
      line.erase(count)
      line.last_frame = frame
      @last_active = frame
    }
    :revisit(from_bottom) => {
      is_there = not @is_loading and from_bottom <= @live_rows()
      @cursor = if is_there { @visible.size - from_bottom } else { none }
      @last_active = frame
    }
  }
}

// Live lines are always below any prepared ones.
fn Screen.live_rows(self) -> Size { @visible.count(line => line.origin is :live) }

pub fn Screen.finish(edit self, last_frame: Size) {
  @stop_loading(last_frame)
  @roll_up_to(0, last_frame)
  @transcript.end_paragraph()
}
