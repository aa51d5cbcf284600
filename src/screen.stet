// Follows what viewers see. A line goes to the transcript only as it leaves the screen, so it's
// written once, with all of its corrections.
import ./line { Line }
import ./run { Run }
import ./transcript { Transcript, longest_pause }
import ./wire { Command, Rows, Speaker, max_rows }

pub type Screen {
  pub transcript: Transcript,
  visible: List<Line> = [],  // From the top down.
  rows: Rows = max_rows,
  cursor: Size? = none,   // The row that's being typed in, or none once that line has ended.
  last_active: Size = 0,  // The frame of the latest character, erase or revisit.
  speaker: Speaker? = none,
}

pub fn Screen.new(take transcript: Transcript) -> Screen { Screen { transcript } }

pub fn Screen.type_in(edit self, run: Run) {
  var at = 0
  while at < run.codes.size {
    row = @row_for(run.codes[at], run.frame_of(at))
    edit line = @visible[row]
    end = run.next_pause(at, min(at + line.room(), run.codes.size), longest_pause)
    last_frame = run.frame_of(end - 1)
    line.extend(run.codes[at..end])
    line.last_frame = last_frame
    (@cursor, @last_active, at) = (row, last_frame, end)
  }
}

// Returns the row that this character goes in, after opening a line for it if it needs one.
fn Screen.row_for(edit self, code: u8, frame: Size) -> Size {
  if frame - @last_active > longest_pause { @cursor = none }
  row = @cursor else return @insert(@visible.size, Line(:live, @speaker, frame))
  edit line = @visible[row]
  if line.room() > 0 { return row }

  var below = Line(line.origin, line.speaker, frame)
  if code != ' ' { line.move_last_word(edit below) }
  @insert(row + 1, below)
}

// Returns the row that the line is in once the others have made way.
fn Screen.insert(edit self, row: Size, line: Line) -> Size {
  @visible.insert(row, line)
  if @visible.size <= @rows { return row }
  @roll_up_to(@rows)
  row - 1
}

fn Screen.roll_up_to(edit self, rows_left: Size) {
  while @visible.size > rows_left { @transcript.add(@visible.remove(0)) }
}

pub fn Screen.obey(edit self, command: Command, frame: Size) {
  match command {
    :roll(rows) => {
      (@rows, @cursor) = (rows, none)
      @roll_up_to(rows)
    }
    :load | :show => {}
    :clear => {
      @cursor = none
      @roll_up_to(0)
    }
    :new_line => @cursor = none
    :speaker(speaker) => (@speaker, @cursor) = (speaker, none)
    :erase(count) => if @cursor is some(row) {
      edit line = @visible[row]
      line.erase(count)
      line.last_frame = frame
      @last_active = frame
    }
    :revisit(from_bottom) => (@cursor, @last_active) = (Size.of(@visible.size - from_bottom), frame)
  }
}

pub fn Screen.finish(edit self) {
  @roll_up_to(0)
  @transcript.end_paragraph()
}
