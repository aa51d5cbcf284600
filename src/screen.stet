// Follows what viewers see. A line goes to the report only as it leaves the screen, so it's
// written once, with all of its corrections.
part proofs/screen

must only panic explicitly

import ./line { Line, Width, model_lines, room_in, wordings }
import ./model/descriptions { reported }
import ./model/lines { Captions, ModelLine, earlier_copy, room_of }
import ./model/page { Page }
import ./model/room { filling, fitting, taken }
import ./model/viewer { Viewer, wrap_column }
import ./report { Report }
import ./rules { fits_window }
import ./run { Run }
import ./transcript { lines_can_come_in_parts, longest_pause }
import ./wire { Command, Rows, Voice, damage_mark, max_rows, no_speaker }

// The most rows on the screen or in a caption, including those that take no room.
const max_held = 8

// The report takes many lines at a time, so this is far more than two captions need.
const max_lines = 64

type Place = Int where 0 <= it <= max_lines

// Lines are kept in the order that they'll be written, so rolling and showing move no text. Those
// before `top` have left the screen, those from there to `bottom` are on it, and those from there
// to `end` are being loaded.
pub type Screen {
  lines: [Line; max_lines + max_held] = [Line(:live, no_speaker, 0); max_lines + max_held],
  top: Place = 0,
  live_top: Place = 0,  // Live lines are always below any prepared ones, which end here.
  bottom: Place = 0,
  end: Place = 0,
  noise_end: Place = 0,      // Every line from here on takes room, so those needn't be counted.
  is_loading: Bool = false,  // Text goes to the hidden caption, and the cursor is there.
  rows: Rows = max_rows,
  cursor: Place? = none,  // The line that's being typed in, or none once it has ended.
  last_active: Size = 0,  // The frame of the latest character, erase or revisit.
  speaker: Voice = no_speaker,
  pub readonly report: Report,
  pub readonly last_cleared: ProofOnly<Report>,  // The report when it was new, or was last cleared.
  history: ProofOnly<List<ModelLine>> = proof_only([]),  // The model's lines, up to `end`.
}
  // The places are in order, the screen and a caption hold eight rows at most, and the cursor is on
  // the last line that's being loaded, or else on a live one.
  claim @top <= @bottom <= @end <= @history.size and @live_top <= @bottom
  claim @bottom - @top <= max_held and @end - @bottom <= if @is_loading { max_held } else { 0 }
  claim if @cursor is some(place) {
    if @is_loading {
      @bottom <= place and place == @end - 1
    } else {
      max(@top, @live_top) <= place < @bottom
    }
  }
  claim every place in @top..@end {
    (@lines[place].origin is :live) == (@live_top <= place < @bottom)
  }
  claim every place in @noise_end..@end { @lines[place].takes_room }

  // The lines are the model's, except in frames that are yet to be set.
  claim every place in 0..@end {
    agrees(@lines[place], @history[@history.size - @end + place], @top <= place < @bottom)
  }

  // Each earlier line has gone to the report once, in order.
  claim @report.has_had(@history[..@history.size - @end])
  claim @report.has_setup_of(@last_cleared)
    and @report.output.cleared == @last_cleared.output.cleared

spec fn agrees(line: Line, modeled: ModelLine, is_on_screen: Bool) -> Bool {
  line.wording() == modeled.wording
    and line.first_frame == modeled.first_frame
    and ((is_on_screen and line.origin is not :live) or line.last_frame == modeled.last_frame)
}

// The state of the model that this screen stands for.
pub spec fn Screen.viewer(self) -> Viewer {
  written = @history.size - @end
  Viewer {
    lines: @history,
    top: written + @top,
    bottom: written + @bottom,
    is_loading: @is_loading,
    rows: @rows,
    cursor: if @cursor is some(place) { written + place } else { none },
    last_active: @last_active,
    speaker: @speaker,
  }
}

pub fn Screen.new(take report: Report) -> Screen {
  proved require report.has_had([])
  claim result.viewer() == Viewer {}

  Screen { last_cleared: proof_only(report), report }
}

pub fn Screen.clear_output(edit self) {
  @report.clear_output()
  @last_cleared = proof_only(@report)
}

// Types as much of the run as one line can take at once, and returns how much that was.
pub inline fn Screen.type_in(edit self, run: Run) -> Width {
  proved require run.has_no_pause(), fits_window(@viewer())
  claim 1 <= result <= run.size and @viewer() == run.typed_into((old self).viewer(), result)

  (code, frame) = (run.codes[0], run.frame_of(0))
  spec before = @viewer()
  if @cursor is some(place) and (@is_loading or frame - @last_active <= longest_pause) {
    ready = if @lines[place].room() == 0 {
      @wrap(place, code, frame)
    } else if @lines[place].takes_room or code == damage_mark {
      place
    } else {
      @give_room(place, frame)
    }

    count = @type_at(ready, run)
    proof a_run_is_typed_at_once(before, run, count)
    return count
  }

  count = run.size_for(code != damage_mark)
  @type_new_line(run, count)
  proof a_run_is_typed_at_once(before, run, count)
  count
}

inline fn Screen.type_new_line(edit self, run: Run, count: Width) {
  proved require run.has_no_pause(), 1 <= count <= run.size
  claim @viewer() == (old self).viewer()
    .open_line(run.codes[0], run.frame_at(0))
    .retype(run.codes[..count], run.frame_at(count - 1))

  frame = run.frame_of(0)
  @make_room(run.codes[0] != damage_mark, frame)
  place = @end
  last_frame = run.frame_of(count - 1)
  edit line = @lines[place]
  line.begin(if @is_loading { :prepared } else { :live }, @speaker, run.row(), count)
  (line.first_frame, line.last_frame) = (frame, last_frame)
  (@cursor, @last_active, @end) = (place, last_frame, place + 1)
  if not line.takes_room { @noise_end = @end }
  if not @is_loading { @bottom = @end }
  @history = proof_only(@history + [@lines[place].modeled()])
}

inline fn Screen.type_at(edit self, place: Place, run: Run) -> Width {
  proved require run.has_no_pause(), @cursor == place, @lines[place].room() > 0
  proved require @lines[place].takes_room or run.codes[0] == damage_mark
  spec before = (old self).viewer()
  claim (old @lines)[place].takes_room or every k in 0..result { run.codes[k] == damage_mark }
  claim 1 <= result <= run.size and before.typed().size + result <= 32
  claim @viewer() == before.retype(before.typed() + run.codes[..result], run.frame_at(result - 1))

  edit line = @lines[place]
  count = min(line.room(), run.size_for(line.takes_room))
  last_frame = run.frame_of(count - 1)
  line.extend(run.row(), count)
  line.last_frame = last_frame
  @last_active = last_frame
  @history = proof_only(before.retype(before.typed() + run.codes[..count], last_frame).lines)
  count
}

// Returns how many of these lines, from the bottom up, fit in this many rows.
inline fn Screen.rows_that_fit(self, top: Place, bottom: Place, rows: Size) -> Size {
  proved require top <= bottom <= @end
  claim result == fitting(room_in(@lines[top..bottom]), rows)

  if top >= @noise_end { min(bottom - top, rows) } else { count_fitting(@lines[top..bottom], rows) }
}

fn count_fitting(lines: [Line], rows: Size) -> Size {
  claim result == fitting(room_in(lines), rows)

  var left = rows
  for place in reverse 0..lines.size {
    invariant fitting(room_in(lines), rows)
      == lines.size - place + fitting(room_in(lines)[..place], left)

    if not lines[place].takes_room { continue }
    if left == 0 { return lines.size - place - 1 }
    left -= 1
  }

  lines.size
}

// Makes way for one more line at the bottom.
inline fn Screen.make_room(edit self, takes_room: Bool, frame: Size) {
  claim @viewer() == (old self).viewer().make_room(takes_room, frame) and @end < max_lines
  claim if @is_loading { @end - @bottom < max_held } else { @bottom - @top < max_held }

  @cursor = none
  if @end == max_lines { @write_gone_lines() }
  if not @is_loading {
    spec before = (old self).viewer()
    prove room_in(@lines[@top..@bottom]) == before.room()[before.top..before.bottom]
    kept = @rows_that_fit(@top, @bottom, @rows - Int(takes_room))
    @roll_up_to(min(kept, max_held - 1), frame)
  } else {
    prove room_in(@lines[@bottom..@end]) == (old self).viewer().room()[(old self).viewer().bottom..]
    kept = @rows_that_fit(@bottom, @end, max_rows - Int(takes_room))
    if min(kept, max_held - 1) < @end - @bottom { @show(frame) }
  }
}

// Opens a line just below a full one, for a character that didn't fit there.
fn Screen.wrap(edit self, full: Place, code: u8, frame: Size) -> Place {
  proved require @cursor == full, @lines[full].size == 32, fits_window(@viewer())
  claim @cursor == result and @lines[result].room() > 0
  claim @lines[result].takes_room or code == damage_mark
  claim @viewer() == (old self).viewer().wrap(old @history.size - old @end + full, code, frame)

  spec (before, at) = (@viewer(), @history.size - @end + full)
  spec codes = before.lines[at].wording.codes
  var below = Line(@lines[full].origin, @lines[full].speaker, frame)
  if code != ' ' { @lines[full].move_last_word(edit below) }
  below.takes_room = code != damage_mark or below.has_good_character()
  @history = proof_only(before.with_codes(at, codes[..wrap_column(codes, code)]).lines)
  prove @viewer() == before.with_codes(at, codes[..wrap_column(codes, code)])
  proof rules.wrapping_fits(before, at, code, frame)
  @add(full + 1, below, frame)
}

// Takes a line out and adds it again, now that it has a good character and has to find room.
fn Screen.give_room(edit self, place: Place, frame: Size) -> Place {
  proved require @cursor == place, @lines[place].room() > 0, fits_window(@viewer())
  claim @cursor == result and @lines[result].room() > 0 and @lines[result].takes_room
  claim @viewer() == (old self).viewer().give_room(old @history.size - old @end + place, frame)

  proof rules.giving_room_fits(@viewer(), @history.size - @end + place, frame)
  var line = copy @lines[place]
  line.takes_room = true
  @history = proof_only(@viewer().without(@history.size - @end + place).lines)
  @lines.copy_items(place + 1, place, @end - place - 1)
  (@cursor, @end) = (none, @end - 1)
  if not @is_loading { @bottom = @end }
  @add(place, line, frame)
}

// Returns where the line went, since making room can move them all.
inline fn Screen.add(edit self, wanted: Place, line: Line, frame: Size) -> Place {
  proved require if @is_loading {
    wanted == @end and line.origin is not :live
  } else {
    @live_top <= wanted <= @end and line.origin is :live
  }

  spec at = old @history.size - old @end + wanted

  proved require @viewer().add(at, line.modeled(), frame).top <= at
  claim @viewer() == (old self).viewer().add(at, line.modeled(), frame)
  claim @cursor == result and @lines[result].wording() == line.wording()

  lower_lines = @end - wanted
  @make_room(line.takes_room, frame)
  place = @end - lower_lines
  @insert(place, line)
  place
}

inline fn Screen.insert(edit self, place: Place, line: Line) {
  proved require @end < max_lines
  proved require if @is_loading {
    @end - @bottom < max_held and place == @end and line.origin is not :live
  } else {
    @bottom - @top < max_held and max(@top, @live_top) <= place <= @end and line.origin is :live
  }

  spec at = old @history.size - old @end + place
  claim @viewer() == (old self).viewer().insert(at, line.modeled())
  claim @cursor == place and @lines[place].wording() == line.wording()

  for from in reverse place..@end {
    invariant every k in 0..from + 1 { @lines[k] == (old @lines)[k] }
    invariant every k in from + 1..@end + 1 { @lines[k] == (old @lines)[k - 1] }

    @lines[from + 1] = @lines[from]
  }

  @lines[place] = line
  (@cursor, @end) = (place, @end + 1)
  if not line.takes_room or place < @noise_end { @noise_end = @end }
  if not @is_loading { @bottom = @end }
  @history = proof_only(@history[..at] + [line.modeled()] + @history[at..])
}

inline fn Screen.roll_up_to(edit self, rows_left: Size, frame: Size) {
  proved require @cursor is none or @is_loading
  claim @viewer() == (old self).viewer().roll_up_to(rows_left, frame)

  top = max(@top, @bottom - rows_left)
  var place = @top
  while place < @live_top and place < top {
    invariant @top <= place <= max(@top, min(@live_top, top))

    @lines[place].last_frame = frame
    place += 1
  }

  @top = top
  @history = proof_only((old self).viewer().roll_up_to(rows_left, frame).lines)
}

// Passes the lines that have left the screen to the report, and moves the rest to the front.
pub fn Screen.write_gone_lines(edit self) {
  claim @viewer() == (old self).viewer() and @top == 0

  gone = @top
  spec written = @history.size - @end
  prove @history[..written + gone] == @history[..written] + model_lines(@lines[..gone])
  proof reported_lines_come_in_parts(
    @history[..written],
    model_lines(@lines[..gone]),
    @report.is_speech_only,
  )
  @report.add(@lines[..gone])
  @lines.copy_items(gone, 0, @end - gone)
  (@top, @live_top, @bottom, @end) = (0, max(@live_top, gone) - gone, @bottom - gone, @end - gone)
  @noise_end = max(@noise_end, gone) - gone
  if @cursor is some(place) { @cursor = place - gone }
}

spec fn have_same_frames(a: [Line], b: [Line]) -> Bool {
  a.size == b.size and every row in 0..a.size {
    a[row].first_frame == b[row].first_frame and a[row].last_frame == b[row].last_frame
  }
}

// Prepared captions roll by sending their lower lines again, higher up. This finds those lines.
fn mark_stayed_lines(edit before: [Line], edit after: [Line]) {
  spec sent = Captions { before: wordings(old before), after: wordings(old after) }
  claim every row in 0..before.size { before[row].keeps_all_of((old before)[row]) }
  claim every row in 0..after.size { after[row].keeps_all_of((old after)[row]) }

  // Which rows are searched, and which match wins, are just as the model has them.
  claim wordings(before) == sent.match_rows(after.size).before
  claim wordings(after) == sent.match_rows(after.size).after
  claim have_same_frames(before, old before) and have_same_frames(after, old after)
  claim every row in 0..after.size {
    after[row].origin is :stayed or after[row].origin == (old after)[row].origin
  }

  var unmatched = 0, level = 0
  for row in 0..after.size {
    invariant sent.match_rows(row)
      == Captions { before: wordings(before), after: wordings(after), unmatched }
    invariant level == sent.level_with(row)

    proof {
      prove room_in(before) == room_of(sent.before) and room_in(after) == room_of(sent.after)
      prove sent.match_rows(row).level_with(row) == level
      the_next_level(sent, row)
    }

    edit line = after[row]
    top = max(unmatched, level)
    if line.takes_room { level = past_next_row(before, level) }
    found = match_with_copy(edit line, edit before, top) else continue
    line.origin = :stayed
    unmatched = found + 1
  }
}

// Returns the place below the first line from `top` down that takes room, or else below them all.
inline fn past_next_row(lines: [Line], top: Size) -> Size {
  proved require top <= lines.size
  claim top <= result <= lines.size and result == top + filling(room_in(lines)[top..], 1)

  for place in top..lines.size {
    invariant top + filling(room_in(lines)[top..], 1) == place + filling(room_in(lines)[place..], 1)

    if lines[place].takes_room { return place + 1 }
  }

  lines.size
}

// Returns the highest row from `top` down that the line repeats exactly, or else that it matches.
// Both copies are left whole: the row to be written, and the line for later copies to match.
fn match_with_copy(edit line: Line, edit rows: [Line], top: Size) -> Size? {
  claim (result is none)
    == every row in top..rows.size { not (old line).wording().matches((old rows)[row].wording()) }
  claim line.keeps_all_of(old line)
  claim every row in 0..rows.size { rows[row].keeps_all_of((old rows)[row]) }

  // The line's text won't be written, so the row that it matched has to have all of it.
  claim if result is some(row) {
    top <= row < rows.size and rows[row].wording().repeats(line.wording())
  }

  claim result == earlier_copy((old line).wording(), wordings(old rows), top)
  claim if result is some(row) {
    line.wording() == (old line).wording().mended_by((old rows)[row].wording())
      and wordings(rows) == wordings(old rows)
        .with_item_at(row, (old rows)[row].wording().mended_by((old line).wording()))
  } else {
    line.wording() == (old line).wording() and wordings(rows) == wordings(old rows)
  }

  for row in top..rows.size {
    if line.repeats(rows[row]) { return row }
  }

  for row in top..rows.size {
    if line.shift_to(rows[row]) is some(shift) {
      proof rules.mended_copies_are_the_same(rows[row].wording(), line.wording())
      sent = copy line
      line.mend(rows[row], shift)
      rows[row].mend(sent, -shift)
      return row
    }
  }

  none
}

fn Screen.show(edit self, frame: Size) {
  claim @viewer() == (old self).viewer().show(frame)

  (top, bottom, end) = (@top, @bottom, @end)
  spec before = @viewer()
  prove wordings(@lines[top..bottom]) == before.wordings()[before.top..before.bottom]
  prove wordings(@lines[bottom..end]) == before.wordings()[before.bottom..]
  mark_stayed_lines(edit @lines[top..bottom], edit @lines[bottom..end])
  prove wordings(@lines[bottom..end]) == before.matched().after
  prove every place in bottom..end { @lines[place].origin is not :live }
  stamp_change(edit @lines, top, @live_top, bottom, frame)
  (@top, @live_top, @bottom, @rows, @cursor) = (bottom, end, end, max_rows, none)
  @history = proof_only(before.show(frame).lines)
}

// Ends the prepared lines on screen at this frame, and begins those below it.
inline fn stamp_change(
  edit lines: [Line],
  top: Place,
  live_top: Place,
  bottom: Place,
  frame: Size,
) {
  proved require top <= bottom <= top + max_held,
    live_top <= bottom,
    bottom + max_held <= lines.size
  claim every place in 0..lines.size { lines[place].wording() == (old lines)[place].wording() }
  claim every place in 0..bottom + max_held {
    lines[place].first_frame == if place < bottom { (old lines)[place].first_frame } else { frame }
  }

  claim every place in 0..bottom {
    lines[place].last_frame
      == if top <= place < live_top { frame } else { (old lines)[place].last_frame }
  }

  // A branch couldn't predict a caption's size, so these loops go past its end. That only reaches
  // frames that are yet to be set.
  if live_top == bottom {
    for row in 0..max_held { lines[top + row].last_frame = frame }
  } else {
    for place in top..live_top { lines[place].last_frame = frame }
  }

  for row in 0..max_held { lines[bottom + row].first_frame = frame }
}

// A caption that was never shown is dropped, unless its damage may be a lost command to show it.
inline fn Screen.stop_loading(edit self, frame: Size) {
  claim @viewer() == (old self).viewer().stop_loading(frame)

  if @bottom < @end and @lines[@bottom..@end].any(line => line.is_damaged()) { @show(frame) }
  @history = proof_only(@history[..@history.size - @end + @bottom])
  (@end, @is_loading, @cursor) = (@bottom, false, none)
}

pub inline fn Screen.obey(edit self, command: Command, frame: Size) {
  claim @viewer() == (old self).viewer().obey(command, frame)

  match command {
    :roll(rows) => {
      @stop_loading(frame)
      @roll_up_to(@rows_that_fit(@first_live(), @bottom, rows), frame)
      @rows = rows
    }
    :load => {
      @stop_loading(frame)
      @is_loading = true
    }
    :show => if @is_loading {
      @show(frame)
      @is_loading = false
    }
    :clear => {
      if not @is_loading { @cursor = none }
      @roll_up_to(0, frame)
    }
    :new_line => @cursor = none
    :speaker(speaker) => (@speaker, @cursor) = (speaker, none)
    :erase(count) => @erase(count, frame)
    :revisit(from_bottom) => {
      below = @rows_that_fit(@first_live(), @bottom, from_bottom - 1)
      is_there = not @is_loading and below < @bottom - @first_live()
      @cursor = if is_there { @bottom - below - 1 } else { none }
      @last_active = frame
    }
  }
}

inline fn Screen.erase(edit self, count: u8, frame: Size) {
  claim @viewer() == (old self).viewer().erase(count, frame)

  place = @cursor else return
  edit line = @lines[place]
  line.erase(count)
  line.last_frame = frame
  @last_active = frame
  @history = proof_only((old self).viewer().erase(count, frame).lines)
}

fn Screen.first_live(self) -> Place {
  claim @top <= result <= @bottom and room_in(@lines[result..@bottom]) == @viewer().live_rows()

  max(@top, @live_top)
}

pub fn Screen.finish(take self, last_frame: Size) -> Report {
  spec all = old reported(@viewer().finish(last_frame).lines, @report.is_speech_only)
  claim if result.writer is :transcript(transcript) {
    transcript.page() == Page { ended: Page {}.add_all(all).passages() }
  }

  claim if result.writer is :search(search) { search.history == all }
  claim result.has_setup_of(@report) and result.output.cleared == @report.output.cleared

  @obey(:show, last_frame)  // Its show may be in the next file.
  @obey(:clear, last_frame)
  @write_gone_lines()
  var report = take @report
  report.finish()
  report
}
