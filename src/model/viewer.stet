// What viewers see, after each character and command.
import ../wire { Command, Rows, Voice, damage_mark }
import ./lines { Captions, ModelLine, Wording }
import ./room { fitting, taken }

// Every line so far, in the order that it's written. Those before `top` have left the screen, those
// from there to `bottom` are on it, and the rest are being loaded.
pub spec data Viewer {
  lines: List<ModelLine> = [],
  top: Int = 0,
  bottom: Int = 0,
  is_loading: Bool = false,
  rows: Rows = 4,
  cursor: Int? = none,
  last_active: Int = 0,
  speaker: Voice = 0,
}
  where 0 <= top <= bottom <= lines.size
    and (cursor is none or (cursor is some(at) and 0 <= at < lines.size))

pub spec fn Viewer.end_line(self) -> Viewer { Viewer { ..self, cursor: none } }

// A prepared line lasts until the frame that removes it.
pub spec fn Viewer.roll_up_to(self, rows_left: Int, frame: Int) -> Viewer {
  require rows_left >= 0

  top = max(@top, @bottom - rows_left)
  lines = range_list(0, @lines.size).map(at => {
    is_removed = @top <= at < top and @lines[at].wording.origin is not :live
    if is_removed { ModelLine { ..@lines[at], last_frame: frame } } else { @lines[at] }
  })

  Viewer { ..self, lines, top }
}

pub spec fn Viewer.wordings(self) -> [Wording] { @lines.map(line => line.wording) }

pub spec fn Viewer.room(self) -> [Bool] { @lines.map(line => line.wording.takes_room) }

pub spec fn Viewer.captions(self) -> Captions {
  Captions { before: @wordings()[@top..@bottom], after: @wordings()[@bottom..] }
}

// Matches the caption that's being loaded with the screen.
pub spec fn Viewer.matched(self) -> Captions {
  claim result.before.size == @bottom - @top and result.after.size == @lines.size - @bottom

  @captions().match_rows(@lines.size - @bottom)
}

pub spec fn Viewer.show(self, frame: Int) -> Viewer {
  Captions { before, after, .. } = @matched()
  cleared = @roll_up_to(0, frame).lines
  lines = range_list(0, @lines.size).map(at => {
    if at < @top {
      cleared[at]
    } else if at < @bottom {
      ModelLine { ..cleared[at], wording: before[at - @top] }
    } else {
      ModelLine { ..cleared[at], wording: after[at - @bottom], first_frame: frame }
    }
  })

  Viewer { ..self, lines, top: @bottom, bottom: lines.size, rows: 4, cursor: none }
}

pub spec fn Viewer.is_loading_damage(self) -> Bool {
  any at in @bottom..@lines.size { @lines[at].wording.codes.has(damage_mark) }
}

pub spec fn Viewer.stop_loading(self, frame: Int) -> Viewer {
  viewer = if @is_loading_damage() { @show(frame) } else { self }
  Viewer { ..viewer, lines: viewer.lines[..viewer.bottom], is_loading: false, cursor: none }
}

// A full window rolls, and a full caption is shown at once. Neither holds a ninth row of any kind.
pub spec fn Viewer.make_room(self, takes_room: Bool, frame: Int) -> Viewer {
  claim result.lines.size == @lines.size

  if not @is_loading {
    kept = fitting(@room()[@top..@bottom], @rows - Int(takes_room))
    return @end_line().roll_up_to(min(kept, 7), frame)
  }

  loaded = @room()[@bottom..]
  is_full = loaded.size >= 8 or taken(loaded) + Int(takes_room) > 4
  if is_full { @show(frame) } else { @end_line() }
}

pub spec fn Viewer.insert(self, at: Int, line: ModelLine) -> Viewer {
  require 0 <= at <= @lines.size

  lines = @lines[..at] + [line] + @lines[at..]
  Viewer { ..self, lines, bottom: if @is_loading { @bottom } else { @bottom + 1 }, cursor: at }
}

pub spec fn Viewer.add(self, at: Int, line: ModelLine, frame: Int) -> Viewer {
  require 0 <= at <= @lines.size

  @make_room(line.wording.takes_room, frame).insert(at, line)
}

pub spec fn opened(wording: Wording, frame: Int) -> ModelLine {
  ModelLine { wording, first_frame: frame, last_frame: frame }
}

pub spec fn Viewer.with_codes(self, at: Int, codes: [u8]) -> Viewer {
  require 0 <= at < @lines.size

  line = ModelLine { ..@lines[at], wording: Wording { ..@lines[at].wording, codes } }
  Viewer { ..self, lines: @lines.with_item_at(at, line) }
}

// The index after the last of these codes, or 0 if there's none.
pub spec fn after_last(codes: [u8], code: u8) -> Int {
  claim 0 <= result <= codes.size and (result == 0 or codes[result - 1] == code)
  claim every column in result..codes.size { codes[column] != code }

  last = codes.last() else return 0
  if last == code { codes.size } else { after_last(codes[..codes.size - 1], code) }
}

// How much of a full line stays where it is, when this code doesn't fit.
pub spec fn wrap_column(codes: [u8], code: u8) -> Int {
  claim 0 <= result <= codes.size

  if code == ' ' or after_last(codes, ' ') == 0 { codes.size } else { after_last(codes, ' ') }
}

pub spec fn Viewer.wrap(self, at: Int, code: u8, frame: Int) -> Viewer {
  require 0 <= at < @lines.size

  Wording { codes, speaker, origin, .. } = @lines[at].wording
  column = wrap_column(codes, code)
  takes_room = code != damage_mark or any moved in codes[column..] { moved != damage_mark }
  below = Wording { codes: codes[column..], speaker, origin, takes_room }
  @with_codes(at, codes[..column]).add(at + 1, opened(below, frame), frame)
}

pub spec fn Viewer.open_line(self, code: u8, frame: Int) -> Viewer {
  empty = Wording {
    codes: [],
    speaker: @speaker,
    origin: if @is_loading { :prepared } else { :live },
    takes_room: code != damage_mark,
  }

  @add(@lines.size, opened(empty, frame), frame)
}

pub spec fn Viewer.without(self, at: Int) -> Viewer {
  require 0 <= at < @lines.size

  (top, bottom) = (@top - Int(at < @top), @bottom - Int(at < @bottom))
  Viewer { ..self, lines: @lines[..at] + @lines[at + 1..], top, bottom, cursor: none }
}

// A row that begins to take room has to find it as a new one would.
pub spec fn Viewer.give_room(self, at: Int, frame: Int) -> Viewer {
  require 0 <= at < @lines.size

  line = ModelLine { ..@lines[at], wording: Wording { ..@lines[at].wording, takes_room: true } }
  @without(at).add(at, line, frame)
}

// Puts the cursor on a line that has room for this code.
pub spec fn Viewer.ready_for(self, code: u8, frame: Int) -> Viewer {
  at = @cursor else return @open_line(code, frame)
  if not @is_loading and frame - @last_active > 90 { return @open_line(code, frame) }
  if @lines[at].wording.codes.size >= 32 { return @wrap(at, code, frame) }
  if @lines[at].wording.takes_room or code == damage_mark { self } else { @give_room(at, frame) }
}

// The codes of the line that's being typed in.
pub spec fn Viewer.typed(self) -> [u8] {
  if @cursor is some(at) { @lines[at].wording.codes } else { [] }
}

pub spec fn Viewer.retype(self, codes: [u8], frame: Int) -> Viewer {
  at = @cursor else return self
  line = ModelLine {
    ..@lines[at],
    wording: Wording { ..@lines[at].wording, codes },
    last_frame: frame,
  }

  Viewer { ..self, lines: @lines.with_item_at(at, line), last_active: frame }
}

// Types one character or damage mark.
pub spec fn Viewer.put(self, code: u8, frame: Int) -> Viewer {
  viewer = @ready_for(code, frame)
  viewer.retype(viewer.typed() + [code], frame)
}

pub spec fn Viewer.erase(self, count: Int, frame: Int) -> Viewer {
  require count >= 0

  codes = @typed()
  @retype(codes[..max(codes.size - count, after_last(codes, damage_mark))], frame)
}

// Where the live lines that end at `end` begin, or the top of the screen.
pub spec fn Viewer.live_top(self, end: Int) -> Int {
  require @top <= end <= @lines.size
  decreases end
  claim @top <= result <= end and (result == @top or @lines[result - 1].wording.origin is not :live)
  claim every at in result..end { @lines[at].wording.origin is :live }

  if end == @top or @lines[end - 1].wording.origin is not :live { end } else { @live_top(end - 1) }
}

pub spec fn Viewer.live_rows(self) -> [Bool] { @room()[@live_top(@bottom)..@bottom] }

pub spec fn Viewer.obey(self, command: Command, frame: Int) -> Viewer {
  match command {
    :roll(rows) => {
      viewer = Viewer { ..@stop_loading(frame), rows }
      viewer.roll_up_to(fitting(viewer.live_rows(), rows), frame)
    }
    :load => Viewer { ..@stop_loading(frame), is_loading: true }
    :show => if @is_loading { Viewer { ..@show(frame), is_loading: false } } else { self }
    :clear => (if @is_loading { self } else { @end_line() }).roll_up_to(0, frame)
    :new_line => @end_line()
    :speaker(speaker) => Viewer { ..@end_line(), speaker }
    :erase(count) => @erase(count, frame)
    :revisit(row) => {
      below = fitting(@live_rows(), row - 1)
      is_there = not @is_loading and below < @live_rows().size
      cursor: Int? = if is_there { @bottom - below - 1 } else { none }
      Viewer { ..self, cursor, last_active: frame }
    }
  }
}

// A caption that's still being loaded is shown at the last frame.
pub spec fn Viewer.finish(self, last_frame: Int) -> Viewer {
  @obey(:show, last_frame).obey(:clear, last_frame)
}
