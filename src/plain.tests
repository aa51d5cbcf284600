// The plain decoder, which takes one byte at a time and keeps everything until the end. It's
// written from FORMAT.md and README.md, and must share no code with the real one.

pub data Row {
  text: List<u8>,
  speaker: Int,
  from: Int,
  to: Int,
  is_live: Bool,
  takes_room: Bool = false,
  stayed: Bool = false,
  marks: List<u8> = [],  // Those that matching took out of the text.
}

data Viewer {
  screen: List<Row> = [],
  prepared: List<Row> = [],
  gone: List<Row> = [],
  is_loading: Bool = false,
  window: Int = 4,
  cursor: Int? = none,
  speaker: Int = 0,
  last_active: Int = 0,
  now: Int = 0,
}

const mark: u8 = 0xff

fn is_good(byte: u8) -> Bool { byte.count_ones() % 2 == 1 }

// The largest argument of each operation.
const largest_argument: [u8] = [0, 4, 1, 1, 1, 1, 31, 31, 4, 0, 0, 0, 0, 0, 0, 0]

fn is_whole_command(stream: [u8], frame: Int) -> Bool {
  some([a, b]) = stream.slice(2 * frame, 2 * frame + 2) else return false
  is_good(a) and is_good(b) and a % 128 < 32 and 1 <= b % 128 <= largest_argument[a % 16]
}

// Whether `other` is a whole command, and `frame` is what's left of its other copy.
fn is_copy_of(stream: [u8], frame: Int, other: Int) -> Bool {
  if not is_whole_command(stream, other) { return false }
  wanted = [Int(stream[2 * other] % 128) + 16 * (frame - other), Int(stream[2 * other + 1] % 128)]
  survivors = [0, 1].filter(half => is_good(stream[2 * frame + half]))
  0 <= wanted[0] < 32
    and not survivors.is_empty()
    and survivors.all(half => Int(stream[2 * frame + half] % 128) == wanted[half])
}

fn Viewer.remove_top(edit self) {
  var row = @screen.remove(0)
  if not row.is_live { row.to = @now }
  @gone.push(row)
}

fn counted(rows: [Row]) -> Int { rows.count(row => row.takes_room) }

fn are_alike(a: [u8], b: [u8]) -> Bool {
  if a.size != b.size { return false }
  for column in 0..a.size {
    good = [a[column], b[column]].filter(character => character != mark)
    if good.is_empty() or good.first() != good.last() { return false }
  }

  4 * (a + b).count(character => character == mark) <= a.size
}

fn is_same_line(a: Row, b: Row) -> Bool {
  a.speaker == b.speaker and (are_alike(a.text, b.text) or are_alike(a.text.trim(), b.text.trim()))
}

// A mark's code is above every character's.
fn merged(a: [u8], b: [u8]) -> List<u8> {
  List.filled_by(a.size, column => min(a[column], b[column]))
}

fn Row.make_whole(edit self, other: [u8]) {
  @marks += @text.filter(character => character == mark)
  @text = if are_alike(@text, other) {
    merged(@text, other)
  } else {
    before = @text[..@text.size - @text.trim_start().size]
    inside = merged(@text.trim(), other.trim())
    concat([before, inside, @text[before.size + inside.size..]])
  }
}

fn Viewer.show(edit self) {
  var rows = @prepared.take(), last_match = -1
  for index in 0..rows.size {
    number = counted(rows[..index])
    edit row = rows[index]
    row.from = @now
    matches = List
      .filled_by(@screen.size, at => at)
      .filter(at => counted(@screen[..at]) >= number and at > last_match)
      .filter(at => is_same_line(row, @screen[at]))
    exact = matches.filter(at => not (row.text + @screen[at].text).has(mark))
    last_match = (exact + matches).first() else continue
    old_text = copy @screen[last_match].text
    @screen[last_match].make_whole(row.text)
    row.make_whole(old_text)
    row.stayed = true
  }

  while not @screen.is_empty() { @remove_top() }
  (@screen, @window) = (rows, 4)
}

fn Viewer.put(edit self, character: u8) {
  if not @is_loading and @now - @last_active > 90 { @cursor = none }
  @last_active = @now

  edit rows = if @is_loading { @prepared } else { @screen }
  fresh = Row { text: [], speaker: @speaker, from: @now, to: @now, is_live: not @is_loading }
  var at = @cursor else rows.size
  if at == rows.size { rows.push(fresh) }
  if rows[at].text.size == 32 {
    space = if character == ' ' { 31 } else { rows[at].text.find_last(' ') else 31 }
    text = rows[at].text.split_off(space + 1)
    rows.insert(at + 1, Row { ..fresh, text, speaker: rows[at].speaker })
    at += 1
  }

  rows[at].text.push(character)
  rows[at].to = @now
  if rows[at].text.any(typed => typed != mark) { rows[at].takes_room = true }
  while counted(@screen) > @window or @screen.size > 8 {
    @remove_top()
    at -= 1
  }

  if counted(@prepared) == 5 or @prepared.size == 9 {
    extra = @prepared.split_off(at)
    @show()
    (@prepared, at) = (extra, 0)
  }

  @cursor = at
}

fn Viewer.erase_one(edit self) {
  at = @cursor else return
  edit row = if @is_loading { @prepared[at] } else { @screen[at] }
  if row.text.last() != mark { row.text.pop() }
  row.to = @now
  @last_active = @now
}

fn Viewer.abandon(edit self) {
  if @prepared.any(row => row.text.has(mark)) { @show() }
  (@prepared, @cursor) = ([], none)
}

fn Viewer.obey(edit self, operation: u8, argument: Int) {
  match operation {
    1 => {
      @abandon()
      (@is_loading, @window) = (false, argument)
      while counted(@screen) > argument or @screen.any(row => not row.is_live) { @remove_top() }
    }
    2 => {
      @abandon()
      @is_loading = true
    }
    3 => if @is_loading {
      @show()
      (@is_loading, @cursor) = (false, none)
    }
    4 => {
      while not @screen.is_empty() { @remove_top() }
      if not @is_loading { @cursor = none }
    }
    5 => @cursor = none
    6 => (@speaker, @cursor) = (argument, none)
    7 => for _ in 0..argument { @erase_one() }
    else => {
      live = List
        .filled_by(@screen.size, at => at)
        .filter(at => @screen[at].is_live and @screen[at].takes_room)
      @cursor = if @is_loading { none } else { live.get(live.size - argument) }
      @last_active = @now
    }
  }
}

fn watch(stream: [u8]) -> List<Row> {
  var viewer = Viewer {}
  for frame in 0..stream.size / 2 {
    viewer.now = frame
    pair = stream[2 * frame..2 * frame + 2]
    if is_copy_of(stream, frame, frame - 1) { continue }
    if is_whole_command(stream, frame) {
      viewer.obey(pair[0] % 16, pair[1] % 128)
    } else if not is_copy_of(stream, frame, frame + 1) {
      for byte in pair {
        is_character = is_good(byte) and 0x20 <= byte % 128 <= 0x7e
        if byte != 0x80 {
          viewer.put(if is_character { byte % 128 } else { mark })
        }
      }
    }
  }

  if viewer.is_loading { viewer.show() }
  while not viewer.screen.is_empty() { viewer.remove_top() }
  viewer.gone
}

// Reads from the left, and leaves a space for each description, or else its runs of marks.
fn without_descriptions(text: [u8]) -> List<u8> {
  (before, some(rest)) = text.cut('[') else return text
  (description, some(after)) = rest.cut(']') else return text
  if description.cut(mark).1 is some(later) and later.has('[') {
    return concat([before, "[", without_descriptions(rest)])
  }

  runs = description.split_where(character => character != mark).filter(run => not run.is_empty())
  concat([before, " ", runs.flat_map(run => concat([run, " "])), without_descriptions(after)])
}

fn rows_of(stream: [u8], speech_only: Bool) -> List<Row> {
  rows = watch(stream + List.filled(stream.size % 2, u8(0)))
  if speech_only {
    rows.map(row => Row { ..row, text: without_descriptions(row.text) })
  } else {
    rows
  }
}

fn continues(paragraph: Row, row: Row) -> Bool {
  ends_sentence = [".", "?", "!"].any(stop => paragraph.text.trim().ends_with(stop))
  row.speaker == paragraph.speaker
    and row.from <= paragraph.to + 90
    and row.from < paragraph.from + if ends_sentence { 900 } else { 1800 }
}

// A first copy's marks follow its text, and a later copy's are a line of their own.
fn with_marks(row: Row) -> Row {
  if row.marks.is_empty() { return row }
  Row {
    ..row,
    text: if row.stayed { row.marks } else { concat([row.text, " ", row.marks]) },
    stayed: false,
  }
}

fn paragraphs_of(rows: [Row]) -> List<Row> {
  var paragraphs = List<Row>()
  for row in rows.map(with_marks).filter(row => row.text.any(character => character != ' ')) {
    if edit paragraphs.last() is some(open) and (row.stayed or continues(open, row)) {
      if not row.stayed { open.text = concat([open.text, " ", row.text]) }
      if row.speaker == open.speaker {
        (open.from, open.to) = (min(open.from, row.from), max(open.to, row.to))
      }
    } else {
      paragraphs.push(row)
    }
  }

  paragraphs
}

// The rows that add something to the transcript, each with just what it adds. For one that stayed,
// that's its marks.
pub fn written_rows(stream: [u8], speech_only: Bool) -> List<Row> {
  rows_of(stream, speech_only)
    .filter(row => not row.stayed or not row.marks.is_empty())
    .map(row => Row { ..row, text: with_marks(row).text.words().list().join(" ") })
    .filter(row => not row.text.is_empty())
}

pub fn decode(stream: [u8], speech_only: Bool = false) -> Text {
  var transcript = "", previous_speaker = 0
  for paragraph in paragraphs_of(rows_of(stream, speech_only)) {
    Row { text, speaker, from, to, .. } = paragraph
    time = [from / 108_000, from / 1800 % 60, from / 30 % 60].map(n => n.zero_pad(2)).join(":")
    arrows = if speaker == previous_speaker { "" } else { ">> " }
    name = if speaker == 0 { "-" } else { "{arrows}S{speaker}" }
    state = if text.has(mark) { "damaged" } else { "ok" }
    words = text.utf8_lossy().words().list().join(" ")
    transcript.add("{time}\t{from}-{to}\t{name}\t{state}\t{words}\n")
    previous_speaker = speaker
  }

  transcript
}
