// The plain search, which spells out every way to read every stretch of a text. It's written from
// README.md, and must share no code with the real one or the model.
import ./plain { Row }

// Good characters are ASCII, and a damage mark is anything above them.
fn is_mark(code: u8) -> Bool { code > '~' }

fn is_word_character(code: u8) -> Bool { code is 'a'..='z' | 'A'..='Z' | '0'..='9' }

// In a reading, this stands for a letter or digit that a mark supplies.
const supplied: u8 = '*'

fn read_as(code: u8) -> u8 {
  if is_word_character(code) { code.lower_ascii() } else { ' ' }
}

fn longer_readings(reading: [u8], code: u8) -> List<List<u8>> {
  spaced = if reading.ends_with(" ") { copy reading } else { concat([reading, " "]) }
  if is_mark(code) { return [copy reading, spaced, concat([reading, [supplied]])] }
  if is_word_character(code) { [concat([reading, [read_as(code)]])] } else { [spaced] }
}

fn can_go_on(reading: [u8], words: [u8]) -> Bool {
  0 < reading.size <= words.size
    and (every at, code in reading { code == words[at] or (code == supplied and words[at] != ' ') })
    and 4 * reading.count(code => code == supplied) <= words.count(code => code != ' ')
}

pub data Match { start: Int, end: Int, is_exact: Bool }

pub fn matches(phrase: Str, text: [u8]) -> List<Match> {
  words = phrase.bytes.map(read_as).words().list().join(" ")
  var found = List<Match>()
  for start in 0..text.size {
    if is_word_character(text.get(start - 1) else ' ') { continue }
    var readings: List<List<u8>> = [[]]
    for end in start + 1..=min(start + 128, text.size) {
      longer = readings.flat_map(reading => longer_readings(reading, text[end - 1]))
      readings = Set.of(longer.filter(reading => can_go_on(reading, words))).keys()
      if readings.is_empty() { break }
      is_read = readings.any(reading => {
        reading.size == words.size and reading.words().all(word => word.any(is_word_character))
      })

      if is_read and not is_word_character(text.get(end) else ' ') {
        is_exact = not text[max(start - 1, 0)..min(end + 1, text.size)].any(is_mark)
        found.push(Match { start, end, is_exact })
      }
    }
  }

  found
}

fn result(rows: [Row], is_exact: Bool) -> Text {
  from = rows.map(row => row.from).min() else panic("it has a row")
  to = rows.map(row => row.to).max() else panic("it has a row")
  time = [from / 108_000, from / 1800 % 60, from / 30 % 60].map(n => n.zero_pad(2)).join(":")
  name = if rows[0].speaker == 0 { "-" } else { "S{rows[0].speaker}" }
  text = rows.map(row => row.text.utf8_lossy()).join(" ")
  "{time}\t{from}-{to}\t{name}\t{if is_exact { "exact" } else { "possible" }}\t{text}\n"
}

pub fn results(phrases: [Text], stream: [u8], speech_only: Bool = false) -> Text {
  var printed = "", rows = List<Row>()
  for row in plain.written_rows(stream, speech_only) {
    if not row.stayed or rows.is_empty() or rows.last()?.speaker == row.speaker { rows.push(row) }
  }

  for speech in rows.chunks_by(row => row.speaker) {
    var text = List<u8>(), row_at = List<Int>()
    for number, row in speech {
      text.extend(concat([row.text, " "]))
      row_at.grow_to(text.size, number)
    }

    found = phrases.flat_map(phrase => matches(phrase, text))
    for last in 0..speech.size {
      ending = found.filter(one => row_at[one.end - 1] == last)
      first = ending.map(one => row_at[one.start]).min() else continue
      printed.add(result(speech[first..last + 1], ending.any(one => one.is_exact)))
    }
  }

  printed
}
