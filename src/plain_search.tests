// The plain search, which spells out every way to read every stretch of a text. It's written from
// README.md, and must share no code with the real one or the model.

// Good characters are ASCII, and a damage mark is anything above them.
fn is_mark(code: u8) -> Bool { code > '~' }

fn is_word_character(code: u8) -> Bool { code is 'a'..='z' | 'A'..='Z' | '0'..='9' }

// In a reading, this stands for a letter or digit that a mark supplies.
const supplied: u8 = '*'

fn read_as(code: u8) -> u8 {
  if is_word_character(code) { code.lower_ascii() } else { ' ' }
}

fn longer_readings(reading: [u8], code: u8) -> List<List<u8>> {
  spaced = if reading.ends_with(" ") { copy reading } else { concat([reading, " "]) }
  if is_mark(code) { return [copy reading, spaced, concat([reading, [supplied]])] }
  if is_word_character(code) { [concat([reading, [read_as(code)]])] } else { [spaced] }
}

fn can_go_on(reading: [u8], words: [u8]) -> Bool {
  0 < reading.size <= words.size
    and (every at, code in reading { code == words[at] or (code == supplied and words[at] != ' ') })
    and 4 * reading.count(code => code == supplied) <= words.count(code => code != ' ')
}

pub data Match { start: Int, end: Int, is_exact: Bool }

pub fn matches(phrase: Str, text: [u8]) -> List<Match> {
  words = phrase.bytes.map(read_as).words().list().join(" ")
  var found = List<Match>()
  for start in 0..text.size {
    if is_word_character(text.get(start - 1) else ' ') { continue }
    var readings: List<List<u8>> = [[]]
    for end in start + 1..=min(start + 128, text.size) {
      longer = readings.flat_map(reading => longer_readings(reading, text[end - 1]))
      readings = Set.of(longer.filter(reading => can_go_on(reading, words))).keys()
      if readings.is_empty() { break }
      is_read = readings.any(reading => {
        reading.size == words.size and reading.words().all(word => word.any(is_word_character))
      })

      if is_read and not is_word_character(text.get(end) else ' ') {
        is_exact = not text[max(start - 1, 0)..min(end + 1, text.size)].any(is_mark)
        found.push(Match { start, end, is_exact })
      }
    }
  }

  found
}
