// What a search looks for, and where a text can be read as that.
import ./wire { damage_mark }

pub const max_phrase_size = 64
pub const max_match_size = 128

// Stands for the gap between two words, whatever spaces and punctuation that has.
const gap: u8 = ' '

pub type Phrase {
  codes: [u8; max_phrase_size],  // From `first` on, its words in lower case, with gaps between.
  first: Int where 0 <= it < max_phrase_size,
  max_supplied: u8,  // How many of its letters and digits may be marks.
}

inline fn is_letter_or_digit(code: u8) -> Bool { code.is_letter() | code.is_digit() }

// Returns none if the text is too long, isn't all printable ASCII, or has no words.
pub fn Phrase.parse(text: [u8]) -> Phrase? {
  if text.size > max_phrase_size or text.any(code => code is not ' '..='~') { return none }

  var codes = [gap; max_phrase_size], first = max_phrase_size, letters = 0
  for at, code in reverse text {
    if not is_letter_or_digit(code) { continue }
    first -= if letters == 0 or is_letter_or_digit(text[at + 1]) { 1 } else { 2 }
    codes[first] = code.lower_ascii()
    letters += 1
  }

  if letters == 0 { return none }
  Phrase { codes, first, max_supplied: u8(letters / 4) }
}

// What some matches have between them.
pub data Finding {
  start: Size,     // Where the earliest begins.
  is_exact: Bool,  // One has no mark in it or touching it.
}

fn note_match(edit found: Finding?, start: Size, is_exact: Bool) {
  before = found else Finding { start, is_exact }
  found = Finding { start: min(before.start, start), is_exact: before.is_exact or is_exact }
}

// This is more marks than any phrase allows.
const impossible: u8 = 100

type Costs = [u8; max_phrase_size + 1]

// For each place in a phrase, the fewest letters and digits that marks have to supply for a stretch
// of text to be read as the rest of the phrase. Trying each reading instead would take time that's
// exponential in the number of marks.
type Readings {
  // The word at that place has had a good character before the stretch.
  vouched: Costs = [impossible; max_phrase_size + 1],

  // It has had none, so the stretch has to give it one.
  unvouched: Costs = [impossible; max_phrase_size + 1],
}

// Returns the readings of a stretch that has this code in front.
inline fn Readings.after(self, code: u8, wanted: [u8; max_phrase_size]) -> Readings {
  var longer = Readings {}
  if code == damage_mark {
    for k in 0..max_phrase_size {
      is_gap = wanted[k] == gap
      longer.vouched[k] =
        min(@vouched[k], if is_gap { @unvouched[k + 1] } else { @vouched[k + 1] + 1 })
      longer.unvouched[k] =
        min(@unvouched[k], if is_gap { impossible } else { @unvouched[k + 1] + 1 })
    }

    longer.vouched[max_phrase_size] = @vouched[max_phrase_size]
  } else if is_letter_or_digit(code) {
    letter = code.lower_ascii()
    for k in 0..max_phrase_size {
      cost = if wanted[k] == letter { @vouched[k + 1] } else { impossible }
      (longer.vouched[k], longer.unvouched[k]) = (cost, cost)
    }
  } else {
    for k in 0..max_phrase_size {
      longer.vouched[k] = if wanted[k] == gap {
        min(@vouched[k], @unvouched[k + 1])
      } else {
        impossible
      }
    }
  }

  longer
}

// Notes each match that ends just before `end`, by reading backward from there.
fn Phrase.find_ending_at(self, text: [u8], end: Size, edit found: Finding?) {
  if is_letter_or_digit(text[end]) { return }

  var readings = Readings {}, is_undamaged = text[end] != damage_mark
  readings.vouched[max_phrase_size] = 0
  for start in reverse max(end - max_match_size, 1)..end {
    readings = readings.after(text[start], @codes)
    if readings.vouched.all(cost => cost > @max_supplied) { return }

    is_undamaged = is_undamaged and text[start] != damage_mark
    before = text[start - 1]
    if readings.unvouched[@first] <= @max_supplied and not is_letter_or_digit(before) {
      note_match(edit found, start, is_undamaged and before != damage_mark)
    }
  }
}

// Finds the matches that end in the text's last line, which begins at `from`. The text is
// characters and damage marks, with a space at each end.
pub fn find(phrases: [Phrase], text: [u8], from: Size) -> Finding? {
  var found: Finding? = none
  for phrase in phrases {
    for end in from + 1..text.size { phrase.find_ending_at(text, end, edit found) }
  }

  found
}
