// What a search looks for, and where a text can be read as that.
import masks
import ./wire { damage_mark }

pub const max_phrase_size = 64
pub const max_match_size = 128

// This many places are tested at once for whether a match could end there.
const block_size = 32

// Stands for the gap between two words, whatever spaces and punctuation that has.
const gap: u8 = ' '

pub type Phrase {
  codes: [u8; max_phrase_size],  // From `first` on, its words in lower case, with gaps between.
  first: Int where 0 <= it < max_phrase_size,
  max_supplied: u8,  // How many of its letters and digits may be marks.
}

// Setting this bit makes a letter lower case, and leaves a digit as it is.
const lower_case_bit: u8 = 0x20

// This and `folded` use no table or branch, so that they work on vectors.
inline fn is_letter_or_digit(code: u8) -> Bool {
  (((code | lower_case_bit) -% 'a') < 26) | ((code -% '0') < 10)
}

// What a good character is read as.
inline fn folded(code: u8) -> u8 {
  if is_letter_or_digit(code) { code | lower_case_bit } else { gap }
}

// Returns none if the text is too long, isn't all printable ASCII, or has no words.
pub fn Phrase.parse(text: [u8]) -> Phrase? {
  if text.size > max_phrase_size or text.any(code => code is not ' '..='~') { return none }

  var codes = [gap; max_phrase_size], first = max_phrase_size, letters = 0
  for at, code in reverse text {
    if not is_letter_or_digit(code) { continue }
    first -= if letters == 0 or is_letter_or_digit(text[at + 1]) { 1 } else { 2 }
    codes[first] = folded(code)
    letters += 1
  }

  if letters == 0 { return none }
  Phrase { codes, first, max_supplied: u8(letters / 4) }
}

// What some matches have between them.
pub data Finding {
  start: Size,     // Where the earliest begins.
  is_exact: Bool,  // One has no mark in it or touching it.
}

fn note_match(edit found: Finding?, start: Size, is_exact: Bool) {
  before = found else Finding { start, is_exact }
  found = Finding { start: min(before.start, start), is_exact: before.is_exact or is_exact }
}

// This is more marks than any phrase allows.
const impossible: u8 = 100

type Costs = [u8; max_phrase_size + 1]

// For each place in a phrase, the fewest letters and digits that marks have to supply for a stretch
// of text to be read as the rest of the phrase. Trying each reading instead would take time that's
// exponential in the number of marks.
type Readings {
  // The word at that place has had a good character before the stretch.
  vouched: Costs = [impossible; max_phrase_size + 1],

  // It has had none, so the stretch has to give it one.
  unvouched: Costs = [impossible; max_phrase_size + 1],
}

// Returns the readings of a stretch that has this code in front.
inline fn Readings.after(self, code: u8, wanted: [u8; max_phrase_size]) -> Readings {
  var longer = Readings {}
  if code == damage_mark {
    for k in 0..max_phrase_size {
      is_gap = wanted[k] == gap
      longer.vouched[k] =
        min(@vouched[k], if is_gap { @unvouched[k + 1] } else { @vouched[k + 1] + 1 })
      longer.unvouched[k] =
        min(@unvouched[k], if is_gap { impossible } else { @unvouched[k + 1] + 1 })
    }
  } else if is_letter_or_digit(code) {
    letter = folded(code)
    for k in 0..max_phrase_size {
      cost = if wanted[k] == letter { @vouched[k + 1] } else { impossible }
      (longer.vouched[k], longer.unvouched[k]) = (cost, cost)
    }
  } else {
    for k in 0..max_phrase_size {
      longer.vouched[k] = if wanted[k] == gap {
        min(@vouched[k], @unvouched[k + 1])
      } else {
        impossible
      }
    }
  }

  longer
}

// Does what `find_ending_at` does, by following all readings at once.
simd fn Phrase.read_through_damage(self, text: [u8], end: Size, edit found: Finding?) {
  var readings = Readings {}, is_undamaged = text[end] != damage_mark
  readings.vouched[max_phrase_size] = 0
  for start in reverse max(end - max_match_size, 1)..end {
    readings = readings.after(text[start], @codes)
    if masks.bitmask_x64(k => readings.vouched[k] <= @max_supplied) == 0 { return }

    is_undamaged = is_undamaged and text[start] != damage_mark
    before = text[start - 1]
    if readings.unvouched[@first] <= @max_supplied and not is_letter_or_digit(before) {
      note_match(edit found, start, is_undamaged and before != damage_mark)
    }
  }
}

// Notes each match that ends just before `end`, where there's no letter or digit. It reads backward
// from there, and until it meets a mark, there's only one reading to follow.
inline fn Phrase.find_ending_at(self, text: [u8], end: Size, edit found: Finding?) {
  var place = max_phrase_size
  for at in reverse max(end - max_match_size - 1, 0)..end {
    if text[at] == damage_mark { return @read_through_damage(text, end, edit found) }
    code = folded(text[at])
    if place == @first {
      if code == gap { note_match(edit found, at + 1, text[end] != damage_mark) }
      return
    }

    if code == @codes[place - 1] {
      place -= 1
    } else if code != gap or @codes.get(place) != gap {
      return
    }
  }
}

// Has a bit for each code of the block that could be the last of a match, going by that code and
// those on each side of it. The block begins at `window[1]`.
inline fn Phrase.possible_ends(self, window: [u8]) -> u32 {
  require window.size == block_size + 2

  (last, previous) = (@codes[max_phrase_size - 1], @codes[max_phrase_size - 2])
  are_marks = masks.bitmask_x32(k => window[k + 1] == damage_mark)
  are_last = masks.bitmask_x32(k => (window[k + 1] | lower_case_bit) == last)
  follow_marks = masks.bitmask_x32(k => window[k] == damage_mark)
  follow_previous = masks.bitmask_x32(k => folded(window[k]) == previous)
  end_words = masks.bitmask_x32(k => folded(window[k + 2]) == gap)
  (are_marks | are_last) & (follow_marks | follow_previous) & end_words
}

// Finds the matches that end in a text's last line, which begins at `from`. The text is the first
// `size` codes, which are characters and damage marks, with a space at each end. A block's worth of
// anything has to follow it.
pub inline fn find(phrases: [Phrase], codes: [u8], from: Size, size: Size) -> Finding? {
  // A long stretch of lost bytes could otherwise be read from each of its marks.
  if not codes[from..size].any(is_letter_or_digit) { return none }

  var found: Finding? = none
  for phrase in phrases {
    for at in from..size - 1 by block_size {
      var lasts = u64(phrase.possible_ends(codes[at - 1..at + block_size + 1]))
      lasts &= (u64(1) << min(size - 1 - at, block_size)) - 1
      while lasts != 0 {
        phrase.find_ending_at(codes[..size], at + masks.first_set_bit(lasts) + 1, edit found)
        lasts = masks.clear_first_set_bit(lasts)
      }
    }
  }

  found
}
