// What a search looks for, and where a text can be read as that.
part proofs/phrase

import masks
import ./model/matches {
  begins_match, can_be_read, has_exact_match, in_lower_case, is_exact_match, is_match, is_phrase,
  is_word_character, letters_in, phrase_words,
}
import ./wire { damage_mark }

pub const max_phrase_size = 64
pub const max_match_size = 128

// This many places are tested at once for whether a match could end there.
const block_size = 32

// Stands for the gap between two words, whatever spaces and punctuation that has.
const gap: u8 = ' '

pub type Phrase {
  codes: [u8; max_phrase_size],  // From `first` on, its words in lower case, with gaps between.
  first: Int where 0 <= it < max_phrase_size,
  max_supplied: u8,  // How many of its letters and digits may be marks.
}
  claim @max_supplied == letters_in(@codes[@first..]) / 4 and @max_supplied <= 16
  claim has_single_gaps(@codes, @first) and @codes[@first] != gap

// The codes before `first` are gaps, and a letter or a digit follows each of the other gaps.
spec fn has_single_gaps(codes: [u8], first: Int) -> Bool {
  every k in 0..codes.size {
    if k < first {
      codes[k] == gap
    } else {
      codes[k] != gap or (k + 1 < codes.size and codes[k + 1] != gap)
    }
  }
}

pub spec fn Phrase.words(self) -> [u8] { @codes[@first..] }

pub spec fn words_of_phrases(phrases: [Phrase]) -> [List<u8>] {
  phrases.map(phrase => phrase.words())
}

spec fn read_as(code: u8) -> u8 {
  if is_word_character(code) { in_lower_case(code) } else { gap }
}

// Setting this bit makes a letter lower case, and leaves a digit as it is.
const lower_case_bit: u8 = 0x20

// This and `folded` use no table or branch, so that they work on vectors.
inline fn is_letter_or_digit(code: u8) -> Bool {
  claim result == is_word_character(code)

  (((code | lower_case_bit) -% 'a') < 26) | ((code -% '0') < 10)
}

// What a good character is read as.
inline fn folded(code: u8) -> u8 {
  claim result == read_as(code) and (result == gap) == not is_word_character(code)

  if is_letter_or_digit(code) { code | lower_case_bit } else { gap }
}

// Returns none if the text is too long, isn't all printable ASCII, or has no words.
pub fn Phrase.parse(text: [u8]) -> Phrase? {
  claim (result is not none) == is_phrase(text)
  claim if result is some(phrase) { phrase.words() == phrase_words(text) }

  if text.size > max_phrase_size or text.any(code => code is not ' '..='~') { return none }

  var codes = [gap; max_phrase_size], first = max_phrase_size, letters = 0
  for at, code in reverse text {
    invariant 0 <= first <= max_phrase_size and codes[first..] == phrase_words(text[at..])
    invariant letters == letters_in(codes[first..]) and letters <= text.size - at
    invariant has_single_gaps(codes, first) and (letters == 0) == (first == max_phrase_size)
    invariant first == max_phrase_size or codes[first] != gap

    if not is_letter_or_digit(code) { continue }
    first -= if letters == 0 or is_letter_or_digit(text[at + 1]) { 1 } else { 2 }
    codes[first] = folded(code)
    letters += 1
  }

  if letters == 0 { return none }
  Phrase { codes, first, max_supplied: u8(letters / 4) }
}

// What some matches have between them.
pub data Finding {
  start: Size,     // Where the earliest begins.
  is_exact: Bool,  // One has no mark in it or touching it.
}

spec fn includes(whole: Finding?, some_of: Finding?) -> Bool {
  less = some_of else return true
  whole is some(more) and more.start <= less.start and (more.is_exact or not less.is_exact)
}

// The finding takes in every match with this end.
pub spec fn covers(found: Finding?, words: [u8], text: [u8], end: Int) -> Bool {
  every start in 0..end {
    (not is_match(words, text, start, end) or (found is some(f) and f.start <= start))
      and (not is_exact_match(words, text, start, end) or (found is some(f) and f.is_exact))
  }
}

pub spec fn covers_all(found: Finding?, words: [u8], text: [u8], from: Int, to: Int) -> Bool {
  every end in from + 1..to { covers(found, words, text, end) }
}

// There are such matches as the finding says.
pub spec fn is_sound(found: Finding?, wanted: [List<u8>], text: [u8], from: Int) -> Bool {
  f = found else return true
  begins_match(wanted, text, from, f.start)
    and (not f.is_exact or has_exact_match(wanted, text, from))
}

inline fn combined(a: Finding?, b: Finding?) -> Finding? {
  claim includes(result, a) and includes(result, b)

  first = a else return b
  second = b else return a
  Finding { start: min(first.start, second.start), is_exact: first.is_exact or second.is_exact }
}

// This is more marks than any phrase allows.
const impossible: u8 = 100

type Costs = [u8; max_phrase_size + 1]

// For each place in a phrase, the fewest letters and digits that marks have to supply for a stretch
// of text to be read as the rest of the phrase. Trying each reading instead would take time that's
// exponential in the number of marks.
type Readings {
  // The word at that place has had a good character before the stretch.
  vouched: Costs = [impossible; max_phrase_size + 1],

  // It has had none, so the stretch has to give it one.
  unvouched: Costs = [impossible; max_phrase_size + 1],
}

// Returns the readings of a stretch that has this code in front.
inline fn Readings.after(self, code: u8, wanted: [u8; max_phrase_size]) -> Readings {
  claim result.follow(self, code, wanted)

  var longer = Readings {}
  if code == damage_mark {
    for k in 0..max_phrase_size {
      is_gap = wanted[k] == gap
      longer.vouched[k] =
        min(@vouched[k], if is_gap { @unvouched[k + 1] } else { @vouched[k + 1] + 1 })
      longer.unvouched[k] =
        min(@unvouched[k], if is_gap { impossible } else { @unvouched[k + 1] + 1 })
    }
  } else if is_letter_or_digit(code) {
    letter = folded(code)
    for k in 0..max_phrase_size {
      least = if wanted[k] == letter { @vouched[k + 1] } else { impossible }
      (longer.vouched[k], longer.unvouched[k]) = (least, least)
    }
  } else {
    for k in 0..max_phrase_size {
      longer.vouched[k] = if wanted[k] == gap {
        min(@vouched[k], @unvouched[k + 1])
      } else {
        impossible
      }
    }
  }

  longer
}

// Returns where the earliest match with this end begins, by following all readings at once.
simd fn Phrase.read_through_damage(self, text: [u8], end: Size) -> Size? {
  proved require 0 < end < text.size, not is_word_character(text[end])
  claim if result is some(start) { is_match(@words(), text, start, end) }
  claim every start in 0..(result else end) { not is_match(@words(), text, start, end) }

  var readings = Readings {}, earliest: Size? = none
  readings.vouched[max_phrase_size] = 0
  for start in reverse max(end - max_match_size, 1)..end {
    // These are the costs of the stretch that has been read so far.
    invariant readings.are_of(@codes, text, start, end)

    spec shorter = readings
    readings = readings.after(text[start], @codes)
    proof readings_grow_by_a_code(shorter, readings, @codes, text, start, end)
    if masks.bitmask_x64(k => readings.vouched[k] <= @max_supplied) == 0 {
      prove every k in 0..max_phrase_size { readings.vouched[k] > @max_supplied }
      proof no_match_begins_by(self, text, start, end)
      break
    }

    proof a_match_costs_little(self, text, start, end)
    if readings.unvouched[@first] <= @max_supplied and not is_letter_or_digit(text[start - 1]) {
      earliest = start
    }
  }

  earliest
}

// Finds the matches that end just before `end`. It reads backward from there, and until it meets a
// mark, there's only one reading to follow.
inline fn Phrase.find_ending_at(self, text: [u8], end: Size) -> Finding? {
  proved require 0 < end < text.size, not is_word_character(text[end])
  claim covers(result, @words(), text, end)
  claim if result is some(found) {
    is_match(@words(), text, found.start, end)
      and (not found.is_exact or is_exact_match(@words(), text, found.start, end))
  }

  var place = max_phrase_size
  for at in reverse max(end - max_match_size - 1, 0)..end {
    invariant @has_one_reading(place, text, at, end)
    invariant every start in at + 1..end { not is_match(@words(), text, start, end) }

    if text[at] == damage_mark {
      return Finding { start: try @read_through_damage(text, end), is_exact: false }
    }

    proof {
      a_match_costs_little(self, text, at + 1, end)
      if @is_ruled_out(text, at, end) { no_match_begins_by(self, text, at, end) }
    }

    code = folded(text[at])
    if place == @first {
      if code != gap { return none }
      return Finding { start: at + 1, is_exact: text[end] != damage_mark }
    }

    if code == @codes[place - 1] {
      place -= 1
    } else if code != gap or @codes.get(place) != gap {
      return none
    }
  }

  none
}

// Has a bit for each code in the block from `at` that could be the last of a match, going by that
// code and those on each side of it.
inline fn Phrase.possible_ends(self, codes: [u8], at: Size, size: Size) -> u64 {
  proved require 0 < at < size - 1, size <= codes.size
  claim every k in 0..64 {
    has_bit(result, k) == (k < block_size and @may_end_with(codes[..size], at + k))
  }

  window = codes[at - 1..at + block_size + 1]
  (last, previous) = (@codes[max_phrase_size - 1], @codes[max_phrase_size - 2])
  are_marks = masks.bitmask_x32(k => window[k + 1] == damage_mark)
  are_last = masks.bitmask_x32(k => (window[k + 1] | lower_case_bit) == last)
  follow_marks = masks.bitmask_x32(k => window[k] == damage_mark)
  follow_previous = masks.bitmask_x32(k => folded(window[k]) == previous)
  end_words = masks.bitmask_x32(k => folded(window[k + 2]) == gap)
  are_in_text = (u64(1) << min(size - 1 - at, block_size)) - 1
  u64((are_marks | are_last) & (follow_marks | follow_previous) & end_words) & are_in_text
}

// Finds the matches that end in a text's last line, which begins at `from`. The text is the first
// `size` codes, which are characters and damage marks, with a space at each end. A block's worth of
// anything has to follow it.
pub inline fn find(phrases: [Phrase], codes: [u8], from: Size, size: Size) -> Finding? {
  proved require 0 < from < size <= codes.size, codes[from - 1] == ' '
  spec text = codes[..size]
  spec wanted = words_of_phrases(phrases)
  claim is_sound(result, wanted, text, from)
  claim every words in wanted { covers_all(result, words, text, from, size) }

  // A long stretch of lost bytes could otherwise be read from each of its marks.
  if not codes[from..size].any(is_letter_or_digit) {
    prove every number in 0..phrases.size {
      covers_all(none, wanted[number], text, from, size)
    } by {
      no_match_ends_among_marks(phrases[number], text, from)
    }

    return none
  }

  var found: Finding? = none
  for number, phrase in phrases {
    // It has found nothing but matches, and all those of the earlier phrases.
    invariant is_sound(found, wanted, text, from)
    invariant every done in 0..number { covers_all(found, wanted[done], text, from, size) }

    spec before = found
    var at = from
    while at < size - 1 {
      invariant at >= from and is_sound(found, wanted, text, from) and includes(found, before)
      invariant covers_all(found, phrase.words(), text, from, at + 1)

      var lasts = phrase.possible_ends(codes, at, size)
      spec var next = 0
      while lasts != 0 {
        invariant 0 <= next <= block_size
          and is_sound(found, wanted, text, from)
          and includes(found, before)
        invariant covers_all(found, phrase.words(), text, from, at + next + 1)
        invariant every k in 0..64 {
          has_bit(lasts, k) == (next <= k < block_size and phrase.may_end_with(text, at + k))
        }

        decreases block_size - next

        last = at + masks.first_set_bit(lasts)
        proof other_ends_have_no_match(phrase, found, text, from, at + next, last)
        spec earlier = found
        more = phrase.find_ending_at(codes[..size], last + 1)
        found = combined(found, more)
        proof one_more_end_is_covered(earlier, more, found, wanted, number, text, from, last + 1)
        lasts = masks.clear_first_set_bit(lasts)
        spec next = last + 1 - at
      }

      at += block_size
    }
  }

  found
}
