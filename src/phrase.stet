// What a search looks for, and where a text can be read as that.

pub const max_phrase_size = 64

// Stands for the gap between two words, whatever spaces and punctuation that has.
const gap: u8 = ' '

pub type Phrase {
  codes: [u8; max_phrase_size],  // From `first` on, its words in lower case, with gaps between.
  first: Int where 0 <= it < max_phrase_size,
  max_supplied: u8,  // How many of its letters and digits may be marks.
}

inline fn is_letter_or_digit(code: u8) -> Bool { code.is_letter() | code.is_digit() }

// Returns none if the text is too long, isn't all printable ASCII, or has no words.
pub fn Phrase.parse(text: [u8]) -> Phrase? {
  if text.size > max_phrase_size or text.any(code => code is not ' '..='~') { return none }

  var codes = [gap; max_phrase_size], first = max_phrase_size, letters = 0
  for at, code in reverse text {
    if not is_letter_or_digit(code) { continue }
    first -= if letters == 0 or is_letter_or_digit(text[at + 1]) { 1 } else { 2 }
    codes[first] = code.lower_ascii()
    letters += 1
  }

  if letters == 0 { return none }
  Phrase { codes, first, max_supplied: u8(letters / 4) }
}
