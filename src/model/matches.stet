// What a phrase is, and where a text has a match for one.
import ../wire { damage_mark }

pub spec fn is_word_character(code: u8) -> Bool { code is 'a'..='z' | 'A'..='Z' | '0'..='9' }

pub spec fn in_lower_case(code: u8) -> u8 {
  if code is 'A'..='Z' { code + 32 } else { code }
}

pub spec fn is_phrase(text: [u8]) -> Bool {
  text.size <= 64
    and (every code in text { 0x20 <= code <= 0x7e })
    and any code in text { is_word_character(code) }
}

// The runs of letters and digits, in lower case, with one space between each two.
pub spec fn phrase_words(text: [u8]) -> [u8] {
  claim result.is_empty() == every code in text { not is_word_character(code) }

  code = text.first() else return []
  rest = phrase_words(text[1..])
  if not is_word_character(code) { return rest }
  is_joined = rest.is_empty() or is_word_character(text[1])
  if is_joined { [in_lower_case(code)] + rest } else { [in_lower_case(code), ' '] + rest }
}

pub spec fn letters_in(words: [u8]) -> Int { words.count(code => code != ' ') }

// Whether the stretch can be read as the words, with marks supplying at most `spare` letters and
// digits. Each word has to be vouched for by a good character, and the first may have been already.
pub spec fn can_be_read(stretch: [u8], words: [u8], spare: Int, is_vouched: Bool) -> Bool {
  decreases stretch.size

  wanted = words.first() else return stretch.is_empty() and spare >= 0 and is_vouched
  code = stretch.first() else return false
  (rest, later) = (stretch[1..], words[1..])

  // A mark may be nothing.
  if code == damage_mark and can_be_read(rest, words, spare, is_vouched) { return true }

  // A gap has one or more spaces, punctuation characters or marks.
  if wanted == ' ' {
    return is_vouched
      and not is_word_character(code)
      and (can_be_read(rest, later, spare, false) or can_be_read(rest, words, spare, true))
  }

  if code == damage_mark { return can_be_read(rest, later, spare - 1, is_vouched) }
  is_word_character(code)
    and in_lower_case(code) == wanted
    and can_be_read(rest, later, spare, true)
}

// The text has a space at each end.
pub spec fn is_match(words: [u8], text: [u8], start: Int, end: Int) -> Bool {
  0 < start < end < text.size
    and end - start <= 128
    and not is_word_character(text[start - 1])
    and not is_word_character(text[end])
    and can_be_read(text[start..end], words, letters_in(words) / 4, false)
}

pub spec fn is_exact_match(words: [u8], text: [u8], start: Int, end: Int) -> Bool {
  is_match(words, text, start, end) and every at in start - 1..end + 1 { text[at] != damage_mark }
}

// A match for one of the phrases begins at `start`, and ends in the line that begins at `from`.
pub spec fn begins_match(phrases: [List<u8>], text: [u8], from: Int, start: Int) -> Bool {
  any words in phrases {
    any end in from + 1..text.size { is_match(words, text, start, end) }
  }
}

pub spec fn has_exact_match(phrases: [List<u8>], text: [u8], from: Int) -> Bool {
  any words in phrases {
    any end in from + 1..text.size {
      any start in 0..end { is_exact_match(words, text, start, end) }
    }
  }
}
