part of rules

// It has only lower-case letters, digits and spaces, and each space has a word after it.
spec fn are_phrase_words(words: [u8]) -> Bool {
  code = words.first() else return true
  are_phrase_words(words[1..])
    and if code == ' ' {
      words.size > 1 and words[1] != ' '
    } else {
      is_word_character(code) and in_lower_case(code) == code
    }
}

proof fn phrase_words_are_well_formed(text: [u8]) {
  decreases text.size
  claim are_phrase_words(phrase_words(text)) and phrase_words(text).first() != ' '

  if text.size > 0 { phrase_words_are_well_formed(text[1..]) }
}

proof fn phrase_words_keep_their_letters(text: [u8]) {
  decreases text.size
  claim good_letters(phrase_words(text)) == good_letters(text)
  claim letters_in(phrase_words(text)) == good_letters(text).size

  if text.size > 0 { phrase_words_keep_their_letters(text[1..]) }
}

proof fn a_reading_keeps_good_letters(stretch: [u8], words: [u8], spare: Int, is_vouched: Bool) {
  require are_phrase_words(words), can_be_read(stretch, words, spare, is_vouched)
  decreases stretch.size

  spec lacking = good_letters(words).size - good_letters(stretch).size
  claim is_left_of(good_letters(stretch), good_letters(words), lacking)
  claim lacking <= spare and lacking <= marks_in(stretch)

  if stretch.size > 0 and words.size > 0 {
    spec (rest, later) = (stretch[1..], words[1..])
    if stretch[0] == damage_mark and can_be_read(rest, words, spare, is_vouched) {
      a_reading_keeps_good_letters(rest, words, spare, is_vouched)
    } else if words[0] == ' ' {
      if can_be_read(rest, later, spare, false) {
        a_reading_keeps_good_letters(rest, later, spare, false)
      } else {
        a_reading_keeps_good_letters(rest, words, spare, true)
      }
    } else if stretch[0] == damage_mark {
      a_reading_keeps_good_letters(rest, later, spare - 1, is_vouched)
    } else {
      a_reading_keeps_good_letters(rest, later, spare, true)
    }
  }
}

// A stretch's words, with a space for any gap that it begins with.
spec fn spaced_words(stretch: [u8]) -> [u8] {
  if stretch.is_empty() or is_word_character(stretch[0]) {
    phrase_words(stretch)
  } else {
    [' '] + phrase_words(stretch)
  }
}

proof fn good_text_has_one_reading(stretch: [u8], words: [u8], spare: Int, is_vouched: Bool) {
  require are_phrase_words(words), spare >= 0, every code in stretch { code != damage_mark }
  require is_vouched or (words.size > 0 and words[0] != ' ')
  decreases stretch.size
  claim can_be_read(stretch, words, spare, is_vouched)
    == (spaced_words(stretch) == words and is_word_character(stretch.last() else 'a'))

  if stretch.size > 0 {
    spec rest = stretch[1..]
    if words.size > 0 {
      good_text_has_one_reading(rest, words, spare, true)
      good_text_has_one_reading(rest, words[1..], spare, words[0] != ' ')
    }
  }
}
