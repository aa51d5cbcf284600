// What a match can be, and what can't hide one. `Decoder.finish` has the claim that a search prints
// all of the model's results, and no others.
part of rules

spec fn good_letters(text: [u8]) -> [u8] {
  code = text.first() else return []
  if is_word_character(code) {
    [in_lower_case(code)] + good_letters(text[1..])
  } else {
    good_letters(text[1..])
  }
}

// Leaving out this many of the whole's codes gives the rest.
spec fn is_left_of(rest: [u8], whole: [u8], left_out: Int) -> Bool {
  decreases whole.size

  code = whole.first() else return rest.is_empty() and left_out == 0
  (rest.first() == code and is_left_of(rest[1..], whole[1..], left_out))
    or is_left_of(rest, whole[1..], left_out - 1)
}

// Rule 9. A match's good letters and digits are all the phrase's, in order. It lacks at most a
// quarter of those, and has a mark for each that it lacks.
pub proof fn no_match_contradicts_a_good_character(phrase: [u8], text: [u8], start: Int, end: Int) {
  require is_match(phrase_words(phrase), text, start, end)

  spec found = good_letters(text[start..end])
  spec wanted = good_letters(phrase)
  spec lacking = wanted.size - found.size
  claim is_left_of(found, wanted, lacking)
  claim 4 * lacking <= wanted.size and lacking <= marks_in(text[start..end])

  phrase_words_are_well_formed(phrase)
  phrase_words_keep_their_letters(phrase)
  a_reading_keeps_good_letters(
    text[start..end],
    phrase_words(phrase),
    letters_in(phrase_words(phrase)) / 4,
    false,
  )
}

// Rule 9. A match is exact just when it's whole words, with no mark in or beside them,
// that differ from the phrase only in case, spaces and punctuation.
pub proof fn exact_means_undamaged(phrase: [u8], text: [u8], start: Int, end: Int) {
  require 0 < start < end < text.size, not phrase_words(phrase).is_empty()
  claim is_exact_match(phrase_words(phrase), text, start, end)
    == (phrase_words(text[start..end]) == phrase_words(phrase)
      and end - start <= 128
      and is_word_character(text[start])
      and is_word_character(text[end - 1])
      and not is_word_character(text[start - 1])
      and not is_word_character(text[end])
      and every at in start - 1..end + 1 { text[at] != damage_mark })

  phrase_words_are_well_formed(phrase)
  if every at in start - 1..end + 1 { text[at] != damage_mark } {
    good_text_has_one_reading(
      text[start..end],
      phrase_words(phrase),
      letters_in(phrase_words(phrase)) / 4,
      false,
    )
  }
}

// Rule 10. While one speaker has the floor, a later copy of another's line changes no result,
// whatever its damage, and whatever comes after it.
pub proof fn another_speakers_copy_hides_nothing(
  phrases: [List<u8>],
  before: [ModelLine],
  stayed: ModelLine,
  after: [ModelLine],
  label: Text?,
) {
  require stayed.wording.origin is :stayed
  require latest_speech(before).last() is some(last)
    and last.wording.speaker != stayed.wording.speaker
  decreases after.size
  claim latest_speech(before + [stayed] + after) == latest_speech(before + after)
  claim results_for(phrases, before + [stayed] + after, label)
    == results_for(phrases, before + after, label)

  if after.size > 0 {
    another_speakers_copy_hides_nothing(phrases, before, stayed, after[..after.size - 1], label)
  }
}
