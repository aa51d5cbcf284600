part of phrase

// The fewest letters and digits that marks supply when `text[at..end]` is read as `codes[k..]`.
spec fn cost(codes: [u8], k: Int, text: [u8], at: Int, end: Int, is_vouched: Bool) -> Int {
  require 0 <= k <= codes.size, 0 <= at <= end <= text.size
  decreases end - at
  claim 0 <= result <= impossible

  if k == codes.size or at == end {
    return if k == codes.size and at == end and is_vouched { 0 } else { impossible }
  }

  code = text[at]
  if codes[k] == gap {
    if is_word_character(code) or not is_vouched { return impossible }
    return min(
      cost(codes, k, text, at + 1, end, true),
      cost(codes, k + 1, text, at + 1, end, false),
    )
  }

  if code == damage_mark {
    return min(
      cost(codes, k, text, at + 1, end, is_vouched),
      cost(codes, k + 1, text, at + 1, end, is_vouched) + 1,
    )
  }

  is_right = is_word_character(code) and in_lower_case(code) == codes[k]
  if is_right { cost(codes, k + 1, text, at + 1, end, true) } else { impossible }
}

proof fn costs_decide_readings(
  codes: [u8],
  k: Int,
  text: [u8],
  at: Int,
  end: Int,
  is_vouched: Bool,
  spare: Int,
) {
  require 0 <= k <= codes.size, 0 <= at <= end <= text.size, spare < impossible
  decreases end - at
  claim can_be_read(text[at..end], codes[k..], spare, is_vouched)
    == (cost(codes, k, text, at, end, is_vouched) <= spare)

  if k < codes.size and at < end {
    costs_decide_readings(codes, k, text, at + 1, end, is_vouched, spare)
    costs_decide_readings(codes, k + 1, text, at + 1, end, is_vouched, spare - 1)
    costs_decide_readings(codes, k + 1, text, at + 1, end, true, spare)
    costs_decide_readings(codes, k + 1, text, at + 1, end, false, spare)
  }
}

proof fn vouching_costs_no_less(codes: [u8], k: Int, text: [u8], at: Int, end: Int) {
  require 0 <= k <= codes.size, 0 <= at <= end <= text.size
  decreases end - at
  claim cost(codes, k, text, at, end, true) <= cost(codes, k, text, at, end, false)

  if k < codes.size and at < end {
    vouching_costs_no_less(codes, k, text, at + 1, end)
    vouching_costs_no_less(codes, k + 1, text, at + 1, end)
  }
}

// `text[at..end]` can't be read as any end of the phrase.
spec fn Phrase.is_ruled_out(self, text: [u8], at: Int, end: Int) -> Bool {
  0 <= at < end <= text.size
    and every k in @first..max_phrase_size { cost(@codes, k, text, at, end, true) > @max_supplied }
}

proof fn longer_stretches_cost_more(
  phrase: Phrase,
  text: [u8],
  at: Int,
  end: Int,
  start: Int,
  k: Int,
  is_vouched: Bool,
) {
  require phrase.is_ruled_out(text, at, end), 0 <= start <= at, phrase.first <= k <= max_phrase_size
  decreases at - start
  claim cost(phrase.codes, k, text, start, end, is_vouched) > phrase.max_supplied

  if start == at {
    vouching_costs_no_less(phrase.codes, k, text, at, end)
  } else if k < max_phrase_size {
    longer_stretches_cost_more(phrase, text, at, end, start + 1, k, is_vouched)
    longer_stretches_cost_more(phrase, text, at, end, start + 1, k + 1, true)
    longer_stretches_cost_more(phrase, text, at, end, start + 1, k + 1, false)
  }
}

proof fn a_match_costs_little(phrase: Phrase, text: [u8], start: Int, end: Int) {
  require 0 <= start <= end <= text.size
  claim can_be_read(text[start..end], phrase.words(), letters_in(phrase.words()) / 4, false)
    == (cost(phrase.codes, phrase.first, text, start, end, false) <= phrase.max_supplied)

  costs_decide_readings(phrase.codes, phrase.first, text, start, end, false, phrase.max_supplied)
}

proof fn no_match_begins_by(phrase: Phrase, text: [u8], at: Int, end: Int) {
  require phrase.is_ruled_out(text, at, end)
  claim every start in 0..at + 1 { not is_match(phrase.words(), text, start, end) } by {
    longer_stretches_cost_more(phrase, text, at, end, start, phrase.first, false)
    a_match_costs_little(phrase, text, start, end)
  }
}

spec fn Readings.are_of(self, codes: [u8], text: [u8], at: Int, end: Int) -> Bool {
  codes.size == max_phrase_size
    and 0 <= at <= end <= text.size
    and every k in 0..max_phrase_size + 1 {
      @vouched[k] == cost(codes, k, text, at, end, true)
        and @unvouched[k] == cost(codes, k, text, at, end, false)
    }
}

// `text[at..end]` can be read as the phrase from this place on, and from no other.
spec fn Phrase.has_one_reading(self, place: Int, text: [u8], at: Int, end: Int) -> Bool {
  0 <= at <= end <= text.size
    and @first <= place <= max_phrase_size
    and every k in @first..max_phrase_size + 1 {
      cost(@codes, k, text, at, end, true) == (if k == place { 0 } else { impossible })
        and cost(@codes, k, text, at, end, false)
          == if k == place and k < max_phrase_size and @codes[k] != gap { 0 } else { impossible }
    }
}

// A match could end with the code at `at`, going by that code and those on each side of it.
spec fn Phrase.may_end_with(self, text: [u8], at: Int) -> Bool {
  0 < at < text.size - 1
    and (text[at] == damage_mark or (text[at] | lower_case_bit) == @codes[max_phrase_size - 1])
    and (text[at - 1] == damage_mark or read_as(text[at - 1]) == @codes[max_phrase_size - 2])
    and not is_word_character(text[at + 1])
}

// What's true of the last two codes of any stretch that can be read as the rest of a phrase.
proof fn a_reading_ends_as_its_phrase(
  phrase: Phrase,
  k: Int,
  text: [u8],
  at: Int,
  end: Int,
  is_vouched: Bool,
) {
  require phrase.first <= k < max_phrase_size, 0 <= at <= end <= text.size
  require cost(phrase.codes, k, text, at, end, is_vouched) < impossible
  decreases end - at
  claim at < end and (at < end - 1 or k == max_phrase_size - 1)
  claim text[end - 1] == damage_mark or read_as(text[end - 1]) == phrase.codes[max_phrase_size - 1]
  claim at == end - 1
    or text[end - 2] == damage_mark
    or read_as(text[end - 2]) == phrase.codes[max_phrase_size - 2]

  if at < end - 1 {
    if cost(phrase.codes, k, text, at + 1, end, is_vouched) < impossible {
      a_reading_ends_as_its_phrase(phrase, k, text, at + 1, end, is_vouched)
    }

    if k < max_phrase_size - 1 and cost(phrase.codes, k + 1, text, at + 1, end, true) < impossible {
      a_reading_ends_as_its_phrase(phrase, k + 1, text, at + 1, end, true)
    }

    vouching_costs_no_less(phrase.codes, k + 1, text, at + 1, end)
  }
}

proof fn a_match_ends_as_its_phrase(phrase: Phrase, text: [u8], start: Int, end: Int) {
  require is_match(phrase.words(), text, start, end)
  claim phrase.may_end_with(text, end - 1)

  a_match_costs_little(phrase, text, start, end)
  a_reading_ends_as_its_phrase(phrase, phrase.first, text, start, end, false)
  folding_sets_a_bit(text[end - 1])
}

proof fn folding_sets_a_bit(code: u8) {
  claim not is_word_character(code) or in_lower_case(code) == (code | lower_case_bit)
}

// A reading's last word has a good character, so none ends in a line that has no letter or digit.
proof fn a_reading_ends_with_a_word(
  phrase: Phrase,
  k: Int,
  text: [u8],
  at: Int,
  end: Int,
  is_vouched: Bool,
  from: Int,
) {
  require phrase.first <= k <= max_phrase_size, 0 <= at <= end <= text.size, 0 < from < end
  require text[from - 1] == ' ', every place in from..end { not is_word_character(text[place]) }
  require at < from or not is_vouched or phrase.codes.get(k) == gap
  decreases end - at
  claim cost(phrase.codes, k, text, at, end, is_vouched) == impossible

  if k < max_phrase_size and at < end {
    a_reading_ends_with_a_word(phrase, k + 1, text, at + 1, end, false, from)
    a_reading_ends_with_a_word(phrase, k, text, at + 1, end, false, from)
    if at + 1 < from {
      a_reading_ends_with_a_word(phrase, k + 1, text, at + 1, end, true, from)
    }

    if at + 1 < from or phrase.codes[k] == gap {
      a_reading_ends_with_a_word(phrase, k, text, at + 1, end, true, from)
    }
  }
}

proof fn no_match_ends_among_marks(phrase: Phrase, text: [u8], from: Int) {
  require 0 < from < text.size, text[from - 1] == ' '
  require every place in from..text.size { not is_word_character(text[place]) }
  claim covers_all(none, phrase.words(), text, from, text.size)

  prove every end in from + 1..text.size { covers(none, phrase.words(), text, end) } by {
    prove every start in 0..end { not is_match(phrase.words(), text, start, end) } by {
      a_match_costs_little(phrase, text, start, end)
      a_reading_ends_with_a_word(phrase, phrase.first, text, start, end, false, from)
    }
  }
}

proof fn other_ends_have_no_match(
  phrase: Phrase,
  found: Finding?,
  text: [u8],
  from: Int,
  next: Int,
  last: Int,
) {
  require covers_all(found, phrase.words(), text, from, next + 1)
  require every at in next..last { not phrase.may_end_with(text, at) }
  claim covers_all(found, phrase.words(), text, from, last + 1)

  prove every end in next + 1..last + 1 { covers(found, phrase.words(), text, end) } by {
    prove every start in 0..end { not is_match(phrase.words(), text, start, end) } by {
      if is_match(phrase.words(), text, start, end) {
        a_match_ends_as_its_phrase(phrase, text, start, end)
      }
    }
  }
}

proof fn one_more_end_is_covered(
  earlier: Finding?,
  more: Finding?,
  found: Finding?,
  wanted: [List<u8>],
  number: Int,
  text: [u8],
  from: Int,
  end: Int,
) {
  require 0 <= number < wanted.size, from < end, found == combined(earlier, more)
  require is_sound(earlier, wanted, text, from),
    covers_all(earlier, wanted[number], text, from, end)
  require covers(more, wanted[number], text, end)
  require if more is some(f) {
    is_match(wanted[number], text, f.start, end)
      and (not f.is_exact or is_exact_match(wanted[number], text, f.start, end))
  }

  claim is_sound(found, wanted, text, from)
    and covers_all(found, wanted[number], text, from, end + 1)
}

spec fn Readings.follow(self, shorter: Readings, code: u8, wanted: [u8]) -> Bool {
  wanted.size == max_phrase_size
    and @vouched[max_phrase_size] == impossible
    and @unvouched[max_phrase_size] == impossible
    and every k in 0..max_phrase_size {
      if wanted[k] == gap {
        @vouched[k]
            == (if is_word_character(code) {
              impossible
            } else {
              min(shorter.vouched[k], shorter.unvouched[k + 1])
            })
          and @unvouched[k]
            == (if code == damage_mark {
              min(shorter.unvouched[k], impossible)
            } else {
              impossible
            })
      } else if code == damage_mark {
        @vouched[k] == min(Int(shorter.vouched[k]), shorter.vouched[k + 1] + 1)
          and @unvouched[k] == min(Int(shorter.unvouched[k]), shorter.unvouched[k + 1] + 1)
      } else {
        @vouched[k]
            == (if read_as(code) == wanted[k] { shorter.vouched[k + 1] } else { impossible })
          and @unvouched[k] == @vouched[k]
      }
    }
}

proof fn readings_grow_by_a_code(
  shorter: Readings,
  longer: Readings,
  codes: [u8],
  text: [u8],
  at: Int,
  end: Int,
) {
  require at >= 0, shorter.are_of(codes, text, at + 1, end), longer.follow(shorter, text[at], codes)
  claim longer.are_of(codes, text, at, end)
}
