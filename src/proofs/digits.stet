part of digits

proof fn halves_divide_at_once(high: Int, low: Int) {
  require 0 <= high < 10_000, 0 <= low < 10_000
  claim ((u64(high + (low << 32)) * 10_486) >> 20) & 0x7f_0000_007f
    == high / 100 + ((low / 100) << 32)

  prove (high * 10_486) >> 20 == high / 100 and (low * 10_486) >> 20 == low / 100
}

spec fn in_quarters(a: Int, b: Int, c: Int, d: Int) -> Int { a + (b << 16) + (c << 32) + (d << 48) }

proof fn quarters_divide_at_once(a: Int, b: Int, c: Int, d: Int) {
  require 0 <= a < 100, 0 <= b < 100, 0 <= c < 100, 0 <= d < 100
  claim (u64(in_quarters(a, b, c, d) * 103) >> 10) & 0xf_000f_000f_000f
    == in_quarters(a / 10, b / 10, c / 10, d / 10)
}

proof fn halves_interleave(a: u64, b: u64, c: u64, d: u64) {
  require a < 100, b < 100, c < 100, d < 100
  claim u64(a + (c << 32)) | u64((b + (d << 32)) << 16) == in_quarters(a, b, c, d) by bits
}

proof fn quarters_interleave(a: u64, b: u64, c: u64, d: u64, e: u64, f: u64, g: u64, h: u64) {
  require a < 10, b < 10, c < 10, d < 10, e < 10, f < 10, g < 10, h < 10

  spec word = u64(in_quarters(a, c, e, g)) | u64(in_quarters(b, d, f, h) << 8)
  claim byte_of(word, 0) == a
    and byte_of(word, 1) == b
    and byte_of(word, 2) == c
    and byte_of(word, 3) == d
    and byte_of(word, 4) == e
    and byte_of(word, 5) == f
    and byte_of(word, 6) == g
    and byte_of(word, 7) == h by bits
}

// The number that a word's first few bytes are the digits of.
spec fn value_of(digits: u64, count: Int) -> Int {
  require 0 <= count <= 8
  decreases count

  if count == 0 {
    0
  } else {
    10 * value_of(digits, count - 1) + byte_of(digits, count - 1)
  }
}

spec fn are_digits(digits: u64) -> Bool {
  every k in 0..8 { byte_of(digits, k) < 10 }
}

proof fn zeros_are_dropped(digits: u64, zeros: Int) {
  require are_digits(digits), 0 <= zeros < 8
  claim every k in 0..8 - zeros {
    byte_of((digits | 0x3030_3030_3030_3030) >> (8 * zeros), k) == '0' + byte_of(digits, zeros + k)
  } by {
    cases zeros, k
  }
}

proof fn leading_zeros_are_counted(digits: u64) {
  claim every k in 0..8 {
    if k < digits.trailing_zeros() / 8 { byte_of(digits, k) == 0 }
  } by bits

  claim every k in 0..8 {
    if k == digits.trailing_zeros() / 8 { byte_of(digits, k) != 0 }
  } by bits
}

// The digits from `zeros` to `count` spell the number, with any zeros that it starts with.
proof fn digits_spell_their_value(digits: u64, zeros: Int, count: Int) {
  require are_digits(digits), 0 <= zeros < count <= 8
  require every k in 0..zeros { byte_of(digits, k) == 0 }
  decreases count

  spec text = zero_padded(value_of(digits, count), count - zeros)
  claim value_of(digits, count) >= 0 and text.size == count - zeros
  claim every k in 0..count - zeros { text[k] == '0' + byte_of(digits, zeros + k) }
  claim if byte_of(digits, zeros) != 0 {
    decimal(value_of(digits, count)).size == count - zeros and value_of(digits, count) > 0
  }

  if count == zeros + 1 {
    prove every k in 0..zeros + 1 { value_of(digits, k) == 0 }
  } else {
    digits_spell_their_value(digits, zeros, count - 1)
    one_more_digit(value_of(digits, count - 1), byte_of(digits, count - 1), count - 1 - zeros)
  }
}

proof fn one_more_digit(number: Int, digit: Int, width: Int) {
  require number >= 0, 0 <= digit < 10, width >= 1
  claim zero_padded(10 * number + digit, width + 1)
    == zero_padded(number, width) + [u8('0' + digit)]
  claim if number > 0 {
    decimal(10 * number + digit).size == decimal(number).size + 1
  }
}
