// Writes numbers in decimal, with no loop or branch for their length.
part proofs/digits

// The two digits of each number below 100, with the first in the low byte.
const pairs = list_pairs()

fn list_pairs() -> [u16; 100] {
  var found = [u16(0); 100]
  for n in 0..100 { found[n] = 0x3030 + u16(n / 10) + (u16(n % 10) << 8) }
  found
}

pub inline fn pair(number: Int) -> u64 {
  claim result == '0' + number / 10 + 256 * ('0' + number % 10)

  pairs[number]
}

// Returns where the number ends. It may overwrite up to seven bytes after that.
pub inline fn write(number: Size, edit text: [u8], at: Size, min_digits: Int = 1) -> Size {
  proved require 1 <= min_digits <= 8
  claim at < result <= text.size
  claim text[..result] == (old text)[..at] + zero_padded(number, min_digits)

  if number >= 100_000_000 { return write_long(number, edit text, at) }

  digits = eight_digits(number)
  zeros = min(digits.trailing_zeros() / 8, 8 - min_digits)
  word = (digits | 0x3030_3030_3030_3030) >> (8 * zeros)
  text.store_le64(at, word)
  proof {
    leading_zeros_are_counted(digits)
    zeros_are_dropped(digits, zeros)
    digits_spell_their_value(digits, zeros, 8)
    prove every k in 0..8 { text[at + k] == byte_of(word, k) }
  }

  at + 8 - zeros
}

// Splits the number into halves, then quarters and then digits, each in a part of one word. The
// products divide every part at once, by 100 and then by 10.
inline fn eight_digits(number: Size) -> u64 {
  proved require number < 100_000_000
  claim are_digits(result) and value_of(result, 8) == number

  (high, low) = (number / 10_000, number % 10_000)
  spec (a, b, c, d) = (high / 100, high % 100, low / 100, low % 100)
  halves = u64(high + (low << 32))
  hundreds = ((halves * 10_486) >> 20) & 0x7f_0000_007f
  proof halves_divide_at_once(high, low)
  quarters = hundreds | ((halves - 100 * hundreds) << 16)
  proof halves_interleave(u64(a), u64(b), u64(c), u64(d))
  prove quarters == in_quarters(a, b, c, d)
  tens = ((quarters * 103) >> 10) & 0xf_000f_000f_000f
  proof quarters_divide_at_once(a, b, c, d)
  prove quarters - 10 * tens == in_quarters(a % 10, b % 10, c % 10, d % 10)
  digits = tens | ((quarters - 10 * tens) << 8)
  proof quarters_interleave(
    u64(a / 10),
    u64(a % 10),
    u64(b / 10),
    u64(b % 10),
    u64(c / 10),
    u64(c % 10),
    u64(d / 10),
    u64(d % 10),
  )
  prove value_of(digits, 2) == a
  prove value_of(digits, 6) == 100 * high + c
  digits
}

fn write_long(number: Size, edit text: [u8], at: Size) -> Size {
  proved require number >= 100_000_000
  claim at + 8 < result <= text.size and text[..result] == (old text)[..at] + decimal(number)

  end = at + u64(number).ilog10() + 1
  prove decimal(number).size == end - at
  var rest = number
  for place in reverse at..end {
    invariant place == end or (end <= text.size and text[..at] == (old text)[..at])
    invariant if place == end { text == old text }
    invariant if place > at { decimal(rest) == decimal(number)[..place - at] }
    invariant every done in place..end { text[done] == decimal(number)[done - at] }

    text[place] = '0' + u8(rest % 10)
    rest /= 10
  }

  end
}
