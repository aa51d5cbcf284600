// Writes numbers in decimal, with no loop or branch for their length.

// The two digits of each number below 100, with the first in the low byte.
const pairs = list_pairs()

fn list_pairs() -> [u16; 100] {
  var found = [u16(0); 100]
  for n in 0..100 { found[n] = 0x3030 + u16(n / 10) + (u16(n % 10) << 8) }
  found
}

pub inline fn pair(number: Int) -> u64 { pairs[number] }

// Returns where the number ends. It may overwrite up to seven bytes after that.
pub inline fn write(number: Size, edit text: [u8], at: Size, min_digits: Int = 1) -> Size {
  if number >= 100_000_000 { return write_long(number, edit text, at) }

  // Splits the number into halves, then quarters and then digits, each in a part of one word. The
  // products divide every part at once, by 100 and then by 10.
  halves = u64(number / 10_000 + ((number % 10_000) << 32))
  hundreds = ((halves * 10_486) >> 20) & 0x7f_0000_007f
  quarters = hundreds | ((halves - 100 * hundreds) << 16)
  tens = ((quarters * 103) >> 10) & 0xf_000f_000f_000f
  digits = tens | ((quarters - 10 * tens) << 8)

  zeros = min(digits.trailing_zeros() / 8, 8 - min_digits)
  text.store_le64(at, (digits | 0x3030_3030_3030_3030) >> (8 * zeros))
  at + 8 - zeros
}

fn write_long(number: Size, edit text: [u8], at: Size) -> Size {
  end = at + u64(number).ilog10() + 1
  var rest = number
  for place in reverse at..end {
    text[place] = '0' + u8(rest % 10)
    rest /= 10
  }

  end
}
