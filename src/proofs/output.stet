part of output

proof fn two_digits(number: Int) {
  require 0 <= number < 100
  claim zero_padded(number, 2) == [u8('0' + number / 10), u8('0' + number % 10)]
}

proof fn pairs_fill_the_time(a: u64, b: u64, c: u64, d: u64, word: u64) {
  require a < 10, b < 10, c < 10, d < 10
  require word
    == 0x2009_3030_3a30_303a
      | u64(('0' + a + 256 * ('0' + b)) << 8)
      | u64(('0' + c + 256 * ('0' + d)) << 32)
  claim u8.wrap(word) == ':' and u8.wrap(word >> 24) == ':' and u8.wrap(word >> 48) == '\t' by bits
  claim u8.wrap(word >> 8) == '0' + a and u8.wrap(word >> 16) == '0' + b by bits
  claim u8.wrap(word >> 32) == '0' + c and u8.wrap(word >> 40) == '0' + d by bits
}
