part of transcript

pub proof fn unmarked_codes_are_text(codes: [u8]) {
  require every code in codes { code != damage_mark }
  claim as_text(codes) == codes and marks_in(codes) == 0
}

pub proof fn tidy_columns_are_copied(codes: [u8], start: Int, end: Int) {
  require 0 <= start <= end <= codes.size
  require every column in start..end { not is_untidy(codes, column) }
  decreases end - start
  claim squeezed(codes, end) == squeezed(codes, start) + codes[start..end]

  if start < end { tidy_columns_are_copied(codes, start, end - 1) }
}

pub proof fn trailing_spaces_become_one(codes: [u8], size: Int) {
  require is_trimmed_size(codes, size)
  claim words_in(codes) == if size == 0 { [] } else { squeezed(codes, size) + [' '] }

  spec spaced = codes + [' ']
  prove every end in size + 1..spaced.size + 1 {
    squeezed(spaced, end) == squeezed(spaced, size + 1)
  }
}

proof fn a_tidy_line_is_its_own_text(codes: [u8], size: Int) {
  require is_trimmed_size(codes, size), size > 0
  require every column in 0..size { not is_untidy(codes, column) }
  claim as_text(words_in(codes)) == codes[..size] + [' '] and marks_in(words_in(codes)) == 0

  trailing_spaces_become_one(codes, size)
  tidy_columns_are_copied(codes, 0, size)
  unmarked_codes_are_text(codes[..size] + [' '])
}

pub proof fn lines_can_come_in_parts(page: Page, first: [PlainLine], second: [PlainLine]) {
  decreases second.size
  claim page.add_all(first + second) == page.add_all(first).add_all(second)

  if second.size > 0 {
    lines_can_come_in_parts(page, first, second[..second.size - 1])
  }
}

proof fn two_digits(number: Int) {
  require 0 <= number < 100
  claim zero_padded(number, 2) == [u8('0' + number / 10), u8('0' + number % 10)]
}

proof fn pairs_fill_the_time(a: u64, b: u64, c: u64, d: u64, word: u64) {
  require a < 10, b < 10, c < 10, d < 10
  require word
    == 0x2009_3030_3a30_303a
      | u64(('0' + a + 256 * ('0' + b)) << 8)
      | u64(('0' + c + 256 * ('0' + d)) << 32)
  claim u8.wrap(word) == ':' and u8.wrap(word >> 24) == ':' and u8.wrap(word >> 48) == '\t' by bits
  claim u8.wrap(word >> 8) == '0' + a and u8.wrap(word >> 16) == '0' + b by bits
  claim u8.wrap(word >> 32) == '0' + c and u8.wrap(word >> 40) == '0' + d by bits
}
