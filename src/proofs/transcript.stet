part of transcript

pub proof fn unmarked_codes_are_text(codes: [u8]) {
  require every code in codes { code != damage_mark }
  claim as_text(codes) == codes and marks_in(codes) == 0
}

proof fn a_tidy_line_is_its_own_text(codes: [u8], size: Int) {
  require is_trimmed_size(codes, size), size > 0
  require every column in 0..size { not is_untidy(codes, column) }
  claim as_text(words_in(codes)) == codes[..size] + [' '] and marks_in(words_in(codes)) == 0

  trailing_spaces_become_one(codes, size)
  tidy_columns_are_copied(codes, 0, size)
  unmarked_codes_are_text(codes[..size] + [' '])
}

pub proof fn lines_can_come_in_parts(page: Page, first: [ModelLine], second: [ModelLine]) {
  decreases second.size
  claim page.add_all(first + second) == page.add_all(first).add_all(second)

  if second.size > 0 {
    lines_can_come_in_parts(page, first, second[..second.size - 1])
  }
}
