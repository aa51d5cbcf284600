part of line

spec fn opens_at(codes: [u8], column: Int) -> Bool {
  require 0 <= column < codes.size

  codes[column] == '[' and not is_cut_off(codes, column)
}

// Some `[` before this column is waiting for its `]`.
spec fn is_open_at(codes: [u8], column: Int) -> Bool {
  require column <= codes.size

  any open in 0..column {
    opens_at(codes, open) and every k in open..column { codes[k] != ']' }
  }
}

proof fn an_open_bracket_is_closed(codes: [u8], column: Int, last_close: Int) {
  require 0 <= column <= last_close < codes.size, codes[last_close] == ']'
  claim is_described(codes, column) == (is_open_at(codes, column) or opens_at(codes, column))
  claim is_open_at(codes, column + 1)
    == ((is_open_at(codes, column) or opens_at(codes, column)) and codes[column] != ']')
}

pub proof fn tidy_columns_are_copied(codes: [u8], start: Int, end: Int) {
  require 0 <= start <= end <= codes.size
  require every column in start..end { not is_untidy(codes, column) }
  decreases end - start
  claim squeezed(codes, end) == squeezed(codes, start) + codes[start..end]

  if start < end { tidy_columns_are_copied(codes, start, end - 1) }
}

pub proof fn trailing_spaces_become_one(codes: [u8], size: Int) {
  require is_trimmed_size(codes, size)
  claim words_in(codes) == if size == 0 { [] } else { squeezed(codes, size) + [' '] }

  spec spaced = codes + [' ']
  prove every end in size + 1..spaced.size + 1 {
    squeezed(spaced, end) == squeezed(spaced, size + 1)
  }
}
