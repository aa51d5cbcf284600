part of line

spec fn opens_at(codes: [u8], column: Int) -> Bool {
  require 0 <= column < codes.size

  codes[column] == '[' and not is_cut_off(codes, column)
}

// Some `[` before this column is waiting for its `]`.
spec fn is_open_at(codes: [u8], column: Int) -> Bool {
  require column <= codes.size

  any open in 0..column {
    opens_at(codes, open) and every k in open..column { codes[k] != ']' }
  }
}

proof fn an_open_bracket_is_closed(codes: [u8], column: Int, last_close: Int) {
  require 0 <= column <= last_close < codes.size, codes[last_close] == ']'
  claim is_described(codes, column) == (is_open_at(codes, column) or opens_at(codes, column))
  claim is_open_at(codes, column + 1)
    == ((is_open_at(codes, column) or opens_at(codes, column)) and codes[column] != ']')
}
