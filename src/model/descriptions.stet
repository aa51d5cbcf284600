// What's left of the lines when sound descriptions are left out.
import ../wire { damage_mark }
import ./lines { ModelLine, Wording }

// From this `[` on, a mark and then another `[` come before any `]`. The mark may be its lost
// partner.
pub spec fn is_cut_off(codes: [u8], open: Int) -> Bool {
  require open >= 0

  any next in open..codes.size {
    codes[next] == '['
      and (any column in open..next { codes[column] == damage_mark })
      and every column in open..next { codes[column] != ']' }
  }
}

// A description runs from any other `[` to the next `]`.
pub spec fn is_description(codes: [u8], open: Int, close: Int) -> Bool {
  0 <= open < close < codes.size
    and codes[open] == '['
    and codes[close] == ']'
    and (every column in open..close { codes[column] != ']' })
    and not is_cut_off(codes, open)
}

pub spec fn is_described(codes: [u8], column: Int) -> Bool {
  any open in 0..column + 1 {
    any close in column..codes.size { is_description(codes, open, close) }
  }
}

// Several spaces are written as one, so this replaces an undamaged description by a space.
pub spec fn spoken_codes(codes: [u8]) -> [u8] {
  range_list(0, codes.size).map(column => {
    if is_described(codes, column) and codes[column] != damage_mark { ' ' } else { codes[column] }
  })
}

pub spec fn spoken(line: ModelLine) -> ModelLine {
  ModelLine { ..line, wording: Wording { ..line.wording, codes: spoken_codes(line.wording.codes) } }
}

// What goes into a transcript or a search, of the lines that viewers saw.
pub spec fn reported(lines: [ModelLine], is_speech_only: Bool) -> [ModelLine] {
  if is_speech_only { lines.map(line => spoken(line)) } else { lines }
}
