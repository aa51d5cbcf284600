// Leaving out sound descriptions, for `--speech-only`.
part of line

// Whether a mark and then another `[` come before the next `]`, which isn't then this one's
// partner.
inline fn Line.is_cut_off(self, open: Width) -> Bool {
  claim result == is_cut_off(@codes(), open)

  if not @is_damaged() { return false }
  var has_mark = false
  for column in open..@size {
    invariant has_mark == any k in open..column { @cells[k] == damage_mark }
    invariant every k in open..column { @cells[k] != ']' }
    invariant every next in open..column {
      @cells[next] != '[' or every k in open..next { @cells[k] != damage_mark }
    }

    code = @cells[column]
    if code == ']' { return false }
    if code == '[' and has_mark { return true }
    if code == damage_mark { has_mark = true }
  }

  false
}

// Puts spaces in place of each description, from a `[` to its partner. Its marks stay, since damage
// is never hidden.
pub inline fn Line.without_descriptions(self) -> Line {
  claim result.modeled() == spoken(@modeled())

  var line = copy self, is_inside = false
  end = @mask_of(']').bit_width()
  for column in 0..end {
    invariant is_inside == is_open_at(@codes(), column)
    invariant every k in 0..@size {
      line.cells[k] == if k < column { spoken_codes(@codes())[k] } else { @cells[k] }
    }

    proof an_open_bracket_is_closed(@codes(), column, end - 1)
    code = @cells[column]
    if code == '[' and not @is_cut_off(column) { is_inside = true }
    if is_inside and code != damage_mark { line.cells[column] = ' ' }
    if code == ']' { is_inside = false }
  }

  prove every k in end..@size { not is_described(@codes(), k) }
  line
}
