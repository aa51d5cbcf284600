// Whether two rows are copies of one line, and mending each from the other.
part of line

// How many spaces the line begins with.
inline fn Line.indent(self) -> Width {
  claim result == indent_of(@codes())

  masks.first_set_bit(~@mask_of(' '))
}

// The line without the spaces at its start and its end.
inline fn Line.trimmed(self) -> Line {
  claim result.wording() == Wording { ..@wording(), codes: without_outer_spaces(@codes()) }

  end = @trimmed_size()
  start = min(@indent(), end)
  if start == 0 { return Line { ..self, size: end } }
  Line { ..self, cells: rotated(@cells, start), size: end - start }
}

// Whether this is an exact, undamaged copy, apart from its outer spaces.
pub inline fn Line.repeats(self, earlier: Line) -> Bool {
  claim result == @wording().repeats(earlier.wording())

  (a, b) = (@trimmed(), earlier.trimmed())
  unlike = masks.bitmask_x32(k => (a.cells[k] != b.cells[k]) | (a.cells[k] == damage_mark))
  masks.first_set_bit(unlike) >= a.size and a.size == b.size and @speaker == earlier.speaker
}

// How many marks are still in its cells.
spec fn Line.unmended_marks(self) -> Int { marks_in(@codes()) }

// Every good character is still in its column, and every mark is still there or has been counted.
pub spec fn Line.keeps_all_of(self, sent: Line) -> Bool {
  @size == sent.size
    and @unmended_marks() + @mended_marks == sent.unmended_marks() + sent.mended_marks
    and every column in 0..@size {
      sent.cells[column] == damage_mark or @cells[column] == sent.cells[column]
    }
}

// Returns none unless these are copies of one line, allowing for a little damage. If they are, it
// returns how many columns further right the other has the same characters.
pub fn Line.shift_to(self, other: Line) -> Int? {
  claim (result is not none) == @wording().matches(other.wording())
  claim result is none or result == shift_between(@codes(), other.codes())

  // Without damage, copies match just when they differ in nothing but their outer spaces.
  claim if @unmended_marks() + other.unmended_marks() == 0 {
    (result is not none)
      == (without_outer_spaces(@codes()) == without_outer_spaces(other.codes())
        and @speaker == other.speaker)
  }

  if @speaker != other.speaker { return none }
  if @matches_as_it_stands(other) { return 0 }
  if @trimmed().matches_as_it_stands(other.trimmed()) { other.indent() - @indent() } else { none }
}

inline fn Line.matches_as_it_stands(self, other: Line) -> Bool {
  claim result == match_as_they_stand(@codes(), other.codes())

  if @size != other.size { return false }
  var marks = 0
  for column in 0..@size {
    invariant marks == marks_in(@cells[..column]) + marks_in(other.cells[..column])
    invariant every done in 0..column { agree(@cells[done], other.cells[done]) }

    (ours, theirs) = (@cells[column], other.cells[column])
    match (ours == damage_mark, theirs == damage_mark) {
      (true, true) => return false  // Two marks needn't stand for the same character.
      (false, false) => if ours != theirs { return false }
      else => marks += 1
    }
  }

  marks <= @size / 4
}

// Replaces each mark with the character that a matching copy has `shift` columns further right.
pub fn Line.mend(edit self, other: Line, shift: Int) {
  proved require @wording().matches(other.wording())
  proved require shift == shift_between(@codes(), other.codes())
  claim @keeps_all_of(old self) and @unmended_marks() == 0
  claim @wording() == (old self).wording().mended_by(other.wording())

  for column in 0..@size {
    if @cells[column] == damage_mark {
      @cells[column] = other.cells[column + shift]
      @mended_marks += 1
    }
  }
}
