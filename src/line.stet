// One row of a caption.
part proofs/line

import masks
import ./model/lines {
  ModelLine, Wording, agree, indent_of, marks_in, marks_of_line, match_as_they_stand,
  without_outer_spaces,
}
import ./model/descriptions { is_cut_off, is_described, spoken, spoken_codes }
import ./model/page { squeezed, words_in }
import ./model/viewer { after_last, wrap_column }
import ./wire { Voice, damage_mark }

pub const columns = 32

pub type Width = Int where 0 <= it <= columns
pub type Row = [u8; columns]

pub type Origin =
  | live
  | prepared
  | stayed  // It's prepared, and was already on screen in the caption before.

pub type Line {
  pub readonly cells: Row = [0; columns],  // Those from `size` on may hold anything.
  pub readonly size: Width = 0,
  pub readonly mended_marks: u8 = 0,  // The marks that another copy's characters have replaced.
  pub readonly speaker: Voice,
  pub origin: Origin,
  pub takes_room: Bool = false,  // It has had a good character, even if that's gone.
  pub first_frame: Size,
  pub last_frame: Size,
}

pub fn Line.new(origin: Origin, speaker: Voice, frame: Size) -> Line {
  Line { origin, speaker, first_frame: frame, last_frame: frame }
}

// Makes this a new line, which holds the first `size` codes of the row.
pub inline fn Line.begin(edit self, origin: Origin, speaker: Voice, row: Row, size: Width) {
  claim @codes() == row[..size] and @mended_marks == 0 and @takes_room == (row[0] != damage_mark)

  for k in 0..columns { @cells[k] = row[k] }
  (@size, @mended_marks, @speaker, @origin) = (size, 0, speaker, origin)
  @takes_room = row[0] != damage_mark
}

// ASCII characters and damage marks.
pub fn Line.codes(self) -> [u8] { @cells[..@size] }

pub spec fn Line.wording(self) -> Wording {
  Wording {
    codes: @cells[..@size],
    mended_marks: @mended_marks,
    speaker: @speaker,
    origin: @origin,
    takes_room: @takes_room,
  }
}

pub spec fn Line.modeled(self) -> ModelLine {
  ModelLine { wording: @wording(), first_frame: @first_frame, last_frame: @last_frame }
}

pub spec fn wordings(lines: [Line]) -> [Wording] { lines.map(line => line.wording()) }

pub spec fn room_in(lines: [Line]) -> [Bool] { lines.map(line => line.takes_room) }

pub spec fn model_lines(lines: [Line]) -> [ModelLine] { lines.map(line => line.modeled()) }

pub fn Line.room(self) -> Width { columns - @size }

// Has a bit for each column that's been typed in.
inline fn Line.used(self) -> u64 { (u64(1) << @size) - 1 }

// Has a bit for each column that holds this code.
inline fn Line.mask_of(self, code: u8) -> u64 {
  claim every k in 0..64 { has_bit(result, k) == (k < @size and @cells[k] == code) }

  u64(masks.bitmask_x32(column => @cells[column] == code)) & @used()
}

pub simd fn Line.is_damaged(self) -> Bool {
  claim result == @codes().has(damage_mark)

  @mask_of(damage_mark) != 0
}

// How many marks the line adds to a transcript.
pub inline fn Line.mark_count(self) -> Size {
  claim result == marks_of_line(@wording())

  unmended = if @is_damaged() { @codes().count(code => code == damage_mark) } else { 0 }
  unmended + @mended_marks
}

pub fn Line.has_good_character(self) -> Bool {
  claim result == any code in @codes() { code != damage_mark }

  @codes().any(code => code != damage_mark)
}

pub spec fn is_trimmed_size(codes: [u8], size: Int) -> Bool {
  0 <= size <= codes.size
    and (size == 0 or codes[size - 1] != ' ')
    and every column in size..codes.size { codes[column] == ' ' }
}

// The line's size without the spaces at its end.
pub inline fn Line.trimmed_size(self) -> Width {
  claim is_trimmed_size(@codes(), result)

  (@used() & ~@mask_of(' ')).bit_width()
}

// How many spaces the line begins with.
inline fn Line.indent(self) -> Width {
  claim result == indent_of(@codes())

  masks.first_set_bit(~@mask_of(' '))
}

// The line without the spaces at its start and its end.
inline fn Line.trimmed(self) -> Line {
  claim result.wording() == Wording { ..@wording(), codes: without_outer_spaces(@codes()) }

  end = @trimmed_size()
  start = min(@indent(), end)
  if start == 0 { return Line { ..self, size: end } }
  Line { ..self, cells: rotated(@cells, start), size: end - start }
}

pub spec fn is_untidy(codes: [u8], column: Int) -> Bool {
  0 <= column < codes.size
    and (codes[column] == damage_mark
      or (codes[column] == ' ' and (column == 0 or codes[column - 1] == ' ')))
}

// Has a bit for each column that can't be copied into a transcript as it is: a mark, or a space
// that follows no word.
pub inline fn Line.untidy_columns(self) -> u64 {
  claim every column in 0..64 { has_bit(result, column) == is_untidy(@codes(), column) }

  spaces = @mask_of(' ')
  @mask_of(damage_mark) | (spaces & ((spaces << 1) | 1))
}

// Whether this is an exact, undamaged copy, apart from its outer spaces.
pub inline fn Line.repeats(self, earlier: Line) -> Bool {
  claim result == @wording().repeats(earlier.wording())

  (a, b) = (@trimmed(), earlier.trimmed())
  unlike = masks.bitmask_x32(k => (a.cells[k] != b.cells[k]) | (a.cells[k] == damage_mark))
  masks.first_set_bit(unlike) >= a.size and a.size == b.size and @speaker == earlier.speaker
}

spec fn Line.marks(self) -> Int { marks_in(@codes()) }

// Every good character is still in its column, and every mark is still there or has been counted.
pub spec fn Line.keeps_all_of(self, sent: Line) -> Bool {
  @size == sent.size
    and @marks() + @mended_marks == sent.marks() + sent.mended_marks
    and every column in 0..@size {
      sent.cells[column] == damage_mark or @cells[column] == sent.cells[column]
    }
}

// Whether these are copies of one line, allowing for a little damage.
pub fn Line.matches(self, other: Line) -> Bool {
  claim result == @wording().matches(other.wording())

  // Without damage, copies match just when they differ in nothing but their outer spaces.
  claim if @marks() + other.marks() == 0 {
    result
      == (without_outer_spaces(@codes()) == without_outer_spaces(other.codes())
        and @speaker == other.speaker)
  }

  @speaker == other.speaker
    and (@matches_as_it_stands(other) or @trimmed().matches_as_it_stands(other.trimmed()))
}

inline fn Line.matches_as_it_stands(self, other: Line) -> Bool {
  claim result == match_as_they_stand(@codes(), other.codes())

  if @size != other.size { return false }
  var marks = 0
  for column in 0..@size {
    invariant marks == marks_in(@cells[..column]) + marks_in(other.cells[..column])
    invariant every done in 0..column { agree(@cells[done], other.cells[done]) }

    (ours, theirs) = (@cells[column], other.cells[column])
    match (ours == damage_mark, theirs == damage_mark) {
      (true, true) => return false  // Two marks needn't stand for the same character.
      (false, false) => if ours != theirs { return false }
      else => marks += 1
    }
  }

  marks <= @size / 4
}

// Replaces each mark with the character that a matching copy has in its place.
pub fn Line.mend(edit self, other: Line) {
  proved require @wording().matches(other.wording())
  claim @keeps_all_of(old self) and @marks() == 0
  claim @wording() == (old self).wording().mended_by(other.wording())

  shift = if @matches_as_it_stands(other) { 0 } else { other.indent() - @indent() }
  for column in 0..@size {
    if @cells[column] == damage_mark {
      @cells[column] = other.cells[column + shift]
      @mended_marks += 1
    }
  }
}

// Adds the first `count` codes of the row.
pub inline fn Line.extend(edit self, row: Row, count: Width) {
  require count <= @room()
  claim @codes() == (old self).codes() + row[..count]

  size = @size
  if size == 0 {
    for k in 0..columns { @cells[k] = row[k] }
  } else {
    moved = rotated(row, columns - size)
    for k in 0..columns {
      @cells[k] = if u8(k) < u8(size) { @cells[k] } else { moved[k] }
    }
  }

  @size = size + count
}

// Returns the row with this column first.
pub inline fn rotated(row: Row, first: Width) -> Row {
  claim every k in 0..columns { result[k] == row[(k + first) % columns] }

  var from: Row = [0; columns], moved: Row = [0; columns]
  for k in 0..columns { from[k] = u8(k) + u8(first) }
  for k in 0..columns { moved[k] = row[from[k] % columns] }
  moved
}

pub inline fn Line.erase(edit self, count: u8) {
  claim @codes() == (old self).codes()[..@size]

  // No damage mark is erased, and only a mark or the start of the line stops it short.
  claim every column in @size..old @size { (old @cells)[column] != damage_mark }
  claim @size >= old @size - count
  claim @size == old @size - count or @size == 0 or @cells[@size - 1] == damage_mark
  claim @size == max(old @size - count, after_last((old self).codes(), damage_mark))

  @size = max(@size - Int(count), @mask_of(damage_mark).bit_width())
}

// Moves whatever follows the last space to the empty line below.
pub fn Line.move_last_word(edit self, edit below: Line) {
  require below.size == 0
  claim @codes() + below.codes() == (old self).codes()
  claim @size == wrap_column((old self).codes(), 0)

  start = @mask_of(' ').bit_width()
  if start == 0 { return }
  below.extend(rotated(@cells, start), @size - start)
  @size = start
}

// Whether a mark and then another `[` come before the next `]`, which isn't then this one's
// partner.
inline fn Line.is_cut_off(self, open: Width) -> Bool {
  claim result == is_cut_off(@codes(), open)

  if not @is_damaged() { return false }
  var has_mark = false
  for column in open..@size {
    invariant has_mark == any k in open..column { @cells[k] == damage_mark }
    invariant every k in open..column { @cells[k] != ']' }
    invariant every next in open..column {
      @cells[next] != '[' or every k in open..next { @cells[k] != damage_mark }
    }

    code = @cells[column]
    if code == ']' { return false }
    if code == '[' and has_mark { return true }
    if code == damage_mark { has_mark = true }
  }

  false
}

// Puts spaces in place of each description, from a `[` to its partner. Its marks stay, since damage
// is never hidden.
pub inline fn Line.without_descriptions(self) -> Line {
  claim result.modeled() == spoken(@modeled())

  var line = copy self, is_inside = false
  end = @mask_of(']').bit_width()
  for column in 0..end {
    invariant is_inside == is_open_at(@codes(), column)
    invariant every k in 0..@size {
      line.cells[k] == if k < column { spoken_codes(@codes())[k] } else { @cells[k] }
    }

    proof an_open_bracket_is_closed(@codes(), column, end - 1)
    code = @cells[column]
    if code == '[' and not @is_cut_off(column) { is_inside = true }
    if is_inside and code != damage_mark { line.cells[column] = ' ' }
    if code == ']' { is_inside = false }
  }

  prove every k in end..@size { not is_described(@codes(), k) }
  line
}
