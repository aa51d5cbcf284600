// One row of a caption, and how it's edited.
part line/copies
part line/descriptions
part proofs/line

import masks
import ./model/lines {
  ModelLine, Wording, agree, indent_of, marks_in, marks_of_line, match_as_they_stand, shift_between,
  without_outer_spaces,
}
import ./model/descriptions { is_cut_off, is_described, spoken, spoken_codes }
import ./model/page { squeezed, words_in }
import ./model/viewer { after_last, wrap_column }
import ./wire { Voice, damage_mark }

pub const columns = 32

pub type Width = Int where 0 <= it <= columns
pub type Row = [u8; columns]

pub type Origin =
  | live
  | prepared
  | stayed  // It's prepared, and was already on screen in the caption before.

pub type Line {
  pub readonly cells: Row = [0; columns],  // Those from `size` on may hold anything.
  pub readonly size: Width = 0,
  pub readonly mended_marks: u8 = 0,  // The marks that another copy's characters have replaced.
  pub readonly speaker: Voice,
  pub origin: Origin,
  pub takes_room: Bool = false,  // It has had a good character, even if that's gone.
  pub first_frame: Size,
  pub last_frame: Size,
}

pub fn Line.new(origin: Origin, speaker: Voice, frame: Size) -> Line {
  Line { origin, speaker, first_frame: frame, last_frame: frame }
}

// Makes this a new line, which holds the first `size` codes of the row.
pub inline fn Line.begin(edit self, origin: Origin, speaker: Voice, row: Row, size: Width) {
  claim @codes() == row[..size] and @mended_marks == 0 and @takes_room == (row[0] != damage_mark)

  for k in 0..columns { @cells[k] = row[k] }
  (@size, @mended_marks, @speaker, @origin) = (size, 0, speaker, origin)
  @takes_room = row[0] != damage_mark
}

// ASCII characters and damage marks.
pub fn Line.codes(self) -> [u8] { @cells[..@size] }

pub spec fn Line.wording(self) -> Wording {
  Wording {
    codes: @cells[..@size],
    mended_marks: @mended_marks,
    speaker: @speaker,
    origin: @origin,
    takes_room: @takes_room,
  }
}

pub spec fn Line.modeled(self) -> ModelLine {
  ModelLine { wording: @wording(), first_frame: @first_frame, last_frame: @last_frame }
}

pub spec fn wordings(lines: [Line]) -> [Wording] { lines.map(line => line.wording()) }

pub spec fn room_in(lines: [Line]) -> [Bool] { lines.map(line => line.takes_room) }

pub spec fn model_lines(lines: [Line]) -> [ModelLine] { lines.map(line => line.modeled()) }

pub fn Line.room(self) -> Width { columns - @size }

// Has a bit for each column that's been typed in.
inline fn Line.used(self) -> u64 { (u64(1) << @size) - 1 }

// Has a bit for each column that holds this code.
inline fn Line.mask_of(self, code: u8) -> u64 {
  claim every k in 0..64 { has_bit(result, k) == (k < @size and @cells[k] == code) }

  u64(masks.bitmask_x32(column => @cells[column] == code)) & @used()
}

pub simd fn Line.is_damaged(self) -> Bool {
  claim result == @codes().has(damage_mark)

  @mask_of(damage_mark) != 0
}

// How many marks the line adds to a transcript, whether or not they were mended.
pub inline fn Line.marks_to_write(self) -> Size {
  claim result == marks_of_line(@wording())

  unmended = if @is_damaged() { @codes().count(code => code == damage_mark) } else { 0 }
  unmended + @mended_marks
}

pub fn Line.has_good_character(self) -> Bool {
  claim result == any code in @codes() { code != damage_mark }

  @codes().any(code => code != damage_mark)
}

pub spec fn is_trimmed_size(codes: [u8], size: Int) -> Bool {
  0 <= size <= codes.size
    and (size == 0 or codes[size - 1] != ' ')
    and every column in size..codes.size { codes[column] == ' ' }
}

// The line's size without the spaces at its end.
pub inline fn Line.trimmed_size(self) -> Width {
  claim is_trimmed_size(@codes(), result)

  (@used() & ~@mask_of(' ')).bit_width()
}

pub spec fn is_untidy(codes: [u8], column: Int) -> Bool {
  0 <= column < codes.size
    and (codes[column] == damage_mark
      or (codes[column] == ' ' and (column == 0 or codes[column - 1] == ' ')))
}

// Has a bit for each column that can't be copied into a transcript as it is: a mark, or a space
// that follows no word.
pub inline fn Line.untidy_columns(self) -> u64 {
  claim every column in 0..64 { has_bit(result, column) == is_untidy(@codes(), column) }

  spaces = @mask_of(' ')
  @mask_of(damage_mark) | (spaces & ((spaces << 1) | 1))
}

// Adds the first `count` codes of the row.
pub inline fn Line.extend(edit self, row: Row, count: Width) {
  require count <= @room()
  claim @codes() == (old self).codes() + row[..count]

  size = @size
  if size == 0 {
    for k in 0..columns { @cells[k] = row[k] }
  } else {
    moved = rotated(row, columns - size)
    for k in 0..columns {
      @cells[k] = if u8(k) < u8(size) { @cells[k] } else { moved[k] }
    }
  }

  @size = size + count
}

// Returns the row with this column first.
pub inline fn rotated(row: Row, first: Width) -> Row {
  claim every k in 0..columns { result[k] == row[(k + first) % columns] }

  var from: Row = [0; columns], moved: Row = [0; columns]
  for k in 0..columns { from[k] = u8(k) + u8(first) }
  for k in 0..columns { moved[k] = row[from[k] % columns] }
  moved
}

// No damage mark is erased, and only a mark or the start of the line stops it short.
pub inline fn Line.erase(edit self, count: u8) {
  claim @codes() == (old self).codes()[..@size]
  claim @size == max(old @size - count, after_last((old self).codes(), damage_mark))

  @size = max(@size - Int(count), @mask_of(damage_mark).bit_width())
}

// Moves whatever follows the last space to the empty line below.
pub fn Line.move_last_word(edit self, edit below: Line) {
  require below.size == 0
  claim @codes() + below.codes() == (old self).codes()
  claim @size == wrap_column((old self).codes(), 0)

  start = @mask_of(' ').bit_width()
  if start == 0 { return }
  below.extend(rotated(@cells, start), @size - start)
  @size = start
}
