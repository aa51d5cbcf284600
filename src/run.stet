must only panic explicitly

import masks
import ./line { Row, Width, columns }
import ./model/viewer { Viewer }
import ./sieve { Offset }
import ./wire { damage_mark }

// Up to a row of characters and damage marks, with no command or long pause between them. Its
// slices go on for a whole row, so that they can be read as vectors.
pub data Run {
  size: Width where it > 0,
  codes: [u8],
  offsets: [Offset],  // Where each one was, in bytes from `batch_start`.
  batch_start: Size,
}

pub inline fn Run.frame_of(self, index: Int) -> Size { (@batch_start + @offsets[index]) / 2 }

pub spec fn Run.frame_at(self, index: Int) -> Int {
  (@batch_start + (@offsets.get(index) else 0)) / 2
}

pub spec fn Run.has_no_pause(self) -> Bool {
  @codes.size >= columns
    and @offsets.size >= columns
    and every index in 1..@size { @frame_at(index) - @frame_at(index - 1) <= 90 }
}

// What the model makes of the first `count` codes, taking one at a time.
pub spec fn Run.typed_into(self, viewer: Viewer, count: Int) -> Viewer {
  require count <= @codes.size
  decreases count

  if count <= 0 { return viewer }
  @typed_into(viewer, count - 1).put(@codes[count - 1], @frame_at(count - 1))
}

// How much can be typed at once. In a row that takes no room, that stops at a good character.
pub inline fn Run.size_for(self, takes_room: Bool) -> Width {
  proved require @codes.size >= columns, takes_room or @codes[0] == damage_mark
  claim 1 <= result <= @size
  claim takes_room or every index in 0..result { @codes[index] == damage_mark }

  if takes_room { return @size }
  min(masks.first_set_bit(masks.bitmask_x32(index => @codes[index] != damage_mark)), @size)
}

pub inline fn Run.row(self) -> Row {
  claim result == @codes[..columns]

  var row: Row = [0; columns]
  for column in 0..columns { row[column] = @codes[column] }
  row
}
