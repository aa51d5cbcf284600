must only panic explicitly

import ./line { Row, Width, columns }
import ./model/viewer { Viewer }
import ./sieve { Offset }

// Up to a row of characters and damage marks, with no command or long pause between them. Its
// slices go on for a whole row, so that they can be read as vectors.
pub data Run {
  size: Width where it > 0,
  codes: [u8],
  offsets: [Offset],  // Where each one was, in bytes from `batch_start`.
  batch_start: Size,
}

pub inline fn Run.frame_of(self, index: Int) -> Size { (@batch_start + @offsets[index]) / 2 }

pub spec fn Run.frame_at(self, index: Int) -> Int {
  (@batch_start + (@offsets.get(index) else 0)) / 2
}

pub spec fn Run.has_no_pause(self) -> Bool {
  @codes.size >= columns
    and @offsets.size >= columns
    and every index in 1..@size { @frame_at(index) - @frame_at(index - 1) <= 90 }
}

// What the model makes of the first `count` codes, taking one at a time.
pub spec fn Run.typed_into(self, viewer: Viewer, count: Int) -> Viewer {
  require count <= @codes.size
  decreases count

  if count <= 0 { return viewer }
  @typed_into(viewer, count - 1).put(@codes[count - 1], @frame_at(count - 1))
}

pub inline fn Run.row(self) -> Row {
  claim result == @codes[..columns]

  var row: Row = [0; columns]
  for column in 0..columns { row[column] = @codes[column] }
  row
}
