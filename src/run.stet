import ./line { Row, Width, columns }
import ./sieve { Offset }

// Up to a row of characters and damage marks, with no command or long pause between them. Its
// slices go on for a whole row, so that they can be read as vectors.
pub data Run {
  size: Width where it > 0,
  codes: [u8],
  offsets: [Offset],  // Where each one was, in bytes from `batch_start`.
  batch_start: Size,
}

pub inline fn Run.frame_of(self, index: Int) -> Size { (@batch_start + @offsets[index]) / 2 }

pub inline fn Run.row(self) -> Row {
  var row: Row = [0; columns]
  for column in 0..columns { row[column] = @codes[column] }
  row
}
