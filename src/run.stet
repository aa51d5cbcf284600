import masks
import ./line { Row, Width, columns }
import ./transcript { longest_pause }

// Up to a row of characters and damage marks, with no command or long pause between them. Its
// slices go on for at least a row, so that they can be read as vectors.
pub data Run {
  size: Width,
  codes: [u8],
  offsets: [u16],  // Where each one was, in bytes from the start of `base_frame`.
  base_frame: Size,
}

// Returns the run that the codes begin with.
pub inline fn Run.new(codes: [u8], offsets: [u16], base_frame: Size) -> Run {
  require codes.size >= columns and offsets.size > columns

  commands = masks.bitmask_x32(k => codes[k] < ' ')
  pauses = masks.bitmask_x32(k => offsets[k + 1] / 2 > offsets[k] / 2 + longest_pause)
  ends = u64(commands) | (u64(pauses) << 1) | (u64(1) << columns)
  Run { size: masks.first_set_bit(ends), codes, offsets, base_frame }
}

pub inline fn Run.frame_of(self, index: Int) -> Size { @base_frame + @offsets[index] / 2 }

pub inline fn Run.row(self) -> Row {
  var row: Row = [0; columns]
  for column in 0..columns { row[column] = @codes[column] }
  row
}
