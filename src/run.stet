// Characters and damage marks that arrived with only padding between them.
pub data Run {
  codes: [u8],
  offsets: [u16],  // Where each one was, in bytes from the start of `base_frame`.
  base_frame: Size,
}

pub fn Run.frame_of(self, index: Int) -> Size { @base_frame + @offsets[index] / 2 }

// Returns the first index between `from` and `limit` that comes more than `gap` frames after the
// one before it, or else `limit`.
pub fn Run.next_pause(self, from: Int, limit: Int, gap: Int) -> Int {
  require from < limit

  if @frame_of(limit - 1) - @frame_of(from) <= gap { return limit }
  for index in from + 1..limit {
    if @frame_of(index) - @frame_of(index - 1) > gap { return index }
  }

  limit
}
