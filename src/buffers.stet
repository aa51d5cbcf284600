// Reuses the memory that transcripts are written in.

// This is enough for a usual hour's transcript.
pub const max_reused_bytes = 64 << 10

// Just clearing a buffer would keep the memory of the longest text that it has ever held.
pub fn empty(edit buffer: List<u8>) {
  claim buffer.is_empty()

  if buffer.size > max_reused_bytes { buffer = [] } else { buffer.clear() }
}
