// Turns a stream into a transcript a batch at a time, however the stream is cut into pieces.
import ./screen { Screen }
import ./sieve { Count, Sieve, batch_size, margin }
import ./transcript { Transcript }
import ./wire { Frame, Role, damage_mark, padding }

const frame_size = 2

// This fails its check, so the missing half of a last frame is marked.
const missing_byte: u8 = 0

// A frame's role depends on its neighbors, so a batch is read in a window that has a frame before
// it, and the sieve's margin after it.
const overlap = frame_size + margin
const window_size = batch_size + overlap

const silence = [padding; window_size]

pub type Decoder {
  carried: [u8; window_size] = silence,  // The next window, as far as it has come.
  filled: Size = frame_size,
  batch_start: Size = 0,  // How many bytes of the stream came before the batch.
  sieve: Sieve,
  screen: Screen,
}

// The transcript is added to `output`, so that a caller can reuse its memory.
pub fn Decoder.new(take label: Text?, take output: List<u8> = []) -> Decoder {
  Decoder { sieve: Sieve(), screen: Screen(Transcript(label, output)) }
}

// The paragraphs that have ended since the output was last cleared.
pub fn Decoder.output(self) -> [u8] { @screen.transcript.output }

pub fn Decoder.clear_output(edit self) { @screen.clear_output() }

pub fn Decoder.add(edit self, piece: [u8]) {
  // Only a window that began in an earlier piece has to be copied.
  var start = -@filled
  while start + window_size <= piece.size {
    if start >= 0 {
      @decode_batch(piece[start..start + window_size])
    } else {
      @carried[-start..].copy_from(piece[..start + window_size])
      @decode_batch(@carried)
      @carried.copy_items(batch_size, 0, overlap)
    }

    start += batch_size
  }

  @filled = piece.size - start
  @carried[max(-start, 0)..@filled].copy_from(piece[max(start, 0)..])
  @screen.write_gone_lines()
}

pub fn Decoder.finish(take self) -> Transcript {
  if @filled % frame_size != 0 { @add([missing_byte]) }
  stream_size = @batch_start + @filled - frame_size
  while @batch_start < stream_size { @add(silence[@filled..]) }
  (take @screen).finish(max(stream_size / frame_size - 1, 0))
}

// Takes a command or a run of text at each step.
simd fn Decoder.decode_batch(edit self, window: [u8]) {
  @sieve.sift(window[frame_size..])
  count = @sieve.count
  var at: Size = 0
  while at < count {
    invariant @sieve.has_right_stops() and @sieve.count == count

    at += if @sieve.codes[at] < ' ' { @read_command(window, at) } else { @read_text(window, at) }
  }

  @batch_start += batch_size
}

// This and the other steps return how many of the sieve's bytes they've used.
inline fn Decoder.read_text(edit self, window: [u8], at: Count) -> Count {
  var run = @sieve.run_at(at, @batch_start)

  // A failed check just before half of a command may be the other half.
  last = run.size - 1
  if run.codes[last] == damage_mark and @role_at(window, at + last) is :spare_copy {
    if last == 0 { return frame_size }
    run.size = last
  }

  @screen.type_in(run)
}

// Nearly every command has two whole copies, and then its neighbors don't matter.
inline fn Decoder.read_command(edit self, window: [u8], at: Count) -> Count {
  (offset, codes) = (Int(@sieve.offsets[at]), @sieve.codes.load_le32(at))
  if offset % frame_size == 0 and @sieve.offsets[at + 3] == offset + 3 {
    // Most commands are this one, which is worth a test of its own.
    if codes == wire.doubled_new_line {
      @screen.obey(:new_line, @frame_of(at))
      return 2 * frame_size
    }

    if wire.doubled_command(codes) is some(command) {
      @screen.obey(command, @frame_of(at))
      return 2 * frame_size
    }
  }

  @read_lone_frame(window, at)
}

// If the byte turns out to belong to no command, it's left as a damage mark for the next step.
fn Decoder.read_lone_frame(edit self, window: [u8], at: Count) -> Count {
  proved require @sieve.has_right_stops()

  match @role_at(window, at) {
    :command(command) => @screen.obey(command, @frame_of(at))
    :spare_copy => {}
    :characters => {
      @mark_strays(window, at)
      return 0
    }
  }

  // Neither byte of such a frame is padding, so the sieve kept both.
  frame_size
}

// Noise is full of bytes that look like half of a command. Marking all of them, up to the next real
// command, lets it be typed in whole rows.
fn Decoder.mark_strays(edit self, window: [u8], from: Count) {
  proved require @sieve.has_right_stops()
  claim @sieve.has_right_stops() and @sieve.count == old @sieve.count

  var at: Size = from
  while at < @sieve.count {
    invariant @sieve.has_right_stops() and @sieve.count == old @sieve.count

    if @sieve.codes[at] < ' ' {
      if @role_at(window, at) is not :characters { return }
      @sieve.mark(at)
    }

    at += @sieve.run_at(at, @batch_start).size
  }
}

inline fn Decoder.frame_of(self, at: Count) -> Size {
  (@batch_start + @sieve.offsets[at]) / frame_size
}

// The role of the frame that one of the sieve's bytes came from.
fn Decoder.role_at(self, window: [u8], at: Count) -> Role {
  number = Int(@sieve.offsets[at]) / frame_size
  wire.role(frame_at(window, number - 1), frame_at(window, number), frame_at(window, number + 1))
}

fn frame_at(window: [u8], number: Int) -> Frame {
  at = frame_size + number * frame_size
  Frame { first: window[at], second: window[at + 1] }
}
