// Turns a stream into a transcript a batch at a time, however the stream is cut into pieces.
import ./run { Run }
import ./screen { Screen }
import ./sieve { Sieve, batch_size, block_size }
import ./transcript { Transcript }
import ./wire { Frame, padding }

const frame_size = 2

// This fails its check, so the missing half of a last frame is marked.
const missing_byte: u8 = 0

// A frame's role depends on its neighbors, so a batch has one more frame on each side.
const window_size = frame_size + batch_size + frame_size

pub type Decoder {
  window: [u8; window_size] = [padding; window_size],
  filled: Size = frame_size,
  base_frame: Size = 0,  // The number of the batch's first frame.
  sieve: Sieve,
  screen: Screen,
}

pub fn Decoder.new(take label: Text?) -> Decoder {
  Decoder { sieve: Sieve(), screen: Screen(Transcript(label)) }
}

// The paragraphs that have ended since the output was last cleared.
pub fn Decoder.output(self) -> [u8] { @screen.transcript.output }

pub fn Decoder.clear_output(edit self) { @screen.transcript.clear_output() }

pub fn Decoder.marks(self) -> Size { @screen.transcript.marks }

pub fn Decoder.add(edit self, piece: [u8]) {
  var at = 0
  while at < piece.size {
    size = min(piece.size - at, window_size - @filled)
    @window[@filled..@filled + size].copy_from(piece[at..at + size])
    @filled += size
    at += size
    if @filled == window_size { @decode_batch() }
  }
}

pub fn Decoder.finish(edit self) {
  if @filled % frame_size != 0 { @add([missing_byte]) }
  size = @filled - frame_size
  frame_count = @base_frame + size / frame_size
  if frame_count == 0 { return }

  @window[@filled..].fill(padding)
  @decode_batch()
  @screen.finish(frame_count - 1)
}

// Visits only the commands, and passes on the text between them in whole runs.
fn Decoder.decode_batch(edit self) {
  @sieve.sift(@window[frame_size..frame_size + batch_size])
  var run_start: Size = 0, searched: Size = 0
  while @sieve.next_command_byte(searched) is some(index) {
    @visit_command(index, edit run_start)
    searched = max(index + 1, run_start)
  }

  @type_in(run_start, @sieve.count)
  @window.copy_items(batch_size, 0, 2 * frame_size)
  @filled = 2 * frame_size
  @base_frame += batch_size / frame_size
}

// If the byte turns out to belong to no command, it stays in the run, where it's a damage mark.
fn Decoder.visit_command(edit self, index: Size, edit run_start: Size) {
  offset = Int(@sieve.offsets[index])
  number = offset / frame_size
  (frame, after) = (@frame_at(number), @frame_at(number + 1))
  role = wire.role(@frame_at(number - 1), frame, after)
  if role is :characters { return }

  // Neither byte of such a frame is padding, so the sieve kept both.
  frame_start = index - offset % frame_size
  if run_start < frame_start { @type_in(run_start, frame_start) }
  run_start = frame_start + frame_size
  :command(command) = role else return
  @screen.obey(command, @base_frame + number)

  // A whole repeat in this batch needs no visit of its own.
  if after.repeats(frame) and run_start < @sieve.count { run_start += frame_size }
}

fn Decoder.frame_at(self, number: Int) -> Frame {
  at = frame_size + number * frame_size
  Frame { first: @window[at], second: @window[at + 1] }
}

fn Decoder.type_in(edit self, from: Size, to: Size) {
  (codes, offsets) = (@sieve.codes[from..to], @sieve.offsets[from..to])
  @screen.type_in(Run { codes, offsets, base_frame: @base_frame })
}
