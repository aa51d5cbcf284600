// Turns a stream into a report a batch at a time, however the stream is cut into pieces.
part proofs/decoder

import ./model/page { marks_of, printed }
import ./model/results { results_for }
import ./model/stream {
  byte_at, event_at, frame_in, in_whole_frames, lines_of, role_at, transcript_of, watch,
}
import ./model/viewer { Viewer }
import ./phrase { words_of_phrases }
import ./report { Report }
import ./rules { marks_typed }
import ./run { Run }
import ./screen { Screen }
import ./sieve { Count, Sieve, batch_size, checked_code, margin }
import ./wire { Command, Frame, Role, damage_mark, padding }

const frame_size = 2

// This fails its check, so the missing half of a last frame is marked.
const missing_byte: u8 = 0

// A frame's role depends on its neighbors, so a batch is read in a window that has a frame before
// it, and the sieve's margin after it.
const overlap = frame_size + margin
const window_size = batch_size + overlap

const silence = [padding; window_size]

pub type Decoder {
  carried: [u8; window_size] = silence,  // The next window, as far as it has come.
  filled: Size = frame_size,
  reader: Reader,
}
  // The screen has had every byte before the batch, and no other, however the stream was cut up.
  claim @reader.screen.viewer() == watch(@reader.stream, @reader.batch_start)

  // The rest of the stream is carried, along with the frame before it.
  claim @reader.stream.size == @reader.batch_start + @filled - frame_size
  claim (if @reader.batch_start == 0 { frame_size } else { overlap }) <= @filled < window_size
  claim @reader.batch_start % 2 == 0
  claim every k in 0..@filled {
    @carried[k] == byte_at(@reader.stream, @reader.batch_start - frame_size + k)
  }

// Reads whole batches.
type Reader {
  batch_start: Size = 0,  // How many bytes of the stream came before the batch.
  sieve: Sieve,
  screen: Screen,
  stream: ProofOnly<List<u8>> = proof_only([]),
}

// All the pieces that have been added.
pub spec fn Decoder.stream(self) -> [u8] { @reader.stream }

pub spec fn Decoder.report(self) -> Report { @reader.screen.report }

pub fn Decoder.new(take report: Report) -> Decoder {
  proved require report.has_had([])
  claim result.stream().is_empty() and identical(result.report(), report)

  Decoder { reader: Reader { sieve: Sieve(), screen: Screen(report) } }
}

pub fn Decoder.stream_size(self) -> Size {
  claim result == @stream().size

  @reader.batch_start + @filled - frame_size
}

// The paragraphs or results that have been written since the output was last cleared.
pub fn Decoder.output(self) -> [u8] {
  claim result == @report().output.bytes

  @reader.screen.report.output.bytes
}

pub fn Decoder.clear_output(edit self) {
  claim @report().output.cleared == (old self).report().output.all()
  claim @stream() == (old self).stream() and @report().has_setup_of((old self).report())

  @reader.screen.clear_output()
}

pub fn Decoder.add(edit self, piece: [u8]) {
  claim terminates
  claim @stream() == (old self).stream() + piece
  claim @report().output.cleared == (old self).report().output.cleared
  claim @report().has_setup_of((old self).report())

  spec earlier = @reader.stream
  @reader.stream = proof_only(earlier + piece)

  // The new piece doesn't change what the screen has had so far.
  proof later_bytes_change_nothing(earlier, @reader.stream, @reader.batch_start)

  // Only a window that began in an earlier piece has to be copied.
  var start = -@filled
  while start + window_size <= piece.size {
    // The screen has had every byte before the next batch.
    invariant @reader.screen.viewer() == watch(@reader.stream, @reader.batch_start)
    invariant @reader.batch_start % 2 == 0
      and @reader.batch_start - frame_size == earlier.size + start
    invariant start == -@filled or (start >= batch_size - @filled and start + overlap <= piece.size)
    invariant every k in 0..-start {
      @carried[k] == byte_at(@reader.stream, @reader.batch_start - frame_size + k)
    }

    if start >= 0 {
      @reader.decode_batch(piece[start..start + window_size])
    } else {
      @carried[-start..].copy_from(piece[..start + window_size])
      @reader.decode_batch(@carried)
      @carried.copy_items(batch_size, 0, overlap)
    }

    start += batch_size
  }

  @filled = piece.size - start
  @carried[max(-start, 0)..@filled].copy_from(piece[max(start, 0)..])
  @reader.screen.write_gone_lines()
}

pub fn Decoder.finish(take self) -> Report {
  claim terminates
  spec sent = old @stream()
  spec whole = in_whole_frames(sent)
  spec is_speech_only = old @report().is_speech_only

  // From first to last, the output is the model's transcript of the whole stream.
  claim if not @report().is_search() {
    result.output.all() == printed(transcript_of(sent, is_speech_only), @report().output.label)
  }

  // Or it's the model's results for every line of the stream.
  claim if @report().is_search() {
    result.output.all() == results_for(
      words_of_phrases(@report().phrases()),
      lines_of(sent, is_speech_only),
      @report().output.label,
    ) and result.has_result() == not result.output.all().is_empty()
  }

  claim result.has_setup_of(@report()) and result.output.cleared == @report().output.cleared

  // Either way, the count is of the transcript's marks. None is lost on the way, or made up.
  claim result.marks() == marks_of(transcript_of(sent, is_speech_only))
  claim result.marks() == marks_typed(whole, whole.size)

  proof rules.every_mark_is_written(sent, is_speech_only)
  if @filled % frame_size != 0 { @add([missing_byte]) }
  stream_size = @stream_size()
  while @reader.batch_start < stream_size {
    invariant every at: Int { byte_at(@stream(), at) == byte_at(whole, at) }

    @add(silence[@filled..])
  }

  proof later_bytes_change_nothing(@stream(), whole, @reader.batch_start)
  proof padding_changes_nothing(whole, stream_size, @reader.batch_start)
  (take @reader.screen).finish(max(stream_size / frame_size - 1, 0))
}

spec fn Reader.batch(self) -> Batch {
  Batch { sieve: @sieve, stream: @stream, start: @batch_start }
}

spec fn Reader.has_sifted(self, window: [u8]) -> Bool {
  is_window_of(window, @stream, @batch_start) and @batch().is_sifted() and @sieve.has_right_stops()
}

// The screen has had all that comes before this one of the sieve's bytes.
spec fn Reader.has_read(self, at: Int) -> Bool { @batch().is_read_to(at, @screen.viewer()) }

// Takes a command or a run of text at each step.
simd fn Reader.decode_batch(edit self, window: [u8]) {
  proved require is_window_of(window, @stream, @batch_start)
  proved require @screen.viewer() == watch(@stream, @batch_start)
  claim @batch_start == old @batch_start + batch_size
  claim @screen.viewer() == watch(@stream, @batch_start)

  @sieve.sift(window[frame_size..])
  proof a_batch_is_sifted(@batch(), window)
  proof the_next_byte_is_reached(@batch(), 0)
  count = @sieve.count
  var at: Size = 0
  while at < count {
    // The screen has had just the bytes before `at`.
    invariant @has_sifted(window) and @has_read(at) and @sieve.count == count
    decreases 2 * (count - at) + Int(@sieve.codes[at] < ' ')

    at += if @sieve.codes[at] < ' ' { @read_command(window, at) } else { @read_text(window, at) }
  }

  @batch_start += batch_size
}

// This and the other steps return how many of the sieve's bytes they've used.
inline fn Reader.read_text(edit self, window: [u8], at: Count) -> Count {
  proved require @has_sifted(window), @has_read(at), at < @sieve.count, @sieve.codes[at] >= ' '
  claim result > 0 and @has_read(at + result)

  spec viewer = @screen.viewer()
  var run = @sieve.run_at(at, @batch_start)

  // A failed check just before half of a command may be the other half.
  last = run.size - 1
  if run.codes[last] == damage_mark and @role_at(window, at + last) is :spare_copy {
    if last == 0 {
      proof a_frame_is_read(@batch(), at, viewer)
      return frame_size
    }

    run.size = last
  }

  proof rules.a_viewer_fits_its_window(@stream, @batch().place(at))
  count = @screen.type_in(run)
  proof a_run_is_read(@batch(), at, viewer, run, count)
  count
}

// Nearly every command has two whole copies, and then its neighbors don't matter.
inline fn Reader.read_command(edit self, window: [u8], at: Count) -> Count {
  proved require @has_sifted(window), @has_read(at), at < @sieve.count
  claim @has_sifted(window) and @has_read(at + result) and (result > 0 or @sieve.codes[at] >= ' ')

  (offset, codes) = (Int(@sieve.offsets[at]), @sieve.codes.load_le32(at))
  if offset % frame_size == 0 and @sieve.offsets[at + 3] == offset + 3 {
    // Most commands are this one, which is worth a test of its own.
    if codes == wire.doubled_new_line {
      proof a_doubled_command_is_read(@batch(), at, @screen.viewer(), :new_line)
      @screen.obey(:new_line, @frame_of(at))
      return 2 * frame_size
    }

    if wire.doubled_command(codes) is some(command) {
      proof a_doubled_command_is_read(@batch(), at, @screen.viewer(), command)
      @screen.obey(command, @frame_of(at))
      return 2 * frame_size
    }
  }

  @read_lone_frame(window, at)
}

// If the byte turns out to belong to no command, it's left as a damage mark for the next step.
fn Reader.read_lone_frame(edit self, window: [u8], at: Count) -> Count {
  proved require @has_sifted(window), @has_read(at), at < @sieve.count
  claim @has_sifted(window) and @has_read(at + result) and (result > 0 or @sieve.codes[at] >= ' ')

  proof if @batch().role(at) is not :characters { a_frame_is_read(@batch(), at, @screen.viewer()) }
  match @role_at(window, at) {
    :command(command) => @screen.obey(command, @frame_of(at))
    :spare_copy => {}
    :characters => {
      @mark_strays(window, at)
      return 0
    }
  }

  // Neither byte of such a frame is padding, so the sieve kept both.
  frame_size
}

// Noise is full of bytes that look like half of a command. Marking all of them, up to the next real
// command, lets it be typed in whole rows.
fn Reader.mark_strays(edit self, window: [u8], from: Count) {
  proved require @has_sifted(window), from < @sieve.count, @batch().role(from) is :characters
  claim @has_sifted(window) and @sieve.codes[from] >= ' '

  var at: Size = from
  while at < @sieve.count {
    invariant @has_sifted(window) and at >= from and (at == from or @sieve.codes[from] >= ' ')

    if @sieve.codes[at] < ' ' {
      if @role_at(window, at) is not :characters { return }
      spec before = @batch()
      @sieve.mark(at)
      proof a_stray_can_be_marked(before, @batch(), at)
    }

    at += @sieve.run_at(at, @batch_start).size
  }
}

inline fn Reader.frame_of(self, at: Count) -> Size {
  (@batch_start + @sieve.offsets[at]) / frame_size
}

// The role of the frame that one of the sieve's bytes came from.
fn Reader.role_at(self, window: [u8], at: Count) -> Role {
  proved require is_window_of(window, @stream, @batch_start), at < @sieve.count
  claim result == @batch().role(at)

  number = Int(@sieve.offsets[at]) / frame_size
  wire.role(frame_at(window, number - 1), frame_at(window, number), frame_at(window, number + 1))
}

fn frame_at(window: [u8], number: Int) -> Frame {
  at = frame_size + number * frame_size
  Frame { first: window[at], second: window[at + 1] }
}
