// captions [-H] [--speech-only] [--find PHRASE]... [FILE...]
import cli
import cores
import io
import printf
import ./decoder { Decoder }
import ./phrase { Phrase, max_phrase_size }
import ./report { Report }
import ./turns { Order, Outcome, Turns }

// Turns archived caption streams into timed transcripts. With no FILE, it reads standard input.
// Each paragraph is a line of tab-separated columns: time, frames, speaker, ok or damaged, text.
// A search's results have exact or possible in the fourth.
data Options {
  files: List<cli.FileOrDash>,
  with_filename: Bool,      // put the file's name first, as is done for several files
  speech_only: Bool,        // leave out sound descriptions, such as [applause]
  find: List<cli.AnyText>,  // print where any of these was said, instead of the transcript
}

Options is cli.Cli {
  files as "FILE", with_filename as "-H --with-filename", find as "--find PHRASE"
}

// When several apply, the highest is the program's.
const exit_clean: u8 = 0
const exit_damaged: u8 = 1
const exit_not_found: u8 = 1
const exit_unreadable: u8 = 2
const exit_unreliable: u8 = 2
const exit_output_lost: u8 = 3

// What a shell reports for a program that's ended by a closed pipe.
const exit_reader_left: u8 = 141

// A file of up to this size, which is over an hour, is read in one call.
const max_short_file_bytes = 256 << 10

// A file is read ahead of its turn until its transcript is this long.
const max_held_bytes = 1 << 20

// This much finished text may wait for a slower file, which keeps the other cores busy for a few
// milliseconds.
const max_waiting_bytes = 4 << 20

// This ends the whole run, where a failed read ends only its file.
type OutputLost { cause: io.Error }

fn Options.path(self, number: Size) -> Path? { @files.get(number)?.path() }

fn Options.name(self, number: Size) -> Str { @files.get(number)?.text() else "-" }

fn Options.label(self, number: Size) -> Text? {
  if @with_filename or @files.size > 1 { printf.replace_control_chars(@name(number)) } else { none }
}

fn Options.phrases(self) -> List<Phrase> {
  @find.map(
    argument => Phrase.parse(argument.text()) else fail cli.invalid(
      "captions",
      "a phrase has up to {max_phrase_size} printable ASCII characters, with a letter or a digit",
    )
  )
}

fn print(rows: [u8]) {
  if rows.is_empty() { return }
  io.write_stdout(rows) catch cause { fail OutputLost { cause } }
}

fn flush(edit decoder: Decoder, number: Size) {
  claim before print(_) { turns.wait_for_turn(number) returned _ }
  claim if succeeds { print((old decoder).output()) returned _ }
  claim decoder.report().has_setup_of((old decoder).report())

  turns.wait_for_turn(number)
  print(decoder.output())
  decoder.clear_output()
}

// A pipe or a device isn't read ahead of its turn, and its rows are printed as they come.
fn feed_live(edit decoder: Decoder, take reader: io.Reader, number: Size) {
  claim before io.Reader.fill(_, _) { turns.wait_for_turn(number) returned _ }
  claim decoder.report().has_setup_of((old decoder).report())

  turns.wait_for_turn(number)
  while reader.fill(1) > 0 {
    decoder.add(reader.buffered())
    reader.skip(reader.buffered().size)
    flush(edit decoder, number)
  }
}

// Returns false if the file is long, or isn't the size that it says it is. It does so after a
// failure too, since reading in pieces then gives the part that can be read, and the reason.
fn read_short_file(file: io.File, size: Int, edit contents: List<u8>) -> Bool {
  if not (0 < size <= max_short_file_bytes) { return false }
  contents.truncate(size)
  contents.grow_to(size, 0)
  (file.read_at(0, edit contents) == size) catch _ { false }
}

fn feed(edit decoder: Decoder, path: Path?, number: Size, edit scratch: List<u8>) {
  claim decoder.report().has_setup_of((old decoder).report())

  named = path else return feed_live(edit decoder, io.stdin(), number)

  // Just opening a pipe or a device can disturb an earlier file that's read from the same one.
  if io.stat(named) is some(found) and found.kind is not :file { turns.wait_for_turn(number) }
  file = io.open(named)
  stat = file.stat()
  if stat.kind is not :file { return feed_live(edit decoder, file.into_reader(), number) }
  if read_short_file(file, stat.size, edit scratch) { return decoder.add(scratch) }

  file.read_with(piece => {
    decoder.add(piece)
    if Turns.is_turn_of(number) or decoder.output().size > max_held_bytes {
      flush(edit decoder, number)
    }
  })
}

fn transcribe(
  options: Options,
  phrases: [Phrase],
  number: Size,
  take buffer: List<u8>,
  edit scratch: List<u8>,
) -> Outcome {
  claim if succeeds {
    result.number == number
      and any Decoder.finish(finished) returned report {
        result.output == report.output.bytes
          and result.summary
            == if phrases.is_empty() {
              :transcribed(report.marks())
            } else {
              :searched(report.has_result(), 4 * report.marks() > finished.stream().size)
            }
      }
  }

  // Ahead of its turn, a name is only opened if it was found to be an ordinary file, or missing.
  claim before io.open(path) {
    (turns.wait_for_turn(number) returned _) or any io.stat(name) returned found {
      identical(name, path) and (found?.kind else :file) is :file
    }
  }

  claim never uses files except [
    io.stat,
    io.open,
    io.File.stat,
    io.File.read_at,
    io.File.read_with,
    io.File.into_reader,
    io.Reader.fill,
  ]

  var decoder = Decoder(Report(options.label(number), phrases, buffer, options.speech_only))
  var failure: io.Error? = none
  feed(edit decoder, options.path(number), number, edit scratch) catch io.Error(e) { failure = e }
  stream_size = decoder.stream_size()
  var report = decoder.finish()
  Outcome { number, summary: report.summary(stream_size), output: report.take_output(), failure }
}

// Returns the file's exit code.
fn print_outcome(outcome: Outcome, name: Str) -> u8 {
  claim if succeeds { print(outcome.output) returned _ }
  claim if succeeds {
    result
      == if outcome.failure is not none or outcome.summary is :searched(_, true) {
        2
      } else if outcome.summary is :transcribed(marks) and marks > 0 {
        1
      } else {
        0
      }
  }

  print(outcome.output)
  var exit_code = exit_clean
  if outcome.failure is some(e) { exit_code = io.report(exit_unreadable, "captions: {e}") }
  match outcome.summary {
    :transcribed(marks) if marks > 0 =>
      io.report(max(exit_code, exit_damaged), "captions: {name}: damaged bytes marked: {marks}")
    :searched(_, is_unreliable) if is_unreliable =>
      io.report(exit_unreliable, "captions: {name}: too damaged to search reliably")
    else => exit_code
  }
}

// Each core does this.
fn transcribe_files(options: Options, phrases: [Phrase]) {
  // Nothing is printed but an outcome that has been released, or a part of the file that has the
  // turn.
  claim never uses Stdout except [flush, print_outcome]
  claim before print_outcome(outcome, _) {
    (any Turns.hand_in(_) returned some(ready) { identical(ready, outcome) })
      or any Turns.end_turn(_, _) returned some(ready) { identical(ready, outcome) }
  }

  // A turn only ends once its outcome has been printed.
  claim before Turns.end_turn(exit_code, _) {
    last print_outcome returned exit_code
      and print_outcome.calls.size == Turns.end_turn.calls.size + 1
  }

  var scratch = List<u8>()
  while turns.next_file() is some((number, buffer)) {
    turns.finish_file(
      transcribe(options, phrases, number, buffer, edit scratch),
      outcome => print_outcome(outcome, options.name(outcome.number)),
    )
  }
}

fn main() -> u8 {
  options = cli.read<Options>("captions") catch e { return cli.report(e) }
  phrases = options.phrases() catch e { return cli.report(e) }
  file_count = max(options.files.size, 1)
  with Turns = Order(file_count, max_waiting_bytes) {
    cores.each(min(file_count, cores.count()), _ => {
      transcribe_files(options, phrases) catch turns.Canceled(_) {}
    }) catch lost {
      if lost.cause.reason is :closed { return exit_reader_left }
      return io.report(exit_output_lost, "captions: the transcript is incomplete: {lost.cause}")
    }

    max(Turns.exit_code(), if Turns.is_fruitless() { exit_not_found } else { exit_clean })
  }
}
