// captions [-H] [FILE...]
import cli
import io
import printf
import ./decoder { Decoder }

// Turns archived caption streams into timed transcripts. With no FILE, it reads standard input.
// Each paragraph is a line of tab-separated columns: time, frames, speaker, ok or damaged, text.
data Options {
  files: List<cli.FileOrDash>,
  with_filename: Bool,  // put the file's name first, as is done for several files
}

Options is cli.Cli { files as "FILE", with_filename as "-H --with-filename" }

// When several apply, the highest is the program's.
const exit_clean: u8 = 0
const exit_damaged: u8 = 1
const exit_unreadable: u8 = 2
const exit_output_lost: u8 = 3

// What a shell reports for a program that's ended by a closed pipe.
const exit_reader_left: u8 = 141

// This ends the whole run, where a failed read ends only its file.
type OutputLost { cause: io.Error }

fn flush(edit decoder: Decoder) {
  if decoder.output().is_empty() { return }
  io.write_stdout(decoder.output()) catch cause { fail OutputLost { cause } }
  decoder.clear_output()
}

fn feed(edit decoder: Decoder, path: Path?) {
  var reader = io.reader_or_stdin(path)
  while reader.fill(1) > 0 {
    decoder.add(reader.buffered())
    reader.skip(reader.buffered().size)
    flush(edit decoder)
  }
}

// Prints one stream's transcript, and returns its exit code.
fn transcribe(path: Path?, name: Str, is_labeled: Bool) -> u8 {
  label = printf.replace_control_chars(name)
  var decoder = Decoder(if is_labeled { label } else { none }), exit_code = exit_clean
  feed(edit decoder, path) catch io.Error(e) {
    exit_code = io.report(exit_unreadable, "captions: {e}")
  }

  decoder.finish()
  flush(edit decoder)
  if decoder.marks() == 0 { return exit_code }
  io.report(
    max(exit_code, exit_damaged),
    "captions: {name}: damaged bytes marked: {decoder.marks()}",
  )
}

fn transcribe_all(options: Options) -> u8 {
  if options.files.is_empty() { return transcribe(none, "-", options.with_filename) }
  is_labeled = options.with_filename or options.files.size > 1
  var exit_code = exit_clean
  for file in options.files {
    exit_code = max(exit_code, transcribe(file.path(), file.text(), is_labeled))
  }

  exit_code
}

fn main() -> u8 {
  options = cli.read<Options>("captions") catch e { return cli.report(e) }
  transcribe_all(options) catch lost {
    if lost.cause.reason is :closed { return exit_reader_left }
    io.report(exit_output_lost, "captions: the transcript is incomplete: {lost.cause}")
  }
}
