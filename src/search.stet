// Looks for phrases in the lines that have left the screen, and writes a result for each line in
// which a match ends.
import ./buffers
import ./digits
import ./line { Line }
import ./phrase { Finding, Phrase, max_match_size }
import ./transcript { max_heading_size, replacement_character, write_times }
import ./wire { Voice, damage_mark, no_speaker }

// Old lines are dropped once the text is this long.
const max_text_size = 2048

// A line can't add more than this to the text, even with a row that's copied or read past its end.
const max_line_size = 128

// Some lines that follow each other.
type Span {
  size: Size,  // How much of the text they take, with the space after each.
  first_frame: Size,
  last_frame: Size,
}

// The latest lines since the speaker changed, including all those that a new match could begin in.
type Speech {
  speaker: Voice = no_speaker,
  lines: List<Span> = [],

  // A space, then the words of those lines with a space after each, and then room.
  codes: [u8; max_text_size + max_line_size] = [' '; max_text_size + max_line_size],
  size: Size = 1,
}

// Returns how many lines, from the last one back, it takes to reach this place, and their span.
fn Speech.back_to(self, start: Size) -> (Size, Span) {
  var count: Size = 1, span = @lines[@lines.size - 1]
  while @size - span.size > start {
    count += 1
    line = @lines[@lines.size - count]
    span = Span {
      size: span.size + line.size,
      first_frame: min(span.first_frame, line.first_frame),
      last_frame: max(span.last_frame, line.last_frame),
    }
  }

  (count, span)
}

fn Speech.drop_old_lines(edit self) {
  (count, kept) = @back_to(@size - max_match_size)
  @lines.remove_range(0, @lines.size - count)
  @codes.copy_items(@size - kept.size, 1, kept.size)
  @size = 1 + kept.size
}

inline fn Speech.push(edit self, code: u8) {
  @codes[@size] = code
  @size += 1
}

// Adds the line's text, with one space after each word.
inline fn Speech.add_words(edit self, line: Line) {
  if line.untidy_columns() == 0 {
    @codes[@size..@size + line.cells.size].copy_from(line.cells)
    @size += line.trimmed_size()
  } else {
    for code in line.codes() {
      if code != ' ' or @codes[@size - 1] != ' ' { @push(code) }
    }
  }

  if @codes[@size - 1] != ' ' { @push(' ') }
}

// Adds what the line adds to a transcript, which has to be something. Returns where that begins.
inline fn Speech.add(edit self, line: Line) -> Size {
  if line.speaker != @speaker {
    @lines.clear()
    (@speaker, @size) = (line.speaker, 1)
  }

  if @size > max_text_size { @drop_old_lines() }
  start = @size
  if line.origin is not :stayed { @add_words(line) }

  if line.mended_marks > 0 {
    for _ in 0..line.mended_marks { @push(damage_mark) }
    @push(' ')
  }

  @lines.push(Span {
    size: @size - start,
    first_frame: line.first_frame,
    last_frame: line.last_frame,
  })

  start
}

pub type Search {
  pub readonly phrases: List<Phrase>,
  pub readonly label: Text?,
  speech: Speech = Speech {},
  pub readonly output: List<u8>,
  pub readonly has_result: Bool = false,
  pub readonly cleared: ProofOnly<List<u8>> = proof_only([]),  // All the output before this.
}

// A label becomes the first column of every result. The buffer's memory is used for the output.
pub fn Search.new(
  take phrases: List<Phrase>,
  take label: Text?,
  take buffer: List<u8> = [],
) -> Search {
  buffer.clear()
  Search { phrases, label, output: buffer }
}

pub simd fn Search.add(edit self, lines: [Line]) {
  for line in lines {
    if line.mended_marks == 0 and (line.origin is :stayed or line.trimmed_size() == 0) { continue }
    from = @speech.add(line)
    if phrase.find(@phrases, @speech.codes, from, @speech.size) is some(found) {
      @write_result(found)
    }
  }
}

fn Search.write_result(edit self, found: Finding) {
  (_, span) = @speech.back_to(found.start)
  if @label is some(label) {
    @output.extend(label)
    @output.push('\t')
  }

  span.write_heading(@speech.speaker, edit @output)
  @output.extend(if found.is_exact { "\texact\t" } else { "\tpossible\t" })
  write_text(@speech.codes[@speech.size - span.size..@speech.size - 1], edit @output)
  @output.push('\n')
  @has_result = true
}

// Writes the codes in UTF-8.
inline fn write_text(codes: [u8], edit output: List<u8>) {
  if not codes.has(damage_mark) { return output.extend(codes) }
  for code in codes {
    if code == damage_mark { output.extend(replacement_character) } else { output.push(code) }
  }
}

// Writes the time, the frames and the speaker.
inline fn Span.write_heading(self, speaker: Voice, edit output: List<u8>) {
  start = output.size
  output.extend([0; max_heading_size])
  edit text = output[start..start + max_heading_size]

  at = write_times(@first_frame, @last_frame, edit text)
  text[at] = '\t'
  text[at + 1] = if speaker == no_speaker { '-' } else { 'S' }
  end = if speaker == no_speaker { at + 2 } else { digits.write(speaker, edit text, at + 2) }
  output.truncate(start + end)
}

pub fn Search.clear_output(edit self) {
  @cleared = proof_only(@cleared + @output)
  buffers.empty(edit @output)
}

pub fn Search.take_output(edit self) -> List<u8> {
  @cleared = proof_only(@cleared + @output)
  @output.take()
}
