// Joins the lines that have left the screen into timed paragraphs.
import hint
import masks
import ./line { Line, Width, rotated }
import ./wire { Speaker, damage_mark, frames_per_second }

pub const longest_pause = 3 * frames_per_second

// A long speech is divided, so that a paragraph's time is near any word that a search finds in it.
const divide_at_sentence_after = 30 * frames_per_second
const divide_at_line_after = 60 * frames_per_second

const replacement_character = "\u{fffd}"

type Paragraph {
  speaker: Speaker?,
  is_speaker_change: Bool,
  first_frame: Size,
  last_frame: Size,
  marks: Size = 0,
}

pub type Transcript {
  label: Text?,
  paragraph: Paragraph? = none,
  words: List<u8> = [],  // The open paragraph's text, with a space after each word.
  pub readonly output: List<u8>,
  pub readonly marks: Size = 0,
}

// A label becomes the first column of every paragraph.
pub fn Transcript.new(take label: Text?, take output: List<u8> = []) -> Transcript {
  Transcript { label, output }
}

inline fn Paragraph.ends_before(self, words: [u8], line: Line) -> Bool {
  age = line.first_frame - @first_frame
  line.speaker != @speaker
    or line.first_frame - @last_frame > longest_pause
    or age >= divide_at_line_after
    or (age >= divide_at_sentence_after and words[words.size - 2] is '.' | '?' | '!')
}

pub simd fn Transcript.add(edit self, lines: [Line]) {
  for line in lines { @add_line(line) }
}

inline fn Transcript.add_line(edit self, line: Line) {
  (size, is_tidy) = (line.trimmed_size(), line.untidy_columns() == 0)
  has_mended_marks = line.mended_marks > 0
  if size == 0 and not has_mended_marks { return }
  has_new_text = size > 0 and line.origin is not :stayed
  if has_new_text or has_mended_marks {
    continues = @paragraph is some(open) and not open.ends_before(@words, line)
    if not continues { @begin_paragraph(line) }
  }

  edit paragraph = @paragraph else panic("a line that stayed was written before")
  paragraph.first_frame = min(paragraph.first_frame, line.first_frame)
  paragraph.last_frame = max(paragraph.last_frame, line.last_frame)
  if has_new_text {
    if is_tidy {
      add_first(line.cells, size, edit @words)
    } else {
      paragraph.marks += spell_out(line, edit @words)
    }

    @words.push(' ')
  }

  if has_mended_marks {
    for _ in 0..line.mended_marks { @words.extend(replacement_character) }
    @words.push(' ')
    paragraph.marks += line.mended_marks
  }
}

// Copying a whole array and dropping the rest takes no loop or branch.
inline fn add_first<n>(bytes: [u8; n], count: Size, edit list: List<u8>) {
  size = list.size + count
  list.extend(bytes)
  list.truncate(size)
}

fn Transcript.begin_paragraph(edit self, line: Line) {
  hint.no_inline()
  is_speaker_change = line.speaker != @paragraph?.speaker
  @end_paragraph()
  @paragraph = Paragraph {
    speaker: line.speaker,
    is_speaker_change,
    first_frame: line.first_frame,
    last_frame: line.last_frame,
  }
}

// Adds the line as UTF-8, with single spaces between its words, and returns the number of marks.
simd fn spell_out(line: Line, edit words: List<u8>) -> Size {
  hint.no_inline()
  size = line.trimmed_size()
  var untidy = line.untidy_columns(), start: Width = 0, marks: Size = 0
  loop {
    end = min(masks.first_set_bit(untidy), size)
    add_first(rotated(line.cells, start), end - start, edit words)
    if end == size { return marks }
    if line.cells[end] == damage_mark {
      words.extend(replacement_character)
      marks += 1
    }

    (untidy, start) = (masks.clear_first_set_bit(untidy), end + 1)
  }
}

pub fn Transcript.end_paragraph(edit self) {
  paragraph = @paragraph.take() else return
  if @label is some(label) {
    @output.extend(label)
    @output.push('\t')
  }

  paragraph.write_heading(edit @output)
  @output.extend(@words[..@words.size - 1])
  @output.push('\n')
  @words.clear()
  @marks += paragraph.marks
}

pub fn Transcript.clear_output(edit self) { @output.clear() }

pub fn Transcript.take_output(edit self) -> List<u8> { @output.take() }

fn Paragraph.write_heading(self, edit output: List<u8>) {
  write_time(@first_frame / frames_per_second, edit output)
  output.push('\t')
  write_number(@first_frame, edit output)
  output.push('-')
  write_number(@last_frame, edit output)
  if @speaker is some(speaker) {
    add_first(['\t', '>', '>', ' '], 1 + 3 * Int(@is_speaker_change), edit output)
    output.push('S')
    write_number(speaker, edit output)
  } else {
    output.extend("\t-")
  }

  if @marks > 0 { output.extend("\tdamaged\t") } else { output.extend("\tok\t") }
}

inline fn write_time(seconds: Size, edit output: List<u8>) {
  write_number(seconds / 3600, edit output, min_digits: 2)
  output.push(':')
  output.put_le16(digit_pairs[seconds / 60 % 60])
  output.push(':')
  output.put_le16(digit_pairs[seconds % 60])
}

// The two digits of each number below 100, with the first in the low byte.
const digit_pairs = List.filled_by(100, n => 0x3030 + u16(n / 10) + (u16(n % 10) << 8))

inline fn write_number(number: Size, edit output: List<u8>, min_digits: Int = 1) {
  if number >= 100_000_000 { return output.extend_number(number, 10) }

  var digits: u64 = 0
  for place, pair in [number / 1_000_000, number / 10_000 % 100, number / 100 % 100, number % 100] {
    digits |= u64(digit_pairs[pair]) << (16 * place)
  }

  zeros = min((digits ^ 0x3030_3030_3030_3030).trailing_zeros() / 8, 8 - min_digits)
  add_first((digits >> (8 * zeros)).le_bytes(), 8 - zeros, edit output)
}
