// Joins the lines that have left the screen into timed paragraphs.
import masks
import ./digits
import ./line { Line, Width, rotated }
import ./wire { Voice, damage_mark, frames_per_second, no_speaker }

pub const longest_pause = 3 * frames_per_second

// A long speech is divided, so that a paragraph's time is near any word that a search finds in it.
const divide_at_sentence_after = 30 * frames_per_second
const divide_at_line_after = 60 * frames_per_second

const replacement_character = "\u{fffd}"

// A line can't add more than this to a paragraph, even with a row that's copied past its end.
const max_line_bytes = 256

type Paragraph {
  speaker: Voice,
  is_speaker_change: Bool,
  first_frame: Size,
  last_frame: Size,
  marks: Size = 0,
  size: Size = 0,  // How many bytes of the transcript's `words` it has.
}

pub type Transcript {
  label: Text?,
  paragraph: Paragraph? = none,
  words: List<u8> = [],  // The open paragraph's text, with a space after each word, and then room.
  pub readonly output: List<u8>,
  pub readonly marks: Size = 0,
}

// A label becomes the first column of every paragraph.
pub fn Transcript.new(take label: Text?, take output: List<u8> = []) -> Transcript {
  Transcript { label, output }
}

inline fn Paragraph.ends_before(self, words: [u8], line: Line) -> Bool {
  age = line.first_frame - @first_frame
  line.speaker != @speaker
    or line.first_frame - @last_frame > longest_pause
    or (age >= divide_at_sentence_after
      and (age >= divide_at_line_after or words[@size - 2] is '.' | '?' | '!'))
}

inline fn Paragraph.cover(edit self, line: Line) {
  @first_frame = min(@first_frame, line.first_frame)
  @last_frame = max(@last_frame, line.last_frame)
}

inline fn Paragraph.add(edit self, edit words: [u8], text: Str) {
  words[@size..@size + text.size].copy_from(text)
  @size += text.size
}

pub simd fn Transcript.add(edit self, lines: [Line]) {
  var next: Size = 0
  loop {
    if edit @paragraph is some(open) { next += open.add_plain_lines(edit @words, lines[next..]) }
    @add_line(lines.get(next) else return)
    next += 1
  }
}

// Most lines are tidy and go on with the same paragraph. This does what `add_line` would for those
// at the start, and returns how many there were.
inline fn Paragraph.add_plain_lines(edit self, edit words: [u8], lines: [Line]) -> Size {
  var open = copy self, count: Size = 0  // The copy can stay in registers.
  while count < lines.size {
    line = lines[count]
    size = line.trimmed_size()
    if open.ends_before(words, line) or open.size + max_line_bytes > words.size { break }
    if size == 0 or line.mended_marks > 0 or line.untidy_columns() != 0 { break }

    // A branch couldn't predict which lines stayed, so those are copied too, but not counted.
    edit room = words[open.size..]
    room[..line.cells.size].copy_from(line.cells)
    room[size] = ' '
    open.size += (size + 1) * Int(line.origin is not :stayed)
    open.cover(line)
    count += 1
  }

  (@first_frame, @last_frame, @size) = (open.first_frame, open.last_frame, open.size)
  count
}

inline fn Transcript.add_line(edit self, line: Line) {
  (is_blank, has_mended_marks) = (line.trimmed_size() == 0, line.mended_marks > 0)
  if is_blank and not has_mended_marks { return }
  has_new_text = not is_blank and line.origin is not :stayed
  if has_new_text or has_mended_marks { @make_room_for(line) }

  edit paragraph = @paragraph else panic("a line that stayed was written before")
  paragraph.cover(line)
  if paragraph.size + max_line_bytes > @words.size { @words.grow_by(4 * max_line_bytes, 0) }
  if has_new_text { paragraph.spell_out(edit @words, line) }
  if has_mended_marks {
    for _ in 0..line.mended_marks { paragraph.add_mark(edit @words) }
    paragraph.add(edit @words, " ")
  }
}

// Leaves a paragraph open, ready for the line's words.
inline fn Transcript.make_room_for(edit self, line: Line) {
  if @paragraph is some(open) and not open.ends_before(@words, line) { return }

  is_speaker_change = line.speaker != (@paragraph?.speaker else no_speaker)
  @end_paragraph()
  @paragraph = Paragraph {
    speaker: line.speaker,
    is_speaker_change,
    first_frame: line.first_frame,
    last_frame: line.last_frame,
  }
}

inline fn Paragraph.add_mark(edit self, edit words: [u8]) {
  @add(edit words, replacement_character)
  @marks += 1
}

// Adds the line as UTF-8, with one space after each word.
inline fn Paragraph.spell_out(edit self, edit words: [u8], line: Line) {
  size = line.trimmed_size()
  var untidy = line.untidy_columns(), start: Width = 0
  loop {
    end = min(masks.first_set_bit(untidy), size)
    if start < end {
      words[@size..@size + line.cells.size].copy_from(rotated(line.cells, start))
      @size += end - start
    }

    if end == size { break }
    if line.cells[end] == damage_mark { @add_mark(edit words) }
    (untidy, start) = (masks.clear_first_set_bit(untidy), end + 1)
  }

  @add(edit words, " ")
}

pub simd fn Transcript.end_paragraph(edit self) {
  paragraph = @paragraph else return
  if @label is some(label) {
    @output.extend(label)
    @output.push('\t')
  }

  paragraph.write_heading(edit @output)
  @output.extend(@words[..paragraph.size - 1])
  @output.push('\n')
  @marks += paragraph.marks
  @paragraph = none
}

pub fn Transcript.clear_output(edit self) { @output.clear() }

pub fn Transcript.take_output(edit self) -> List<u8> { @output.take() }

// This has room for the largest frame numbers.
const max_heading_size = 80

inline fn Paragraph.write_heading(self, edit output: List<u8>) {
  start = output.size
  output.extend([0; max_heading_size])
  edit text = output[start..start + max_heading_size]

  seconds = @first_frame / frames_per_second
  var at = digits.write(seconds / 3600, edit text, 0, min_digits: 2)
  minutes_and_seconds = (digits.pair(seconds / 60 % 60) << 8) | (digits.pair(seconds % 60) << 32)
  text.store_le64(at, ":00:00\t ".bytes.load_le64(0) | minutes_and_seconds)
  at = digits.write(@first_frame, edit text, at + 7)
  text[at] = '-'
  at = digits.write(@last_frame, edit text, at + 1)

  columns = last_columns[@speaker][Int(@is_speaker_change)][Int(@marks > 0)]
  text[at..at + columns.text.size].copy_from(columns.text)
  output.truncate(start + at + columns.size)
}

type Columns { text: [u8; 16] = [0; 16], size: u8 = 0 }

// The end of a heading, by its speaker, whether that's a change, and whether it's damaged.
const last_columns = list_last_columns()

fn list_last_columns() -> [[[Columns; 2]; 2]; 32] {
  var all = [[[Columns {}; 2]; 2]; 32]
  for speaker in 0..32 {
    for change, arrows in ["", ">> "] {
      for damage, state in ["ok", "damaged"] {
        name = if speaker == no_speaker { "-" } else { "{arrows}S{speaker}" }
        text = "\t{name}\t{state}\t"
        edit columns = all[speaker][change][damage]
        columns.text[..text.size].copy_from(text)
        columns.size = u8(text.size)
      }
    }
  }

  all
}
