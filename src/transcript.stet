// Joins the lines that have left the screen into timed paragraphs.
import ./line { Line }
import ./wire { Speaker, damage_mark, frames_per_second }

pub const longest_pause = 3 * frames_per_second

// A long speech is divided, so that a paragraph's time is near any word that a search finds in it.
const divide_at_sentence_after = 30 * frames_per_second
const divide_at_line_after = 60 * frames_per_second

const replacement_character = "\u{fffd}"

type Paragraph {
  speaker: Speaker?,
  is_speaker_change: Bool,
  first_frame: Size,
  last_frame: Size,
  marks: Size = 0,
}

pub type Transcript {
  label: Text?,
  paragraph: Paragraph? = none,
  words: List<u8> = [],  // The open paragraph's text. It's kept here to reuse its memory.
  pub readonly output: List<u8> = [],
  pub readonly marks: Size = 0,
}

// A label becomes the first column of every paragraph.
pub fn Transcript.new(take label: Text?) -> Transcript { Transcript { label } }

fn Paragraph.ends_before(self, words: [u8], line: Line) -> Bool {
  age = line.first_frame - @first_frame
  line.speaker != @speaker
    or line.first_frame - @last_frame > longest_pause
    or age >= divide_at_line_after
    or (age >= divide_at_sentence_after and words.last() is some('.' | '?' | '!'))
}

pub fn Transcript.add(edit self, line: Line) {
  codes = line.codes().trim()
  has_mended_marks = line.mended_marks > 0
  if codes.is_empty() and not has_mended_marks { return }
  has_new_text = not codes.is_empty() and line.origin is not :stayed
  if has_new_text or has_mended_marks { @make_room_for(line) }

  edit paragraph = @paragraph else panic("a line that stayed was written before")
  paragraph.first_frame = min(paragraph.first_frame, line.first_frame)
  paragraph.last_frame = max(paragraph.last_frame, line.last_frame)
  if has_new_text {
    if line.is_tidy() {
      @words.extend(codes)
    } else {
      paragraph.marks += spell_out(codes, edit @words)
    }

    if has_mended_marks { @words.push(' ') }
  }

  for _ in 0..line.mended_marks { @words.extend(replacement_character) }
  paragraph.marks += line.mended_marks
}

// Leaves a paragraph open, ready for the line's words.
fn Transcript.make_room_for(edit self, line: Line) {
  if @paragraph is some(open) and not open.ends_before(@words, line) {
    @words.push(' ')
    return
  }

  is_speaker_change = line.speaker != @paragraph?.speaker
  @end_paragraph()
  @paragraph = Paragraph {
    speaker: line.speaker,
    is_speaker_change,
    first_frame: line.first_frame,
    last_frame: line.last_frame,
  }
}

// Adds the codes as UTF-8, with one space for each run of them, and returns the number of marks.
fn spell_out(codes: [u8], edit words: List<u8>) -> Size {
  var marks: Size = 0
  for code in codes {
    if code == damage_mark {
      words.extend(replacement_character)
      marks += 1
    } else if code != ' ' or words.last() != ' ' {
      words.push(code)
    }
  }

  marks
}

pub fn Transcript.end_paragraph(edit self) {
  paragraph = @paragraph.take() else return
  if @label is some(label) {
    @output.extend(label)
    @output.push('\t')
  }

  paragraph.write_heading(edit @output)
  @output.extend(@words)
  @output.push('\n')
  @words.clear()
  @marks += paragraph.marks
}

pub fn Transcript.clear_output(edit self) { @output.clear() }

fn Paragraph.write_heading(self, edit output: List<u8>) {
  write_time(@first_frame / frames_per_second, edit output)
  output.push('\t')
  output.extend_number(@first_frame, 10)
  output.push('-')
  output.extend_number(@last_frame, 10)
  if @speaker is some(speaker) {
    output.extend(if @is_speaker_change { "\t>> S" } else { "\tS" })
    output.extend_number(speaker, 10)
  } else {
    output.extend("\t-")
  }

  output.extend(if @marks > 0 { "\tdamaged\t" } else { "\tok\t" })
}

fn write_time(seconds: Size, edit output: List<u8>) {
  for place, count in [seconds / 3600, seconds / 60 % 60, seconds % 60] {
    if place > 0 { output.push(':') }
    if count < 10 { output.push('0') }
    output.extend_number(count, 10)
  }
}
