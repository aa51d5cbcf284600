// How lines become paragraphs, and how those are printed.
import ../wire { Voice, damage_mark }
import ./lines { ModelLine, marks_in }

pub spec data Passage {
  speaker: Voice,
  is_speaker_change: Bool,
  first_frame: Int,
  last_frame: Int,
  words: List<u8> = [],  // Characters and damage marks, with a space after each word.
}

pub spec data Page { ended: List<Passage> = [], open: Passage? = none }

// The codes before `end`, without any space that follows no word.
pub spec fn squeezed(codes: [u8], end: Int) -> [u8] {
  require end <= codes.size
  decreases end

  if end <= 0 { return [] }
  is_spare = codes[end - 1] == ' ' and (end == 1 or codes[end - 2] == ' ')
  squeezed(codes, end - 1) + if is_spare { [] } else { [codes[end - 1]] }
}

pub spec fn words_in(codes: [u8]) -> [u8] { squeezed(codes + [' '], codes.size + 1) }

// The text of a line that stayed has been written already. Marks that matching took out of a line
// are written together, as one word.
pub spec fn words_to_write(line: ModelLine) -> [u8] {
  text: [u8] = if line.wording.origin is :stayed { [] } else { words_in(line.wording.codes) }
  text
    + if line.wording.mended_marks > 0 {
      repeated_byte(damage_mark, line.wording.mended_marks) + [' ']
    } else {
      []
    }
}

// In UTF-8, where a mark is U+FFFD.
pub spec fn as_text(codes: [u8]) -> [u8] {
  codes.flat_map(code => if code == damage_mark { [0xef, 0xbf, 0xbd] } else { [code] })
}

pub spec fn Passage.ends_before(self, line: ModelLine) -> Bool {
  text = as_text(@words)
  ends_sentence = text.size >= 2 and text[text.size - 2] is '.' | '?' | '!'
  line.wording.speaker != @speaker
    or line.first_frame > @last_frame + 90
    or line.first_frame >= @first_frame + if ends_sentence { 900 } else { 1800 }
}

pub spec fn Passage.add(self, line: ModelLine) -> Passage {
  Passage {
    ..self,
    first_frame: min(@first_frame, line.first_frame),
    last_frame: max(@last_frame, line.last_frame),
    words: @words + words_to_write(line),
  }
}

pub spec fn Page.passages(self) -> [Passage] {
  if @open is some(open) { @ended + [open] } else { @ended }
}

pub spec fn Page.open_for(self, line: ModelLine) -> Page {
  if @open is some(open) and not open.ends_before(line) { return self }
  Page {
    ended: @passages(),
    open: Passage {
      speaker: line.wording.speaker,
      is_speaker_change: line.wording.speaker != (@open?.speaker else 0),
      first_frame: line.first_frame,
      last_frame: line.last_frame,
    },
  }
}

// A line that stayed, and has no marks, only makes the open paragraph last longer, if that's its
// speaker's.
pub spec fn Page.add(self, line: ModelLine) -> Page {
  if words_in(line.wording.codes).is_empty() and line.wording.mended_marks <= 0 { return self }
  page = if words_to_write(line).is_empty() { self } else { @open_for(line) }
  open = page.open else return page
  if open.speaker == line.wording.speaker { Page { ..page, open: open.add(line) } } else { page }
}

pub spec fn Page.add_all(self, lines: [ModelLine]) -> Page {
  last = lines.last() else return self
  @add_all(lines[..lines.size - 1]).add(last)
}

pub spec fn Passage.marks(self) -> Int { marks_in(@words) }

pub spec fn marks_of(passages: [Passage]) -> Int { passages.sum(passage => passage.marks()) }

pub spec fn time_of(frame: Int) -> [u8] {
  seconds = frame / 30
  zero_padded(seconds / 3600, 2)
    + ":"
    + zero_padded(seconds / 60 % 60, 2)
    + ":"
    + zero_padded(seconds % 60, 2)
}

pub spec fn speaker_and_state(speaker: Int, is_speaker_change: Bool, is_damaged: Bool) -> [u8] {
  arrows: [u8] = if is_speaker_change { ">> " } else { "" }
  name: [u8] = if speaker == 0 { "-" } else { arrows + "S" + signed_decimal(speaker) }
  "\t" + name + if is_damaged { "\tdamaged\t" } else { "\tok\t" }
}

pub spec fn Passage.heading(self) -> [u8] {
  time_of(@first_frame)
    + "\t"
    + signed_decimal(@first_frame)
    + "-"
    + signed_decimal(@last_frame)
    + speaker_and_state(@speaker, @is_speaker_change, @marks() > 0)
}

// The last column, which leaves out the space after the last word.
pub spec fn Passage.text(self) -> [u8] {
  text = as_text(@words)
  text[..max(text.size - 1, 0)]
}

pub spec fn Passage.printed(self, label: Text?) -> [u8] {
  first_column: [u8] = if label is some(name) { name + "\t" } else { "" }
  first_column + @heading() + @text() + "\n"
}

pub spec fn printed(passages: [Passage], label: Text?) -> [u8] {
  passages.flat_map(passage => passage.printed(label))
}
