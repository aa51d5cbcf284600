// Joins the lines that have left the screen into timed paragraphs.
part proofs/transcript

import masks
import ./buffers
import ./digits
import ./line { Line, Width, is_trimmed_size, is_untidy, plain_lines, rotated }
import ./model/lines { PlainLine, marks_in }
import ./model/page {
  Page, Passage, as_text, marks_of, printed, speaker_and_state, squeezed, time_of, words_in,
  words_to_write,
}
import ./wire { Voice, damage_mark, frames_per_second, no_speaker }

pub const longest_pause = 3 * frames_per_second

// A long speech is divided, so that a paragraph's time is near any word that a search finds in it.
const divide_at_sentence_after = 30 * frames_per_second
const divide_at_line_after = 60 * frames_per_second

pub const replacement_character = "\u{fffd}"

// A line can't add more than this to a paragraph, even with a row that's copied past its end.
const max_line_bytes = 256

type Paragraph {
  speaker: Voice,
  is_speaker_change: Bool,
  first_frame: Size,
  last_frame: Size,
  marks: Size = 0,
  size: Size = 0,  // How many bytes of the transcript's `words` it has.
  codes: ProofOnly<List<u8>> = proof_only([]),  // What those bytes spell.
}

spec fn Paragraph.plain(self) -> Passage {
  Passage {
    speaker: @speaker,
    is_speaker_change: @is_speaker_change,
    first_frame: @first_frame,
    last_frame: @last_frame,
    words: @codes,
  }
}

spec fn Paragraph.is_spelled_in(self, words: [u8]) -> Bool {
  @size <= words.size and words[..@size] == as_text(@codes) and @marks == marks_in(@codes)
}

spec fn Paragraph.with_codes(self, codes: [u8]) -> Passage {
  Passage { ..@plain(), words: @codes + codes }
}

pub type Transcript {
  pub readonly label: Text?,
  paragraph: Paragraph? = none,
  words: List<u8> = [],  // The open paragraph's text, with a space after each word, and then room.
  pub readonly output: List<u8>,
  pub readonly marks: Size = 0,
  pub readonly cleared: ProofOnly<List<u8>> = proof_only([]),  // All the output before this.
  ended: ProofOnly<List<Passage>> = proof_only([]),
}
  // The output is just what the model prints, and `marks` counts the marks in it.
  claim @cleared + @output == printed(@ended, @label)
  claim @marks == marks_of(@ended)
  claim if @paragraph is some(open) { open.is_spelled_in(@words) }

pub spec fn Transcript.page(self) -> Page {
  Page { ended: @ended, open: if @paragraph is some(open) { open.plain() } else { none } }
}

// A label becomes the first column of every paragraph. The buffer's memory is used for the output.
pub fn Transcript.new(take label: Text?, take buffer: List<u8> = []) -> Transcript {
  claim result.page() == Page {} and result.label == label and result.cleared.is_empty()

  buffer.clear()
  Transcript { label, output: buffer }
}

inline fn Paragraph.ends_before(self, words: [u8], line: Line) -> Bool {
  proved require @is_spelled_in(words)
  claim result == @plain().ends_before(line.plain())

  age = line.first_frame - @first_frame
  line.speaker != @speaker
    or line.first_frame - @last_frame > longest_pause
    or (age >= divide_at_sentence_after
      and (age >= divide_at_line_after or words[@size - 2] is '.' | '?' | '!'))
}

inline fn Paragraph.cover(edit self, line: Line) {
  @first_frame = min(@first_frame, line.first_frame)
  @last_frame = max(@last_frame, line.last_frame)
}

inline fn Paragraph.add_space(edit self, edit words: [u8]) {
  proved require @is_spelled_in(words)
  claim @is_spelled_in(words) and @plain() == (old self).with_codes([' '])

  words[@size] = ' '
  @size += 1
  @codes = proof_only(@codes + [' '])
}

pub simd fn Transcript.add(edit self, lines: [Line]) {
  claim @page() == (old self).page().add_all(plain_lines(lines))

  spec all = plain_lines(lines)
  var next: Size = 0
  loop {
    invariant next <= lines.size and @page() == (old self).page().add_all(all[..next])

    count = @add_plain_lines(lines[next..])
    proof {
      prove all[..next + count] == all[..next] + plain_lines(lines[next..])[..count]
      lines_can_come_in_parts((old self).page(), all[..next], plain_lines(lines[next..])[..count])
    }

    next += count
    @add_line(lines.get(next) else return)
    next += 1
  }
}

// Most lines are tidy and go on with the same paragraph. This does what `add_line` would for those
// at the start, and returns how many there were.
inline fn Transcript.add_plain_lines(edit self, lines: [Line]) -> Size {
  claim result <= lines.size and @page() == (old self).page().add_all(plain_lines(lines)[..result])

  edit paragraph = @paragraph else return 0
  edit words = @words[..]
  spec (before, all) = ((old self).page(), plain_lines(lines))
  var open = copy paragraph, count: Size = 0  // The copy can stay in registers.
  while count < lines.size {
    invariant Page { ..before, open: open.plain() } == before.add_all(all[..count])

    line = lines[count]
    size = line.trimmed_size()
    if open.ends_before(words, line) or open.size + max_line_bytes > words.size { break }
    if size == 0 or line.mended_marks > 0 or line.untidy_columns() != 0 { break }

    proof trailing_spaces_become_one(line.codes(), size)
    prove before.add_all(all[..count + 1])
      == Page { ..before, open: open.plain().add(line.plain()) }
    open.add_tidy_line(edit words, line, size)
    count += 1
  }

  // Storing the whole copy would tie up registers for the fields that haven't changed.
  (paragraph.first_frame, paragraph.last_frame) = (open.first_frame, open.last_frame)
  (paragraph.size, paragraph.codes) = (open.size, open.codes)
  count
}

// A branch couldn't predict which lines stayed, so those are copied too, but not counted.
inline fn Paragraph.add_tidy_line(edit self, edit words: [u8], line: Line, size: Width) {
  proved require @is_spelled_in(words), is_trimmed_size(line.codes(), size), size > 0
  proved require line.mended_marks == 0, every k in 0..size { not is_untidy(line.codes(), k) }
  claim @is_spelled_in(words) and @plain() == (old self).plain().add(line.plain())

  edit room = words[@size..]
  room[..line.cells.size].copy_from(line.cells)
  room[size] = ' '
  @size += (size + 1) * Int(line.origin is not :stayed)
  proof a_tidy_line_is_its_own_text(line.codes(), size)
  @codes = proof_only(@codes + words_to_write(line.plain()))
  @cover(line)
}

inline fn Transcript.add_line(edit self, line: Line) {
  claim @page() == (old self).page().add(line.plain())

  (is_blank, has_mended_marks) = (line.trimmed_size() == 0, line.mended_marks > 0)
  proof trailing_spaces_become_one(line.codes(), line.trimmed_size())
  if is_blank and not has_mended_marks { return }
  has_new_text = not is_blank and line.origin is not :stayed
  if has_new_text or has_mended_marks { @make_room_for(line) }

  edit paragraph = @paragraph else panic("a line that stayed was written before")
  if paragraph.speaker != line.speaker { return }  // It stayed while someone else spoke.
  paragraph.cover(line)
  if paragraph.size + max_line_bytes > @words.size { @words.grow_by(4 * max_line_bytes, 0) }
  if has_new_text { paragraph.spell_out(edit @words, line) }
  if has_mended_marks { paragraph.add_word_of_marks(edit @words, line.mended_marks) }
}

// Leaves a paragraph open, ready for the line's words.
inline fn Transcript.make_room_for(edit self, line: Line) {
  claim @page() == (old self).page().open_for(line.plain())

  if @paragraph is some(open) and not open.ends_before(@words, line) { return }

  is_speaker_change = line.speaker != (@paragraph?.speaker else no_speaker)
  @end_paragraph()
  @paragraph = Paragraph {
    speaker: line.speaker,
    is_speaker_change,
    first_frame: line.first_frame,
    last_frame: line.last_frame,
  }
}

inline fn Paragraph.add_mark(edit self, edit words: [u8]) {
  proved require @is_spelled_in(words)
  claim @is_spelled_in(words) and @plain() == (old self).with_codes([damage_mark])

  words[@size..@size + replacement_character.size].copy_from(replacement_character)
  @size += replacement_character.size
  @marks += 1
  @codes = proof_only(@codes + [damage_mark])
}

inline fn Paragraph.add_word_of_marks(edit self, edit words: [u8], count: Int) {
  proved require @is_spelled_in(words), count >= 0
  claim @is_spelled_in(words)
  claim @plain() == (old self).with_codes(repeated_byte(damage_mark, count) + [' '])

  for done in 0..count {
    invariant @plain() == (old self).with_codes(repeated_byte(damage_mark, done))

    @add_mark(edit words)
  }

  @add_space(edit words)
}

inline fn Paragraph.add_columns(edit self, edit words: [u8], line: Line, start: Width, end: Width) {
  proved require @is_spelled_in(words), start <= end <= line.size
  proved require every column in start..end { line.cells[column] != damage_mark }
  claim @is_spelled_in(words) and @plain() == (old self).with_codes(line.codes()[start..end])

  if start == end { return }
  words[@size..@size + line.cells.size].copy_from(rotated(line.cells, start))
  @size += end - start
  spec added = line.codes()[start..end]
  @codes = proof_only(@codes + added)
}

// Adds the line as UTF-8, with one space after each word.
inline fn Paragraph.spell_out(edit self, edit words: [u8], line: Line) {
  proved require @is_spelled_in(words), not words_in(line.codes()).is_empty()
  claim @is_spelled_in(words) and @plain() == (old self).with_codes(words_in(line.codes()))

  size = line.trimmed_size()
  proof trailing_spaces_become_one(line.codes(), size)
  var untidy = line.untidy_columns(), start: Width = 0
  loop {
    invariant start <= size and @is_spelled_in(words)
    invariant @plain() == (old self).with_codes(squeezed(line.codes(), start))
    invariant every k in 0..64 {
      has_bit(untidy, k) == (k >= start and is_untidy(line.codes(), k))
    }

    end = min(masks.first_set_bit(untidy), size)
    proof tidy_columns_are_copied(line.codes(), start, end)
    @add_columns(edit words, line, start, end)
    if end == size { break }
    if line.cells[end] == damage_mark { @add_mark(edit words) }
    (untidy, start) = (masks.clear_first_set_bit(untidy), end + 1)
  }

  @add_space(edit words)
}

pub simd fn Transcript.end_paragraph(edit self) {
  claim @page() == Page { ended: (old self).page().passages() }

  paragraph = @paragraph else return
  if @label is some(label) {
    @output.extend(label)
    @output.push('\t')
  }

  paragraph.write_heading(edit @output)
  @output.extend(@words[..paragraph.size - 1])
  @output.push('\n')
  @marks += paragraph.marks
  @paragraph = none
  @ended = proof_only(@ended + [paragraph.plain()])
}

pub fn Transcript.clear_output(edit self) {
  @cleared = proof_only(@cleared + @output)
  buffers.empty(edit @output)
}

pub fn Transcript.take_output(edit self) -> List<u8> {
  @cleared = proof_only(@cleared + @output)
  @output.take()
}

// This has room for the largest frame numbers.
pub const max_heading_size = 80

inline fn Paragraph.write_heading(self, edit output: List<u8>) {
  proved require @marks == marks_in(@codes)
  claim output == old output + @plain().heading()

  start = output.size
  output.extend([0; max_heading_size])
  edit text = output[start..start + max_heading_size]

  at = write_times(@first_frame, @last_frame, edit text)
  spec times = text[..at]
  columns = last_columns[@speaker][Int(@is_speaker_change)][Int(@marks > 0)]
  text[at..at + columns.text.size].copy_from(columns.text)
  prove columns.are(speaker_and_state(@speaker, @is_speaker_change, @marks > 0))
  prove text[..at + columns.size] == times + columns.text[..columns.size]
  output.truncate(start + at + columns.size)
}

// Writes the columns that a paragraph or a search's result begins with, and returns where they end.
pub inline fn write_times(first_frame: Size, last_frame: Size, edit text: [u8]) -> Size {
  claim result <= text.size
  claim text[..result]
    == time_of(first_frame) + "\t" + signed_decimal(first_frame) + "-" + signed_decimal(last_frame)

  var at = write_time(first_frame, edit text)
  at = digits.write(first_frame, edit text, at)
  text[at] = '-'
  digits.write(last_frame, edit text, at + 1)
}

// Returns where the column ends.
inline fn write_time(frame: Size, edit text: [u8]) -> Size {
  claim result <= text.size and text[..result] == time_of(frame) + "\t"

  total_seconds = frame / frames_per_second
  at = digits.write(total_seconds / 3600, edit text, 0, min_digits: 2)
  (minutes, seconds) = (total_seconds / 60 % 60, total_seconds % 60)
  word = ":00:00\t ".bytes.load_le64(0) | (digits.pair(minutes) << 8) | (digits.pair(seconds) << 32)
  text.store_le64(at, word)
  proof {
    pairs_fill_the_time(
      u64(minutes / 10),
      u64(minutes % 10),
      u64(seconds / 10),
      u64(seconds % 10),
      word,
    )
    two_digits(minutes)
    two_digits(seconds)  // The seconds are spelled just as the minutes are.
  }

  at + 7
}

type Columns { text: [u8; 16] = [0; 16], size: u8 = 0 }

spec fn Columns.are(self, text: [u8]) -> Bool { @size <= 16 and @text[..@size] == text }

// The end of a heading, by its speaker, whether that's a change, and whether it's damaged.
const last_columns = list_last_columns()

claim every speaker in 0..32 {
  every change in 0..2 {
    every damage in 0..2 {
      last_columns[speaker][change][damage].are(
        speaker_and_state(speaker, change == 1, damage == 1)
      )
    }
  }
}

fn list_last_columns() -> [[[Columns; 2]; 2]; 32] {
  var all = [[[Columns {}; 2]; 2]; 32]
  for speaker in 0..32 {
    for change, arrows in ["", ">> "] {
      for damage, state in ["ok", "damaged"] {
        name = if speaker == no_speaker { "-" } else { "{arrows}S{speaker}" }
        text = "\t{name}\t{state}\t"
        edit columns = all[speaker][change][damage]
        columns.text[..text.size].copy_from(text)
        columns.size = u8(text.size)
      }
    }
  }

  all
}
