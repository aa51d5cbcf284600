// Joins the lines that have left the screen into timed paragraphs.
part proofs/transcript

import masks
import ./line {
  Line, Width, is_trimmed_size, is_untidy, model_lines, rotated, tidy_columns_are_copied,
  trailing_spaces_become_one,
}
import ./model/lines { ModelLine, marks_in }
import ./model/page {
  Page, Passage, as_text, marks_of, printed, squeezed, words_in, words_to_write,
}
import ./output { Heading, Output, replacement_character }
import ./wire { Voice, damage_mark, frames_per_second, no_speaker }

pub const longest_pause = 3 * frames_per_second

// A long speech is divided, so that a paragraph's time is near any word that a search finds in it.
const divide_at_sentence_after = 30 * frames_per_second
const divide_at_line_after = 60 * frames_per_second

// A line can't add more than this to a paragraph, even with a row that's copied past its end.
const max_line_bytes = 256

type Paragraph {
  speaker: Voice,
  is_speaker_change: Bool,
  first_frame: Size,
  last_frame: Size,
  marks: Size = 0,
  size: Size = 0,  // How many bytes of the transcript's `words` it has.
  codes: ProofOnly<List<u8>> = proof_only([]),  // What those bytes spell.
}

spec fn Paragraph.modeled(self) -> Passage {
  Passage {
    speaker: @speaker,
    is_speaker_change: @is_speaker_change,
    first_frame: @first_frame,
    last_frame: @last_frame,
    words: @codes,
  }
}

spec fn Paragraph.is_spelled_in(self, words: [u8]) -> Bool {
  @size <= words.size and words[..@size] == as_text(@codes) and @marks == marks_in(@codes)
}

spec fn Paragraph.with_codes(self, codes: [u8]) -> Passage {
  Passage { ..@modeled(), words: @codes + codes }
}

pub type Transcript {
  paragraph: Paragraph? = none,
  words: List<u8> = [],  // The open paragraph's text, with a space after each word, and then room.
  pub readonly marks: Size = 0,
  ended: ProofOnly<List<Passage>> = proof_only([]),
}
  claim @marks == marks_of(@ended)
  claim if @paragraph is some(open) { open.is_spelled_in(@words) }

pub spec fn Transcript.page(self) -> Page {
  Page { ended: @ended, open: if @paragraph is some(open) { open.modeled() } else { none } }
}

// The output is just what the model prints.
pub spec fn Transcript.has_written(self, output: Output) -> Bool {
  output.all() == printed(@ended, output.label)
}

pub fn Transcript.new() -> Transcript {
  claim result.page() == Page {}

  Transcript {}
}

inline fn Paragraph.ends_before(self, words: [u8], line: Line) -> Bool {
  proved require @is_spelled_in(words)
  claim result == @modeled().ends_before(line.modeled())

  age = line.first_frame - @first_frame
  line.speaker != @speaker
    or line.first_frame - @last_frame > longest_pause
    or (age >= divide_at_sentence_after
      and (age >= divide_at_line_after or words[@size - 2] is '.' | '?' | '!'))
}

inline fn Paragraph.cover(edit self, line: Line) {
  @first_frame = min(@first_frame, line.first_frame)
  @last_frame = max(@last_frame, line.last_frame)
}

inline fn Paragraph.add_space(edit self, edit words: [u8]) {
  proved require @is_spelled_in(words)
  claim @is_spelled_in(words) and @modeled() == (old self).with_codes([' '])

  words[@size] = ' '
  @size += 1
  @codes = proof_only(@codes + [' '])
}

pub simd fn Transcript.add(edit self, lines: [Line], edit output: Output) {
  proved require @has_written(output)
  claim @page() == (old self).page().add_all(model_lines(lines)) and @has_written(output)

  spec all = model_lines(lines)
  var next: Size = 0
  loop {
    invariant next <= lines.size and @page() == (old self).page().add_all(all[..next])

    count = @add_tidy_lines(lines[next..])
    proof {
      prove all[..next + count] == all[..next] + model_lines(lines[next..])[..count]
      lines_can_come_in_parts((old self).page(), all[..next], model_lines(lines[next..])[..count])
    }

    next += count
    @add_line(lines.get(next) else return, edit output)
    next += 1
  }
}

// Most lines are tidy and go on with the same paragraph. This does what `add_line` would for those
// at the start, and returns how many there were.
inline fn Transcript.add_tidy_lines(edit self, lines: [Line]) -> Size {
  claim result <= lines.size and @page() == (old self).page().add_all(model_lines(lines)[..result])

  edit paragraph = @paragraph else return 0
  edit words = @words[..]
  spec (before, all) = ((old self).page(), model_lines(lines))
  var open = copy paragraph, count: Size = 0  // The copy can stay in registers.
  while count < lines.size {
    invariant Page { ..before, open: open.modeled() } == before.add_all(all[..count])

    line = lines[count]
    size = line.trimmed_size()
    if open.ends_before(words, line) or open.size + max_line_bytes > words.size { break }
    if size == 0 or line.mended_marks > 0 or line.untidy_columns() != 0 { break }

    proof trailing_spaces_become_one(line.codes(), size)
    prove before.add_all(all[..count + 1])
      == Page { ..before, open: open.modeled().add(line.modeled()) }
    open.add_tidy_line(edit words, line, size)
    count += 1
  }

  // Storing the whole copy would tie up registers for the fields that haven't changed.
  (paragraph.first_frame, paragraph.last_frame) = (open.first_frame, open.last_frame)
  (paragraph.size, paragraph.codes) = (open.size, open.codes)
  count
}

// A branch couldn't predict which lines stayed, so those are copied too, but not counted.
inline fn Paragraph.add_tidy_line(edit self, edit words: [u8], line: Line, size: Width) {
  proved require @is_spelled_in(words), is_trimmed_size(line.codes(), size), size > 0
  proved require line.mended_marks == 0, every k in 0..size { not is_untidy(line.codes(), k) }
  claim @is_spelled_in(words) and @modeled() == (old self).modeled().add(line.modeled())

  edit room = words[@size..]
  room[..line.cells.size].copy_from(line.cells)
  room[size] = ' '
  @size += (size + 1) * Int(line.origin is not :stayed)
  proof a_tidy_line_is_its_own_text(line.codes(), size)
  @codes = proof_only(@codes + words_to_write(line.modeled()))
  @cover(line)
}

inline fn Transcript.add_line(edit self, line: Line, edit output: Output) {
  proved require @has_written(output)
  claim @page() == (old self).page().add(line.modeled()) and @has_written(output)

  (is_blank, has_mended_marks) = (line.trimmed_size() == 0, line.mended_marks > 0)
  proof trailing_spaces_become_one(line.codes(), line.trimmed_size())
  if is_blank and not has_mended_marks { return }
  has_new_text = not is_blank and line.origin is not :stayed
  if has_new_text or has_mended_marks { @make_room_for(line, edit output) }

  edit paragraph = @paragraph else panic("a line that stayed was written before")
  if paragraph.speaker != line.speaker { return }  // It stayed while someone else spoke.
  paragraph.cover(line)
  if paragraph.size + max_line_bytes > @words.size { @words.grow_by(4 * max_line_bytes, 0) }
  if has_new_text { paragraph.spell_out(edit @words, line) }
  if has_mended_marks { paragraph.add_word_of_marks(edit @words, line.mended_marks) }
}

// Leaves a paragraph open, ready for the line's words.
inline fn Transcript.make_room_for(edit self, line: Line, edit output: Output) {
  proved require @has_written(output)
  claim @page() == (old self).page().open_for(line.modeled()) and @has_written(output)

  if @paragraph is some(open) and not open.ends_before(@words, line) { return }

  is_speaker_change = line.speaker != (@paragraph?.speaker else no_speaker)
  @end_paragraph(edit output)
  @paragraph = Paragraph {
    speaker: line.speaker,
    is_speaker_change,
    first_frame: line.first_frame,
    last_frame: line.last_frame,
  }
}

inline fn Paragraph.add_mark(edit self, edit words: [u8]) {
  proved require @is_spelled_in(words)
  claim @is_spelled_in(words) and @modeled() == (old self).with_codes([damage_mark])

  words[@size..@size + replacement_character.size].copy_from(replacement_character)
  @size += replacement_character.size
  @marks += 1
  @codes = proof_only(@codes + [damage_mark])
}

inline fn Paragraph.add_word_of_marks(edit self, edit words: [u8], count: Int) {
  proved require @is_spelled_in(words), count >= 0
  claim @is_spelled_in(words)
  claim @modeled() == (old self).with_codes(repeated_byte(damage_mark, count) + [' '])

  for done in 0..count {
    invariant @modeled() == (old self).with_codes(repeated_byte(damage_mark, done))

    @add_mark(edit words)
  }

  @add_space(edit words)
}

inline fn Paragraph.add_columns(edit self, edit words: [u8], line: Line, start: Width, end: Width) {
  proved require @is_spelled_in(words), start <= end <= line.size
  proved require every column in start..end { line.cells[column] != damage_mark }
  claim @is_spelled_in(words) and @modeled() == (old self).with_codes(line.codes()[start..end])

  if start == end { return }
  words[@size..@size + line.cells.size].copy_from(rotated(line.cells, start))
  @size += end - start
  spec added = line.codes()[start..end]
  @codes = proof_only(@codes + added)
}

// Adds the line as UTF-8, with one space after each word.
inline fn Paragraph.spell_out(edit self, edit words: [u8], line: Line) {
  proved require @is_spelled_in(words), not words_in(line.codes()).is_empty()
  claim @is_spelled_in(words) and @modeled() == (old self).with_codes(words_in(line.codes()))

  size = line.trimmed_size()
  proof trailing_spaces_become_one(line.codes(), size)
  var untidy = line.untidy_columns(), start: Width = 0
  loop {
    invariant start <= size and @is_spelled_in(words)
    invariant @modeled() == (old self).with_codes(squeezed(line.codes(), start))
    invariant every k in 0..64 {
      has_bit(untidy, k) == (k >= start and is_untidy(line.codes(), k))
    }

    end = min(masks.first_set_bit(untidy), size)
    proof tidy_columns_are_copied(line.codes(), start, end)
    @add_columns(edit words, line, start, end)
    if end == size { break }
    if line.cells[end] == damage_mark { @add_mark(edit words) }
    (untidy, start) = (masks.clear_first_set_bit(untidy), end + 1)
  }

  @add_space(edit words)
}

pub simd fn Transcript.end_paragraph(edit self, edit output: Output) {
  proved require @has_written(output)
  claim @page() == Page { ended: (old self).page().passages() } and @has_written(output)

  paragraph = @paragraph else return
  output.begin_row(paragraph.heading())
  output.add_text(@words[..paragraph.size - 1])
  output.end_row()
  @marks += paragraph.marks
  @paragraph = none
  @ended = proof_only(@ended + [paragraph.modeled()])
}

inline fn Paragraph.heading(self) -> Heading {
  proved require @marks == marks_in(@codes)
  claim result.text() == @modeled().heading()

  Heading {
    first_frame: @first_frame,
    last_frame: @last_frame,
    speaker: @speaker,
    is_speaker_change: @is_speaker_change,
    state: if @marks > 0 { :damaged } else { :ok },
  }
}
