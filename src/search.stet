// Looks for phrases in the lines that have left the screen, and writes a result for each line in
// which a match ends.
part proofs/search

import ./line { Line, model_lines, tidy_columns_are_copied, trailing_spaces_become_one }
import ./model/lines { ModelLine, marks_of_lines }
import ./model/matches { begins_match, has_exact_match, is_exact_match, is_match }
import ./model/page { squeezed, words_in, words_to_write }
import ./model/results {
  earliest_start, highest_frame, is_searched, latest_speech, lines_for, lowest_frame,
  printed_result, result_for, results_for, text_of, with_line, words_of_lines,
}
import ./output { Heading, Output }
import ./phrase { Finding, Phrase, covers, covers_all, is_sound, max_match_size, words_of_phrases }
import ./wire { Voice, damage_mark, no_speaker }

// Old lines are dropped once the text is this long.
const max_text_size = 2048

// A line can't add more than this to the text, even with a row that's copied or read past its end.
const max_line_size = 128

// A space, then some words with a space after each, and then room.
type Words {
  codes: [u8; max_text_size + max_line_size] = [' '; max_text_size + max_line_size],
  size: Size = 1,
}

spec fn Words.are(self, text: [u8]) -> Bool { @size <= @codes.size and @codes[..@size] == text }

spec fn Words.text(self) -> [u8] { @codes[..min(@size, @codes.size)] }

spec fn Words.end_in_a_space(self) -> Bool { 0 < @size <= @codes.size and @codes[@size - 1] == ' ' }

inline fn Words.push(edit self, code: u8) {
  claim @are((old self).text() + [code])

  @codes[@size] = code
  @size += 1
}

// Adds the line's text, with one space after each word.
inline fn Words.add_text(edit self, line: Line) {
  proved require @end_in_a_space()
  claim @are((old self).text() + words_in(line.codes())) and @end_in_a_space()

  if line.untidy_columns() == 0 {
    size = line.trimmed_size()
    @codes[@size..@size + line.cells.size].copy_from(line.cells)
    @size += size
    proof {
      trailing_spaces_become_one(line.codes(), size)
      tidy_columns_are_copied(line.codes(), 0, size)
    }

    if size > 0 { @push(' ') }
    return
  }

  for column, code in line.codes() {
    invariant @are((old self).text() + squeezed(line.codes(), column))
    invariant @end_in_a_space() == (column == 0 or line.cells[column - 1] == ' ')

    if code != ' ' or @codes[@size - 1] != ' ' { @push(code) }
  }

  if @codes[@size - 1] != ' ' { @push(' ') }
}

// Adds what the line adds to a transcript.
inline fn Words.add(edit self, line: Line) {
  proved require @end_in_a_space()
  claim @are((old self).text() + words_to_write(line.modeled())) and @end_in_a_space()

  if line.origin is not :stayed { @add_text(line) }
  if line.mended_marks == 0 { return }
  spec before = @text()
  for done in 0..Int(line.mended_marks) {
    invariant @are(before + repeated_byte(damage_mark, done))

    @push(damage_mark)
  }

  @push(' ')
}

// Some lines that follow each other.
type Span {
  size: Size,  // How much of the text they take, with the space after each.
  first_frame: Size,
  last_frame: Size,
}

spec fn Span.is_of(self, lines: [ModelLine]) -> Bool {
  @size == words_of_lines(lines).size
    and @first_frame == lowest_frame(lines)
    and @last_frame == highest_frame(lines)
}

// The latest lines since the speaker changed, including all those that a new match could begin in.
type Speech {
  speaker: Voice = no_speaker,
  lines: List<Span> = [],
  words: Words = Words {},
  said: ProofOnly<List<ModelLine>> = proof_only([]),  // The model's lines.
}
  claim @words.are(text_of(@said)) and @words.end_in_a_space() and @lines.size == @said.size
  claim every k in 0..@lines.size {
    @lines[k].size == words_to_write(@said[k]).size
      and @lines[k].first_frame == @said[k].first_frame
      and @lines[k].last_frame == @said[k].last_frame
      and @said[k].wording.speaker == @speaker
  }

// Whether the line is left out of the text that's searched.
inline fn Speech.passes_over(self, line: Line) -> Bool {
  claim result == not is_searched(line.modeled(), @said)

  // A blank line or a later copy puts nothing in the transcript but its mended marks.
  is_later_copy = line.origin is :stayed
  adds_nothing = line.mended_marks == 0 and (is_later_copy or line.trimmed_size() == 0)
  proof trailing_spaces_become_one(line.codes(), line.trimmed_size())

  // Those of another speaker's later copy would end this speech, and hide a phrase that runs on.
  adds_nothing or (is_later_copy and not @lines.is_empty() and line.speaker != @speaker)
}

// Returns how many lines, from the last one back, it takes to have this much text, and their span.
fn Speech.last_lines(self, size: Int) -> (Size, Span) {
  claim result.0 == lines_for(@said, size) and result.0 > 0
  claim result.1.is_of(@said[@said.size - result.0..]) and size <= result.1.size < @words.size
  claim @words.codes[@words.size - result.1.size..@words.size]
    == words_of_lines(@said[@said.size - result.0..])

  var first = @lines.size - 1, span = @lines[first]
  proof a_line_goes_in_front(@said, first)
  while span.size < size {
    invariant lines_for(@said, size)
      == @said.size
        - first
        + if span.size < size { lines_for(@said[..first], size - span.size) } else { 0 }
    decreases first

    first -= 1
    line = @lines[first]
    span = Span {
      size: span.size + line.size,
      first_frame: min(span.first_frame, line.first_frame),
      last_frame: max(span.last_frame, line.last_frame),
    }
  }

  proof a_text_can_be_cut(@said, first)
  (@lines.size - first, span)
}

fn Speech.drop_old_lines(edit self) {
  claim is_enough_of(@said, old @said) and text_of(@said).size > max_match_size

  (count, kept) = @last_lines(max_match_size)
  @lines.remove_range(0, @lines.size - count)
  @words.codes.copy_items(@words.size - kept.size, 1, kept.size)
  @words.size = 1 + kept.size
  @said = proof_only(@said[@said.size - count..])
}

// Returns where the line's words begin.
inline fn Speech.add(edit self, line: Line) -> Size {
  proved require not words_to_write(line.modeled()).is_empty()
  claim @said.last() == line.modeled()
    and result == @words.size - words_to_write(line.modeled()).size
  claim result > 0 and @words.codes[result - 1] == ' '
  claim has_enough_before_its_end(@said, with_line(old @said, line.modeled()))

  if line.speaker != @speaker {
    @lines.clear()
    (@speaker, @words.size, @said) = (line.speaker, 1, proof_only([]))
  }

  if @words.size > max_text_size { @drop_old_lines() }
  start = @words.size
  @words.add(line)
  @lines.push(Span {
    size: @words.size - start,
    first_frame: line.first_frame,
    last_frame: line.last_frame,
  })

  @said = proof_only(@said + [line.modeled()])
  start
}

// Writes the result for the last line.
fn Speech.write_result(self, found: Finding, edit output: Output) {
  spec covered = @said[@said.size - lines_for(@said, @words.size - found.start)..]
  claim output.bytes == old output.bytes + printed_result(covered, found.is_exact, output.label)

  (_, span) = @last_lines(@words.size - found.start)
  output.begin_row(Heading {
    first_frame: span.first_frame,
    last_frame: span.last_frame,
    speaker: @speaker,
    state: if found.is_exact { :exact } else { :possible },
  })

  output.add_codes(@words.codes[@words.size - span.size..@words.size - 1])
  output.end_row()
}

pub type Search {
  pub readonly phrases: List<Phrase>,
  speech: Speech = Speech {},
  pub readonly has_result: Bool = false,
  pub readonly marks: Size = 0,  // How many a transcript of the same lines would have.
  pub readonly history: ProofOnly<List<ModelLine>> = proof_only([]),  // Every line that it has had.
}
  claim @marks == marks_of_lines(@history)
  claim is_enough_of(@speech.said, latest_speech(@history))

// The output is just what the model prints.
pub spec fn Search.has_written(self, output: Output) -> Bool {
  output.all() == results_for(words_of_phrases(@phrases), @history, output.label)
    and @has_result == not output.all().is_empty()
}

pub fn Search.new(take phrases: List<Phrase>) -> Search {
  claim result.phrases == phrases and result.history.is_empty() and not result.has_result

  Search { phrases }
}

pub simd fn Search.add(edit self, lines: [Line], edit output: Output) {
  proved require @has_written(output)
  claim @history == old @history + model_lines(lines) and @has_written(output)

  for line in lines { @add_line(line, edit output) }
}

inline fn Search.add_line(edit self, line: Line, edit output: Output) {
  proved require @has_written(output)
  claim @history == old @history + [line.modeled()] and @has_written(output)

  @history = proof_only(@history + [line.modeled()])
  @marks += line.marks_to_write()
  if @speech.passes_over(line) { return }

  from = @speech.add(line)
  found = phrase.find(@phrases, @speech.words.codes, from, @speech.words.size)
  proof {
    enough_is_still_kept(
      (old self).speech.said,
      latest_speech(old @history),
      @speech.said,
      line.modeled(),
    )
    old_lines_change_no_result(
      words_of_phrases(@phrases),
      @speech.said,
      latest_speech(@history),
      output.label,
    )
    a_finding_is_the_models(found, words_of_phrases(@phrases), text_of(@speech.said), from)
  }

  @speech.write_result(found else return, edit output)
  @has_result = true
}
