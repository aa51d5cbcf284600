// Which lines a search reports, and how they're printed.
import ../wire { Voice }
import ./lines { ModelLine }
import ./matches { begins_match, has_exact_match }
import ./page { as_text, time_of, words_to_write }

// Each line's words have a space after them.
pub spec fn words_of_lines(lines: [ModelLine]) -> [u8] {
  lines.flat_map(line => words_to_write(line))
}

pub spec fn text_of(lines: [ModelLine]) -> [u8] { [' '] + words_of_lines(lines) }

pub spec fn with_line(speech: [ModelLine], line: ModelLine) -> [ModelLine] {
  if speech.last()?.wording.speaker == line.wording.speaker { speech + [line] } else { [line] }
}

// A line is searched if it adds something to the transcript, unless it's a later copy and the last
// line that was searched is another speaker's.
pub spec fn is_searched(line: ModelLine, speech: [ModelLine]) -> Bool {
  interrupts = speech.last() is some(last) and last.wording.speaker != line.wording.speaker
  not words_to_write(line).is_empty() and not (line.wording.origin is :stayed and interrupts)
}

// The lines that have been searched since their speaker last changed.
pub spec fn latest_speech(lines: [ModelLine]) -> [ModelLine] {
  last = lines.last() else return []
  earlier = latest_speech(lines[..lines.size - 1])
  if is_searched(last, earlier) { with_line(earlier, last) } else { earlier }
}

// Where the earliest match begins, of those that begin before `limit` and end after `from`.
pub spec fn earliest_start(phrases: [List<u8>], text: [u8], from: Int, limit: Int) -> Int? {
  decreases limit
  claim if result is some(start) {
    0 <= start < limit and begins_match(phrases, text, from, start)
  }

  claim every start in 0..(result else limit) { not begins_match(phrases, text, from, start) }

  if limit <= 0 { return none }
  if earliest_start(phrases, text, from, limit - 1) is some(start) { return start }
  if begins_match(phrases, text, from, limit - 1) { limit - 1 } else { none }
}

// How many lines, from the last one back, it takes to have this much text.
pub spec fn lines_for(lines: [ModelLine], size: Int) -> Int {
  claim min(1, lines.size) <= result <= lines.size

  last = lines.last() else return 0
  left = size - words_to_write(last).size
  if left <= 0 { 1 } else { 1 + lines_for(lines[..lines.size - 1], left) }
}

pub spec fn lowest_frame(lines: [ModelLine]) -> Int {
  line = lines.first() else return 0
  if lines.size == 1 { line.first_frame } else { min(line.first_frame, lowest_frame(lines[1..])) }
}

pub spec fn highest_frame(lines: [ModelLine]) -> Int {
  line = lines.first() else return 0
  if lines.size == 1 { line.last_frame } else { max(line.last_frame, highest_frame(lines[1..])) }
}

pub spec fn result_heading(first_frame: Int, last_frame: Int, speaker: Voice) -> [u8] {
  name: [u8] = if speaker == 0 { "\t-" } else { "\tS" + signed_decimal(speaker) }
  time_of(first_frame)
    + "\t"
    + signed_decimal(first_frame)
    + "-"
    + signed_decimal(last_frame)
    + name
}

pub spec fn printed_result(lines: [ModelLine], is_exact: Bool, label: Text?) -> [u8] {
  last = lines.last() else return []
  words = words_of_lines(lines)
  first_column: [u8] = if label is some(name) { name + "\t" } else { "" }
  certainty: [u8] = if is_exact { "\texact\t" } else { "\tpossible\t" }
  first_column
    + result_heading(lowest_frame(lines), highest_frame(lines), last.wording.speaker)
    + certainty
    + as_text(words[..max(words.size - 1, 0)])
    + "\n"
}

// The result for a speech's last line, or nothing if no match ends there.
pub spec fn result_for(phrases: [List<u8>], speech: [ModelLine], label: Text?) -> [u8] {
  last = speech.last() else return []
  text = text_of(speech)
  from = text.size - words_to_write(last).size
  start = earliest_start(phrases, text, from, text.size) else return []
  covered = speech[speech.size - lines_for(speech, text.size - start)..]
  printed_result(covered, has_exact_match(phrases, text, from), label)
}

pub spec fn results_for(phrases: [List<u8>], lines: [ModelLine], label: Text?) -> [u8] {
  last = lines.last() else return []
  earlier = results_for(phrases, lines[..lines.size - 1], label)
  if is_searched(last, latest_speech(lines[..lines.size - 1])) {
    earlier + result_for(phrases, latest_speech(lines), label)
  } else {
    earlier
  }
}
