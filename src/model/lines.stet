// The files in this folder say what a transcript has to be, following FORMAT.md and README.md. They
// take one byte at a time, keep everything, and are never built. The program is proved to match
// them, so a change to a rule starts here.
import ../line { Origin }
import ../wire { Voice, damage_mark }
import ./room { filling, taken }

pub spec data Wording {
  codes: List<u8>,        // Characters and damage marks.
  mended_marks: Int = 0,  // The marks that another copy's characters have replaced.
  speaker: Voice,
  origin: Origin,
  takes_room: Bool,  // It has had a good character, even if that's gone.
}

pub spec data ModelLine { wording: Wording, first_frame: Int, last_frame: Int }

pub spec fn marks_in(codes: [u8]) -> Int { codes.count(code => code == damage_mark) }

pub spec fn marks_of_line(wording: Wording) -> Int {
  marks_in(wording.codes) + wording.mended_marks
}

pub spec fn marks_of_lines(lines: [ModelLine]) -> Int {
  lines.sum(line => marks_of_line(line.wording))
}

pub spec fn room_of(rows: [Wording]) -> [Bool] { rows.map(row => row.takes_room) }

// How many spaces the codes begin with.
pub spec fn indent_of(codes: [u8]) -> Int {
  claim 0 <= result <= codes.size and (result == codes.size or codes[result] != ' ')
  claim every column in 0..result { codes[column] == ' ' }

  if codes.first() == ' ' { 1 + indent_of(codes[1..]) } else { 0 }
}

// Where the spaces at their end begin.
pub spec fn end_of(codes: [u8]) -> Int {
  claim 0 <= result <= codes.size and (result == 0 or codes[result - 1] != ' ')
  claim every column in result..codes.size { codes[column] == ' ' }

  if codes.last() == ' ' { end_of(codes[..codes.size - 1]) } else { codes.size }
}

pub spec fn without_outer_spaces(codes: [u8]) -> [u8] {
  codes[min(indent_of(codes), end_of(codes))..end_of(codes)]
}

// Between them, the two codes give exactly one good character.
pub spec fn agree(a: u8, b: u8) -> Bool {
  if a == b { a != damage_mark } else { a == damage_mark or b == damage_mark }
}

pub spec fn match_as_they_stand(a: [u8], b: [u8]) -> Bool {
  a.size == b.size
    and (every column in 0..a.size { agree(a[column], b[column]) })
    and 4 * (marks_in(a) + marks_in(b)) <= a.size
}

pub spec fn Wording.matches(self, other: Wording) -> Bool {
  @speaker == other.speaker
    and (match_as_they_stand(@codes, other.codes)
      or match_as_they_stand(without_outer_spaces(@codes), without_outer_spaces(other.codes)))
}

pub spec fn Wording.repeats(self, other: Wording) -> Bool {
  @speaker == other.speaker
    and without_outer_spaces(@codes) == without_outer_spaces(other.codes)
    and not @codes.has(damage_mark)
}

// How many columns further right a matching copy has the same characters.
pub spec fn shift_between(codes: [u8], other: [u8]) -> Int {
  if match_as_they_stand(codes, other) { 0 } else { indent_of(other) - indent_of(codes) }
}

// Only the marks change, so each copy keeps its own outer spaces.
pub spec fn Wording.mended_by(self, other: Wording) -> Wording {
  require @matches(other)

  shift = shift_between(@codes, other.codes)
  Wording {
    ..self,
    codes: range_list(0, @codes.size).map(column => {
      if @codes[column] == damage_mark { other.codes[column + shift] } else { @codes[column] }
    }),
    mended_marks: @mended_marks + marks_in(@codes),
  }
}

// The highest row from `top` down that's an exact copy of the line, or else that matches it.
pub spec fn earlier_copy(line: Wording, rows: [Wording], top: Int) -> Int? {
  require top >= 0
  claim if result is some(row) { top <= row < rows.size and line.matches(rows[row]) }

  searched = rows[min(top, rows.size)..]
  if searched.find_where(row => line.repeats(row)) is some(found) { return top + found }
  if searched.find_where(row => line.matches(row)) is some(found) { return top + found }
  none
}

// What was on screen, the caption that replaces it, and the row below the last match.
pub spec data Captions { before: List<Wording>, after: List<Wording>, unmatched: Int = 0 }
  where unmatched >= 0

// Where the screen's rows begin that are level with this row of the caption, or lower.
pub spec fn Captions.level_with(self, row: Int) -> Int {
  require 0 <= row <= @after.size

  filling(room_of(@before), taken(room_of(@after)[..row]))
}

// A line has stayed if it has a copy in the same row or a lower one, below the last match.
pub spec fn Captions.match_row(self, row: Int) -> Captions {
  require 0 <= row < @after.size

  line = @after[row]
  found = earlier_copy(line, @before, max(@level_with(row), @unmatched)) else return self
  Captions {
    before: @before.with_item_at(found, @before[found].mended_by(line)),
    after: @after.with_item_at(row, Wording { ..line.mended_by(@before[found]), origin: :stayed }),
    unmatched: found + 1,
  }
}

// Lines are matched from the top down.
pub spec fn Captions.match_rows(self, count: Int) -> Captions {
  require count <= @after.size
  decreases count
  claim result.before.size == @before.size and result.after.size == @after.size
  claim room_of(result.before) == room_of(@before) and room_of(result.after) == room_of(@after)

  if count <= 0 { self } else { @match_rows(count - 1).match_row(count - 1) }
}
