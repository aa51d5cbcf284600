// The files in this folder say what a transcript has to be, following FORMAT.md and README.md. They
// take one byte at a time, keep everything, and are never built. The program is proved to match
// them, so a change to a rule starts here.
import ../line { Origin }
import ../wire { Voice, damage_mark }
import ./room { filling, taken }

pub spec data Wording {
  codes: List<u8>,        // Characters and damage marks.
  mended_marks: Int = 0,  // The marks that another copy's characters have replaced.
  speaker: Voice,
  origin: Origin,
  takes_room: Bool,  // It has had a good character, even if that's gone.
}

pub spec data PlainLine { wording: Wording, first_frame: Int, last_frame: Int }

pub spec fn marks_in(codes: [u8]) -> Int { codes.count(code => code == damage_mark) }

pub spec fn room_of(rows: [Wording]) -> [Bool] { rows.map(row => row.takes_room) }

// Between them, the two codes give exactly one good character.
pub spec fn agree(a: u8, b: u8) -> Bool {
  if a == b { a != damage_mark } else { a == damage_mark or b == damage_mark }
}

pub spec fn Wording.agrees_with(self, other: Wording) -> Bool {
  @speaker == other.speaker
    and @codes.size == other.codes.size
    and every column in 0..@codes.size { agree(@codes[column], other.codes[column]) }
}

pub spec fn Wording.matches(self, other: Wording) -> Bool {
  @agrees_with(other) and 4 * (marks_in(@codes) + marks_in(other.codes)) <= @codes.size
}

pub spec fn Wording.repeats(self, other: Wording) -> Bool {
  @speaker == other.speaker and @codes == other.codes and not @codes.has(damage_mark)
}

pub spec fn Wording.mended_by(self, other: Wording) -> Wording {
  require @codes.size == other.codes.size

  Wording {
    ..self,
    codes: range_list(0, @codes.size).map(column => {
      if @codes[column] == damage_mark { other.codes[column] } else { @codes[column] }
    }),
    mended_marks: @mended_marks + marks_in(@codes),
  }
}

// The highest row from `top` down that's an exact copy of the line, or else that matches it.
pub spec fn earlier_copy(line: Wording, rows: [Wording], top: Int) -> Int? {
  require top >= 0
  claim if result is some(row) { top <= row < rows.size and line.matches(rows[row]) }

  searched = rows[min(top, rows.size)..]
  if searched.find_where(row => line.repeats(row)) is some(found) { return top + found }
  if searched.find_where(row => line.matches(row)) is some(found) { return top + found }
  none
}

// What was on screen, the caption that replaces it, and the row below the last match.
pub spec data Captions { before: List<Wording>, after: List<Wording>, unmatched: Int = 0 }
  where unmatched >= 0

// Where the screen's rows begin that are level with this row of the caption, or lower.
pub spec fn Captions.level_with(self, row: Int) -> Int {
  require 0 <= row <= @after.size

  filling(room_of(@before), taken(room_of(@after)[..row]))
}

// A line has stayed if it has a copy in the same row or a lower one, below the last match.
pub spec fn Captions.match_row(self, row: Int) -> Captions {
  require 0 <= row < @after.size

  line = @after[row]
  found = earlier_copy(line, @before, max(@level_with(row), @unmatched)) else return self
  Captions {
    before: @before.with_item_at(found, @before[found].mended_by(line)),
    after: @after.with_item_at(row, Wording { ..line.mended_by(@before[found]), origin: :stayed }),
    unmatched: found + 1,
  }
}

// Lines are matched from the top down.
pub spec fn Captions.match_rows(self, count: Int) -> Captions {
  require count <= @after.size
  decreases count
  claim result.before.size == @before.size and result.after.size == @after.size
  claim room_of(result.before) == room_of(@before) and room_of(result.after) == room_of(@after)

  if count <= 0 { self } else { @match_rows(count - 1).match_row(count - 1) }
}
