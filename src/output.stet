// Writes the rows of a transcript or of a search's results, which have the same columns.
part proofs/output

import ./buffers
import ./digits
import ./model/page { as_text, time_of }
import ./wire { Voice, damage_mark, frames_per_second, no_speaker }

pub const replacement_character = "\u{fffd}"

// This has room for the largest frame numbers.
const max_heading_size = 80

// A paragraph is ok or damaged, and a search's result is exact or possible.
pub type State = ok | damaged | exact | possible

// The columns between a row's label and its text.
pub data Heading {
  first_frame: Size,
  last_frame: Size,
  speaker: Voice,
  is_speaker_change: Bool = false,
  state: State,
}

pub spec fn Heading.text(self) -> [u8] {
  times_of(@first_frame, @last_frame) + last_columns_of(@speaker, @is_speaker_change, @state)
}

spec fn times_of(first_frame: Int, last_frame: Int) -> [u8] {
  time_of(first_frame) + "\t" + signed_decimal(first_frame) + "-" + signed_decimal(last_frame)
}

spec fn last_columns_of(speaker: Int, is_speaker_change: Bool, state: State) -> [u8] {
  arrows: [u8] = if is_speaker_change { ">> " } else { "" }
  name: [u8] = if speaker == no_speaker { "-" } else { arrows + "S" + signed_decimal(speaker) }
  "\t" + name + match state {
    :ok => "\tok\t"
    :damaged => "\tdamaged\t"
    :exact => "\texact\t"
    :possible => "\tpossible\t"
  }
}

pub type Output {
  pub readonly label: Text?,
  pub readonly bytes: List<u8>,  // The rows that have been written since it was last cleared.
  pub readonly cleared: ProofOnly<List<u8>> = proof_only([]),  // All those before that.
}

// A label becomes the first column of every row. The buffer's memory is used for the rows.
pub fn Output.new(take label: Text?, take buffer: List<u8> = []) -> Output {
  claim result.label == label and result.cleared.is_empty() and result.bytes.is_empty()

  buffer.clear()
  Output { label, bytes: buffer }
}

// Every row that has been written.
pub spec fn Output.all(self) -> [u8] { @cleared + @bytes }

pub fn Output.clear(edit self) {
  @cleared = proof_only(@all())
  buffers.empty(edit @bytes)
}

pub fn Output.take_bytes(edit self) -> List<u8> {
  @cleared = proof_only(@all())
  @bytes.take()
}

spec fn Output.label_column(self) -> [u8] {
  if @label is some(label) { label + "\t" } else { "" }
}

// Writes all that comes before the row's text.
pub inline fn Output.begin_row(edit self, heading: Heading) {
  claim @bytes == old @bytes + @label_column() + heading.text()

  if @label is some(label) {
    @bytes.extend(label)
    @bytes.push('\t')
  }

  heading.write(edit @bytes)
}

// Adds text that's already in UTF-8.
pub inline fn Output.add_text(edit self, text: [u8]) { @bytes.extend(text) }

// Adds characters and damage marks, in UTF-8.
pub inline fn Output.add_codes(edit self, codes: [u8]) {
  claim @bytes == old @bytes + as_text(codes)

  if not codes.has(damage_mark) { return @bytes.extend(codes) }

  for code in codes {
    if code == damage_mark { @bytes.extend(replacement_character) } else { @bytes.push(code) }
  }
}

pub inline fn Output.end_row(edit self) { @bytes.push('\n') }

inline fn Heading.write(self, edit bytes: List<u8>) {
  claim bytes == old bytes + @text()

  start = bytes.size
  bytes.extend([0; max_heading_size])
  edit text = bytes[start..start + max_heading_size]

  at = write_times(@first_frame, @last_frame, edit text)
  spec times = text[..at]
  columns = last_columns[@speaker][Int(@is_speaker_change)][Int(@state)]
  text[at..at + columns.text.size].copy_from(columns.text)
  prove columns.are(last_columns_of(@speaker, @is_speaker_change, @state))
  prove text[..at + columns.size] == times + columns.text[..columns.size]
  bytes.truncate(start + at + columns.size)
}

// Writes the time and the frames, and returns where they end.
inline fn write_times(first_frame: Size, last_frame: Size, edit text: [u8]) -> Size {
  claim result <= text.size and text[..result] == times_of(first_frame, last_frame)

  var at = write_time(first_frame, edit text)
  at = digits.write(first_frame, edit text, at)
  text[at] = '-'
  digits.write(last_frame, edit text, at + 1)
}

// Returns where the column ends.
inline fn write_time(frame: Size, edit text: [u8]) -> Size {
  claim result <= text.size and text[..result] == time_of(frame) + "\t"

  total_seconds = frame / frames_per_second
  at = digits.write(total_seconds / 3600, edit text, 0, min_digits: 2)
  (minutes, seconds) = (total_seconds / 60 % 60, total_seconds % 60)
  word = ":00:00\t ".bytes.load_le64(0) | (digits.pair(minutes) << 8) | (digits.pair(seconds) << 32)
  text.store_le64(at, word)
  proof {
    pairs_fill_the_time(
      u64(minutes / 10),
      u64(minutes % 10),
      u64(seconds / 10),
      u64(seconds % 10),
      word,
    )
    two_digits(minutes)  // The model pads them to two digits.
    two_digits(seconds)  // The seconds are spelled just as the minutes are.
  }

  at + 7
}

type Columns { text: [u8; 24] = [0; 24], size: u8 = 0 }

spec fn Columns.are(self, text: [u8]) -> Bool { @size <= @text.size and @text[..@size] == text }

// The end of a heading, by its speaker, whether that's a change, and its state.
const last_columns = list_last_columns()

claim every speaker in 0..32 {
  every change in 0..2 {
    every state: State {
      last_columns[speaker][change][Int(state)].are(last_columns_of(speaker, change == 1, state))
    }
  }
}

fn list_last_columns() -> [[[Columns; 4]; 2]; 32] {
  var all = [[[Columns {}; 4]; 2]; 32]
  for speaker in 0..32 {
    for change, arrows in ["", ">> "] {
      for state in State.all {
        name = if speaker == no_speaker { "-" } else { "{arrows}S{speaker}" }
        text = "\t{name}\t{state.name}\t"
        edit columns = all[speaker][change][Int(state)]
        columns.text[..text.size].copy_from(text)
        columns.size = u8(text.size)
      }
    }
  }

  all
}
