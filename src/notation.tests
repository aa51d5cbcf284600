// How tests write lines, streams and a report's rows as text.
//
// In every test's input, # stands for damage. A ? wouldn't do, since it can end a sentence.
import ./line { Line }
import ./wire { Voice, damage_mark, no_speaker }

pub fn codes_of(text: Str) -> List<u8> { text.bytes.replace("#", [damage_mark]) }

pub fn line_of(
  text: Str,
  first_frame: Size = 0,
  last_frame: Size = 0,
  speaker: Voice = no_speaker,
) -> Line {
  var line = Line(:live, speaker, first_frame)
  for code in codes_of(text) { line.extend([code; 32], 1) }
  line.last_frame = last_frame
  line
}

// Each row has a | in place of each tab.
pub fn rows_in(output: [u8]) -> List<Text> {
  output.lines().map(row => row.utf8_lossy().replace("\t", "|"))
}

// A script is a stream that's written as text, in which a / ends a line. No check bits are added,
// so it only uses the characters that pass their check as they are, such as those of "sunny days".
pub fn stream_of(script: Str) -> List<u8> {
  script.bytes.replace("/", new_line).replace("#", [bad_byte])
}

const bad_byte: u8 = 0x3f  // It has six one bits.

// A script has just one copy of each command, which is the one that needs no check bit.
pub const roll_2 = "\u{1}\u{2}"
pub const load = "\u{2}\u{1}"
pub const show = "\u{13}\u{1}"
pub const clear = "\u{4}\u{1}"
const new_line = "\u{15}\u{1}"
pub const speaker_1 = "\u{16}\u{1}"
pub const speaker_2 = "\u{16}\u{2}"
pub const speaker_4 = "\u{16}\u{4}"
pub const erase_1 = "\u{7}\u{1}"
pub const erase_4 = "\u{7}\u{4}"
pub const revisit_2 = "\u{8}\u{2}"

// Without its check bit, a command's other copy has one damaged byte.
pub const other_speaker_1 = "\u{6}\u{1}"
pub const other_erase_1 = "\u{17}\u{1}"

// The script that loads and shows each of these in turn.
pub fn shown(captions: [Str]) -> Text { captions.map(lines => "{load}{lines}{show}").join("") }
