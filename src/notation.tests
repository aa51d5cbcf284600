// How tests write lines and a report's rows as text.
//
// In every test's input, # stands for damage. A ? wouldn't do, since it can end a sentence.
import ./line { Line }
import ./wire { Voice, damage_mark, no_speaker }

pub fn codes_of(text: Str) -> List<u8> { text.bytes.replace("#", [damage_mark]) }

pub fn line_of(
  text: Str,
  first_frame: Size = 0,
  last_frame: Size = 0,
  speaker: Voice = no_speaker,
) -> Line {
  var line = Line(:live, speaker, first_frame)
  for code in codes_of(text) { line.extend([code; 32], 1) }
  line.last_frame = last_frame
  line
}

// Each row has a | in place of each tab.
pub fn rows_in(output: [u8]) -> List<Text> {
  output.lines().map(row => row.utf8_lossy().replace("\t", "|"))
}
