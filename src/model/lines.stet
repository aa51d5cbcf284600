// The files in this folder say what a transcript has to be, following FORMAT.md and README.md. They
// take one byte at a time, keep everything, and are never built. The program is proved to match
// them, so a change to a rule starts here.
import ../line { Origin }
import ../wire { Voice, damage_mark }

pub spec data PlainLine {
  codes: List<u8>,        // Characters and damage marks.
  mended_marks: Int = 0,  // The marks that another copy's characters have replaced.
  speaker: Voice,
  origin: Origin,
  first_frame: Int,
  last_frame: Int,
}

pub spec fn marks_in(codes: [u8]) -> Int { codes.count(code => code == damage_mark) }
