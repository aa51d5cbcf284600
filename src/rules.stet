// What's true of the model's transcripts and searches, and so of the decoder's. Each subject has a
// file in rules/. The numbers, here and there, are those of the rules in NOTES.md.
part rules/staying       // Rule 1
part rules/marks         // Rule 2
part rules/commands      // Rule 3
part rules/words         // Rule 5
part rules/frames        // Rule 6
part rules/room          // Rule 7
part rules/descriptions  // Rule 8
part rules/search        // Rules 9 and 10

// The other rules are about the program itself. Rule 4 is claimed on `Decoder.finish`, rule 11 on
// main's `transcribe` and `print_outcome`, and rule 12 on `transcribe_files` and in turns.stet.

// These hold only lemmas.
part proofs/copies
part proofs/crowding
part proofs/descriptions
part proofs/frames
part proofs/hiding
part proofs/marks
part proofs/noise
part proofs/readings
part proofs/spaces
part proofs/window

import ./model/descriptions { is_cut_off, is_described, is_description, spoken, spoken_codes }
import ./model/lines {
  Captions, ModelLine, Wording, earlier_copy, end_of, indent_of, marks_in, marks_of_line,
  marks_of_lines, match_as_they_stand, room_of, without_outer_spaces,
}
import ./model/matches {
  can_be_read, in_lower_case, is_exact_match, is_match, is_word_character, letters_in, phrase_words,
}
import ./model/page { Page, Passage, as_text, marks_of, squeezed, words_to_write }
import ./model/results { latest_speech, results_for }
import ./model/room { filling, fitting, taken }
import ./model/stream {
  event_at, frame_in, in_whole_frames, is_good_character, lines_of, transcript_of, watch, watch_all,
}
import ./model/viewer { Viewer, opened, wrap_column }
import ./wire { Command, Rows, damage_mark, padding }
