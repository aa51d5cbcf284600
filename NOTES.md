# Notes

## Rules that must always hold
1. A line that stays on screen while others roll appears once in the transcript, whether it was ended or wrapped, and even with a little damage in its copies. Undamaged copies are only taken for one line if they differ in nothing but their outer spaces.
2. A damaged character is always marked, even in a line that's mended from another copy, or in a description that's left out.
3. A doubled command acts once.
4. The text and frame numbers match a plain decoder's exactly.
5. Nothing that viewers were left to read is missing, even where copies of a line are matched, or at the cut between two files. It's in the order that they read it, and under its own speaker.
6. A paragraph's frames come only from its own speaker's lines.
7. Within the eight rows, a row of nothing but marks never crowds a line off the screen, hides that a line stayed, or misdirects a revisit.
8. `--speech-only` leaves out descriptions and nothing else, even if a `]` is lost before the next `[`. It never changes how lines wrap, roll or stay, or the order and speakers of the other words.
9. A search finds every match and nothing else. So no result contradicts a good character, and one is only called `exact` if the phrase was there undamaged.
10. Damage in a later copy of another speaker's line never hides a phrase from a search, if the line is found to have stayed.
11. A search never looks like "not said" if the stream has more marks than a quarter of its bytes.
12. Transcripts, search results and messages come in the order that the files were given, on any number of cores.

## Other rules
- A file that can't be read to its end still gets the transcript, or the search results, of the part that was read, as if the stream ended there. That part can also be too damaged to search, and then both are reported.
- The missing half of a last frame counts among a stream's marks, but not among its bytes.
- A file may be opened and read before those ahead of it have been printed. Standard input is only read in its turn, like any pipe or device.
- If one speaker says the same line in two prepared captions, with no clear between them, it's taken to have stayed, and is written once.
- A line doesn't end a sentence if marks follow it, even its own first copy's, as in `It rained. �`.
- If matching shows that a line was all spaces, only its marks are written.
- The argument after `--find` is always the phrase, even if it starts with a dash.
- With `--speech-only`, descriptions are found after a line has been mended from another copy, so a bracket that was mended counts.
