# Notes

## Open questions
- Should two rows of nothing but spaces match when their lengths differ? Without their outer spaces they're the same, so they do. Such a match adds no text, but later lines are only matched below it. With `/` between lines and `_` for a space, the captions `a/b/__` and `_/b/c` give `a b b c`, as if the screen had rolled by two rows. If blank rows never matched, `b` would be written once.

## Rules that must always hold
1. A line that stays on screen while others roll appears once in the transcript, whether it was ended or wrapped, and even with a little damage in its copies.
2. A damaged character is always marked, even in a description that's left out.
3. A doubled command acts once.
4. The text and frame numbers match a plain decoder's exactly.
5. Nothing that viewers were left to read is missing, even at the cut between two files, and it's in the order that they read it. With `--speech-only`, only descriptions are left out, even if a `]` is lost before the next `[`, and the other words keep their order and their speakers.
6. Matching the copies of a line loses no mark and no good character.
7. Allowing for damage never changes the transcript of a stream that has none: undamaged copies match only if they differ in nothing but their outer spaces.
8. Transcripts, search results and messages come in the order that the files were given, on any number of cores.
9. A paragraph's frames come only from its own speaker's lines.
10. Within the eight rows, a row of nothing but marks never crowds a line off the screen, hides that a line stayed, or misdirects a revisit.
11. A search finds every match and nothing else, so no result contradicts a good character.
12. A result is only called `exact` if the phrase was there undamaged.
13. Descriptions are on the screen like any other text, so `--speech-only` never changes how lines wrap, roll or stay. Without it, nothing is taken for a description.
14. A search never looks like "not said" if the stream has more marks than a quarter of its bytes.
15. Damage in a later copy of another speaker's line never hides a phrase from a search, if the line is found to have stayed.

## Other rules
- A byte that fails its check may have been a character, so it's marked even in the middle of padding.
- A file that can't be read to its end still gets the transcript, or the search results, of the part that was read, as if the stream ended there. That part can also be too damaged to search, and then both are reported.
- The missing half of a last frame counts among a stream's marks, but not among its bytes.
- A file may be opened and read before those ahead of it have been printed. Standard input, a pipe or a device is only opened and read in its turn, as by `cat`.
- If one speaker says the same line in two prepared captions, with no clear between them, it's taken to have stayed, and is written once.
- A line doesn't end a sentence if marks follow it, even its own first copy's, as in `It rained. �`.
- If matching shows that a line was all spaces, only its marks are written.
- The argument after `--find` is always the phrase, even if it starts with a dash.
- A line of nothing but marks has a speaker like any other, so a match can't cross one of another speaker's, unless it's the marks of a later copy.
- With `--speech-only`, descriptions are found after a line has been mended from another copy, so a bracket that was mended counts.
