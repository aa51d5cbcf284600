# Notes

## Open questions
- SPEC.md calls the stream invented and gives no layout or sample. FORMAT.md defines one. Does the archive already have a layout of its own?
- A prepared caption that repeats a line of the one it replaces is taken to have left that line on screen. So if one speaker says the same line in two such captions, with no clear between them, it's written once. Is that what the librarians want?
- Where "appears once" and "always marked" conflict, the mark wins: a line that's sent again is written again if either copy is damaged, since nobody can tell that they were the same.

## Rules that must always hold
1. A line that stays on screen while others roll appears once in the transcript.
2. A damaged character is always marked.
3. A doubled command acts once.
4. The text and frame numbers match a plain decoder's exactly.
5. Nothing that viewers were left to read is missing, and it's in the order that they read it.

## Other rules
- A byte that fails its check may have been a character, so it's marked even in the middle of padding.
- A file that can't be read to its end still gets the transcript of the part that was read.
