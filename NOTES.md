# Notes

## Open questions
In these examples, `/` ends a line, and `�` is a bad byte.

- Should a row of nothing but marks take up room on the screen? By FORMAT.md it does, so it's taken to, though one bad padding byte can then break rule 1 or spoil a correction. If it didn't, a lost line would no longer keep the other rows in their places.
  - The captions `a/b/c/d/�` and `b/c/d/e` give `a b c d � b c d e`. With four-line captions that wait a second to be shown, and one padding byte in 10,000 bad, 1.8% of lines were repeated.
  - The captions `title/a` and `�/title/b` give `title a � title b`.
  - The live lines `for tea/people/�`, and then a correction of the line that was second from the bottom, give `for tea pety �` and not `forty people �`. If the speaker changed before the mark, `pety` is in a paragraph that says `ok`.
- Should a caption's lines be matched as a whole, so that as many as possible have stayed? They're matched one at a time, by FORMAT.md. So the captions `x/la l�/la la` and `la la/la la/y` give that line three times and not twice.
- After 30 seconds, a speech is divided where a line ends a sentence. Does a line still end one when its first copy's marks follow it, as in `It rained. �`? It's taken not to, just as when those marks are a later copy's.
- If one speaker's prepared line stays on screen for several of the next speaker's captions, should the first speaker's paragraph last until that line leaves? It's taken not to. A later copy only lengthens the latest paragraph, and only if that has the same speaker, even if the line's words are in an earlier one. The alternative is to hold back every later paragraph until the line leaves, which for a title could be hours.

## Rules that must always hold
1. A line that stays on screen while others roll appears once in the transcript, even with a little damage in its copies.
2. A damaged character is always marked.
3. A doubled command acts once.
4. The text and frame numbers match a plain decoder's exactly.
5. Nothing that viewers were left to read is missing, and it's in the order that they read it.
6. Matching the copies of a line loses no mark and no good character.
7. Allowing for damage never changes the transcript of a stream that has none: undamaged copies match only if they're the same.
8. Transcripts and messages come in the order that the files were given, on any number of cores.
9. A paragraph's frames come only from its own speaker's lines.

## Other rules
- A byte that fails its check may have been a character, so it's marked even in the middle of padding.
- A file that can't be read to its end still gets the transcript of the part that was read.
- A file may be opened and read before those ahead of it have been printed. Standard input, a pipe or a device is only opened and read in its turn, as by `cat`.
- If one speaker says the same line in two prepared captions, with no clear between them, it's taken to have stayed, and is written once.
- If matching shows that a line was all spaces, only its marks are written.
