# Reviews

## 2027-01-08, of commit 23d9435
**No bug found.** Some cases below follow FORMAT.md and README.md, but could hurt a user.

### What was tried
- A new decoder, written from FORMAT.md and README.md after reading the model, gave the same transcripts on 4,000 generated streams, with up to a fifth of their bytes damaged, with and without `--speech-only`. Searches of those streams didn't panic. Search results were only checked on cases made by hand.
- Odd options and phrases; empty, missing and linked files; folders; odd file names; the same file or standard input twice; a full disk; closed streams; signals; and one, two and four cores.
- Pipes that stall for 130 seconds, on input, output and standard error, and the program's own output as its input.
- 100,000 file names, a 4.6 GB stream, and 800 MB of random bytes.

### For the owner to decide
Worst first. `/` ends a line, `?` is a byte that fails its check, and commands are in angle brackets.

1. **One bad padding byte can send a correction to the wrong line, which still says `ok` and `exact`.** The live stream is `<speaker 1>We owe 1000<speaker 2>It was Mondy`, 121 frames of padding, and `and it rained<revisit 2><erase 1>ay`.
   - Undamaged, it gives S1 `We owe 1000` and S2 `It was Monday and it rained`.
   - With one bad byte in the 61st frame of padding, it gives S1 `ok` `We owe 100ay` and S2 `damaged` `It was Mondy�and it rained`. "we owe 1000" is no longer found, and "we owe 100ay" is `exact`.
   - The mark counts as a character, so the pause opens no new line. The stream can't tell it from a lost character. But this is the harm in the earlier ticket about bad padding, and README.md gives no such limit. Bad padding after a full line misdirects a revisit too, by wrapping its last word. Should a mark fill a pause or wrap a word, and should a line that's corrected across a mark say `ok`?
2. **After a lost speaker command, later paragraphs name the wrong speaker and say `ok`.** `<speaker 1>Did you do it?<speaker 2>No.`, a pause, and `I was at home.`, with a real question mark and one flipped bit in each copy of the second command, gives `Did you do it?����No.` and then S1 `ok` `I was at home.`
3. **Words that were withdrawn or never aired are printed and found.** `He is guilty?<erase 6>cleared` gives `He is guilty�cleared`. `<load>The king is dead?<load>Good evening<show>` gives `The king is dead� Good evening`. In both, `?` was padding, and only the mark warns of it.
4. **`--speech-only` drops speech after a lost `]`.** `[hums? I resign [bang]` gives only `�`. A search for "I resign" exits with 1, with no word about damage. This is the open question in NOTES.md.
5. **Mending can give an `exact` result for something that wasn't said then.** For the captions `bus 2?` and `bus 24`, "bus 24" is `exact` at the first one's frames, even if that was bus 21.
6. **Files can't be told apart if their names differ only in bytes that aren't UTF-8.** The Latin-1 names `café.cap` and `cafè.cap` both print as `caf�.cap`, though standard error tells them apart. An old archive may have such names.
7. **The output file is read as an input.** Run `captions * > transcripts.txt` twice on 200 sample hours, and the file grows from 7.5 MB to about 21 MB. The rest is the transcript decoded as a stream, marked `damaged`. It does end, and standard error counts that file's marks. Should it be refused, as by `grep`?
8. **Limits that earlier tickets chose:**
   - Two flipped bits turn `pay 10` into `pay 13`, which says `ok`.
   - Bad padding in the middle one of three copies prints the line three times: `three c three c� four d three c`.
   - The caption `Order!`, sent again 20 seconds later with no clear, is written and found once.
   - `And now the weather [theme music] for today` wraps inside its description, so `--speech-only` keeps that, and "music" is `exact`.
9. **A search can be slower than README.md's "50 times",** though only on contrived input. On 20 MB of `a???`, a phrase of 32 words `a` took 17 s, and the transcript 0.11 s.
