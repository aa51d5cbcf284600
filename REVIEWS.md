# Reviews

## 2027-01-08, of commit 23d9435
**No bug found.** Some cases below follow FORMAT.md and README.md, but could hurt a user.

### What was tried
- A new decoder, written from FORMAT.md and README.md after reading the model, gave the same transcripts on 4,000 generated streams, with up to a fifth of their bytes damaged, with and without `--speech-only`. Searches of those streams didn't panic. Search results were only checked on cases made by hand.
- Odd options and phrases; empty, missing and linked files; folders; odd file names; the same file or standard input twice; a full disk; closed streams; signals; and one, two and four cores.
- Pipes that stall for 130 seconds, on input, output and standard error, and the program's own output as its input.
- 100,000 file names, a 4.6 GB stream, and 800 MB of random bytes.

### For the owner to decide
Worst first. `/` ends a line, `?` is a byte that fails its check, and commands are in angle brackets.

1. **One bad padding byte can send a correction to the wrong line, which still says `ok` and `exact`.** The live stream is `<speaker 1>We owe 1000<speaker 2>It was Mondy`, 121 frames of padding, and `and it rained<revisit 2><erase 1>ay`.
   - Undamaged, it gives S1 `We owe 1000` and S2 `It was Monday and it rained`.
   - With one bad byte in the 61st frame of padding, it gives S1 `ok` `We owe 100ay` and S2 `damaged` `It was Mondy�and it rained`. "we owe 1000" is no longer found, and "we owe 100ay" is `exact`.
   - The mark counts as a character, so the pause opens no new line. The stream can't tell it from a lost character. But this is the harm in the earlier ticket about bad padding, and README.md gives no such limit. Bad padding after a full line misdirects a revisit too, by wrapping its last word. Should a mark fill a pause or wrap a word, and should a line that's corrected across a mark say `ok`?
2. **After a lost speaker command, later paragraphs name the wrong speaker and say `ok`.** `<speaker 1>Did you do it?<speaker 2>No.`, a pause, and `I was at home.`, with a real question mark and one flipped bit in each copy of the second command, gives `Did you do it?����No.` and then S1 `ok` `I was at home.`
3. **Words that were withdrawn or never aired are printed and found.** `He is guilty?<erase 6>cleared` gives `He is guilty�cleared`. `<load>The king is dead?<load>Good evening<show>` gives `The king is dead� Good evening`. In both, `?` was padding, and only the mark warns of it.
4. **`--speech-only` drops speech after a lost `]`.** `[hums? I resign [bang]` gives only `�`. A search for "I resign" exits with 1, with no word about damage. This is the open question in NOTES.md.
5. **Mending can give an `exact` result for something that wasn't said then.** For the captions `bus 2?` and `bus 24`, "bus 24" is `exact` at the first one's frames, even if that was bus 21.
6. **Files can't be told apart if their names differ only in bytes that aren't UTF-8.** The Latin-1 names `café.cap` and `cafè.cap` both print as `caf�.cap`, though standard error tells them apart. An old archive may have such names.
7. **The output file is read as an input.** Run `captions * > transcripts.txt` twice on 200 sample hours, and the file grows from 7.5 MB to about 21 MB. The rest is the transcript decoded as a stream, marked `damaged`. It does end, and standard error counts that file's marks. Should it be refused, as by `grep`?
8. **Limits that earlier tickets chose:**
   - Two flipped bits turn `pay 10` into `pay 13`, which says `ok`.
   - Bad padding in the middle one of three copies prints the line three times: `three c three c� four d three c`.
   - The caption `Order!`, sent again 20 seconds later with no clear, is written and found once.
   - `And now the weather [theme music] for today` wraps inside its description, so `--speech-only` keeps that, and "music" is `exact`.
9. **A search can be slower than README.md's "50 times",** though only on contrived input. On 20 MB of `a???`, a phrase of 32 words `a` took 17 s, and the transcript 0.11 s.

## 2027-01-08, second review, of commit c58d939
**One bug found.** The notation is as above.

### The bug
**When prepared captions wrap, a line that stays on screen is written twice, with no damage and no warning.**
- **Input:** `<load>The harbor bridge is closed by strong winds and heavy rain<show><load>strong winds and heavy rain throughout the weekend.<show>`. Viewers see `strong winds and heavy rain` in the second row, and then see it roll up to the first.
- **Right answer:** `The harbor bridge is closed by strong winds and heavy rain throughout the weekend.` SPEC.md and rule 1 of NOTES.md say that a line that stays while others roll appears once. The program gives this answer when the same rows are ended by new-line commands.
- **What it did:** `The harbor bridge is closed by strong winds and heavy rain strong winds and heavy rain throughout the weekend.`, which says `ok`, and exits with 0. "heavy rain" is found twice, and "rain strong", which nobody said, is `exact`.
- **How much:** 8,668 words, sent as wrapped captions that roll a line at a time, were printed as 17,334, in two rows or in three. With new-line commands they were printed as 8,668.
- Rows that look the same are also repeated in `<load>a/b <show><load>b/c<show>`, and in the live `Good evening /` followed by `<load>Good evening/friends<show>`.

FORMAT.md and README.md say that copies need the same length, so the program keeps to their letter if a space that nobody can see counts. I still count it as a bug: the spec's first promise fails for every line of an undamaged program, and README.md's examples of that limit are all of damage.

### What was tried
- A new search, written from the search ticket as regular expressions, agreed on 3,000 generated live streams, with 95,527 results. They had up to three phrases, heavy damage, long gaps and changes of speaker, and half used `--speech-only`.
- 10,000 streams (2.4 GB) made to crowd, wrap, revisit, overflow and mend rows, each as a transcript and a search, with and without `--speech-only`. None panicked or printed a malformed row, and the option never changed the number of marks.
- Searches of 1,500 hourly files, each given six times, for nine phrases of 1 to 64 characters took at most 1.5 times as long as the transcripts. 100 phrases at once took ten times as long.
- Output was the same under valgrind, which has no AVX-512, with `STET_CORES` up to 256, with a 256 KB stack, with 16 open files, and with standard error full or closed early. With 5, 8 or 12 open files it fails and says why. A limit on the output's size gives exit code 3.
- Files in /proc and /sys, /dev/stdin, a half-read standard input, a pipe whose writer comes late, a gzipped stream, and more forms of options and file names.

### For the owner to decide
Worst first. These all follow FORMAT.md and README.md.

1. **A caption that's loaded in one file and shown in the next is lost from both, with exit code 0.** Cut `<load>The bridge is closed`, 20 frames of padding, and `<show>` in the padding, and neither half prints anything. An archive that's cut by the hour can lose a caption at each cut. Should a caption that's still loading at the end be printed, or reported?
2. **One damaged letter in another speaker's line hides an undamaged phrase.** In `<load><speaker 1>Newsroom<speaker 2>we will<show><load><speaker 1>Newsroom<speaker 2>never give up<show>`, "we will never give up" is `exact`. With `News?oom` as the second copy, its mark stands between those words as a line of S1's, and the search finds nothing. NOTES.md has this rule.
3. **A search can't say that a file was unusable.** A gzipped copy of samples/news.cap, or a file of zeros, gives exit code 1 and no message, just as if the phrase hadn't been said.
4. **A byte that's missing, and not just wrong, can invent a speaker.** Take the first `e` of the text out of `<speaker 1>Hello there<speaker 6>I did it`, and `I did it` is S22's, as is the paragraph after it. Both say `damaged`. Later frames are out of step, so the middle of a doubled command reads as another command.
5. **A line that moves down is written again.** The captions `It is safe/to drink` and `WARNING/It is safe/to drink` print both lines twice, and say `ok`. FORMAT.md has this rule, but README.md doesn't list it as a limit.
6. **`exact` can mislead.** "we can" is `exact` in `We can't`, and "pay 1" in `pay 1.50`. "no war" is `exact` across an hour's silence between `I said no.` and `War has ended.`
