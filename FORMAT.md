# The caption stream

A stream is a sequence of two-byte frames, 30 to the second, numbered from 0. It has no header.

## Bytes
The top bit of a byte is its check bit, which makes the number of one bits odd. The other seven are its code.

| Code | Meaning |
|-|-|
| `00` | Padding, which is the byte `80` |
| `01` to `1F` | Half of a command |
| `20` to `7E` | An ASCII character |
| `7F` | Not used |

Outside a command, each byte is read by itself. Padding is skipped, and a character that passes its check is typed. Any other byte is typed as a *damage mark*, and so is the missing half of a last frame.

## Commands
A command fills a frame: an operation, and then its argument. It's sent again in the very next frame, with `10` added to the operation's code to tell the repeat from a new command.

| Operation | Argument | Name | Effect |
|-|-|-|-|
| `01` | 1 to 4 | roll | Text is live, in a window of that many rows. A prepared caption leaves the screen. |
| `02` | 1 | load | Text goes into a new prepared caption, out of sight. |
| `03` | 1 | show | The prepared caption replaces the screen. Text is then live, in four rows. |
| `04` | 1 | clear | Empties the screen. A caption that's being loaded isn't touched. |
| `05` | 1 | new line | Ends the line. |
| `06` | 1 to 31 | speaker | Ends the line. The lines that follow are that speaker's. |
| `07` | 1 to 31 | erase | Removes that many characters from the end of the line, or as many as it has. |
| `08` | 1 to 4 | revisit | Goes to the end of that live line, counted from the bottom. If there's none, or a caption is being loaded, it ends the line. |

Roll, load and show also end the line, except that show does nothing unless a caption is being loaded.

A command acts at the frame of its first whole copy. The other copy is skipped if it's whole, or if one byte is right and the other fails its check. Anything worse might have been text, so it's read byte by byte, as an unknown command is.

## The screen
The screen has four rows of 32 characters. A stream starts live, in all four rows, with no known speaker.

- **Room.** A row *takes room* from its first good character on, whether that's typed or brought by wrapping. A space is a good character, and a row keeps its room whatever is erased. Until then it isn't counted in the live window, among a caption's four lines, by a revisit, or in the row numbers that decide staying. In all else it's a line. With such rows included, the screen and a caption that's being loaded each hold eight rows at most.
- **Rolling.** After a line ends, the next character opens a line at the bottom. If a row begins to take room in a full window, or a ninth row is opened, rows roll off at that frame. They leave from the top, and no more of them than must. Live text also opens a line when more than 90 frames have passed since the last character, erase or revisit.
- **Wrapping.** A character that doesn't fit opens a line just below, for the same speaker. Unless it's a space, it takes along whatever follows the full line's last space.
- **Correcting.** An erase stops at a damage mark. The mark may stand for padding or a lost command, so nobody knows what the erase was meant to remove.
- **Staying.** When a caption is shown, a line of it has *stayed* if it matches a line on the screen, in the same row from the top or a lower one. Lines are matched from the top down, each below the last match. Among those rows, the highest exact, undamaged match wins, or else the highest match.
- **Matching.** Two copies match if they have the same speaker and length, no column holds two different good characters or two marks, and their marks together are at most a quarter of that length. Two that don't match as they stand are compared again, by the same rule, without the spaces at their starts and ends, and undamaged copies that match this way count as exact. Between them they give the whole line, which has no damage, and later copies are compared with that. Each copy keeps its own outer spaces.
- **Abandoning.** A caption that's still being loaded at a roll or a load was never on air, and is dropped. But if it has a damage mark, which may be its lost show, it's shown then.
- **Ending.** A caption that's still being loaded when the stream ends is shown at the last frame, damaged or not, since its show may be in the next file.
- **Overflowing.** If a fifth row of a prepared caption begins to take room, or a ninth row is opened, the caption is shown at once without that row. Loading goes on in a new one, which has the whole row.

A live line lasts from the frame that opened it to the last frame that typed or erased in it. A prepared line lasts from the frame that showed it to the one that removed it, or the stream's last.
