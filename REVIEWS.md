# Reviews

## 2027-01-06, at 9e3bcf6: no bug found
All of this was tried on the built program.
- **Against a separate model** that tries every four wheels: 10,000 runs of `crank` and then
  `read --explain`, and 200 games of 300 lines. They had 0 to 10 covers, rival dates, the calendar's
  ends and the days just outside it, Jupiter's half turn, the largest nudges, wheels set twice or
  under a cover, and bad lines among good ones. Every verdict, vote, key, planet, `set` line and
  exit code agreed. So did the 22 given cases.
- **Odd input:** dates that don't exist, teeth out of range, `+5` and `007`, CR LF, a byte-order
  mark, NUL, escape codes, bytes that aren't UTF-8, and a line that arrives in pieces.
- **Odd surroundings:** a terminal with and without color, a terminal with piped output, the game
  piped into itself, a full disk, closed input or output, and a folder as input.
- **Size:** 30 million trials took 6.6 s, a script of 15,000 orders 2.5 s, and a `set` of a million
  words 2 s. `trials` ran under each number of covers, and the rates of fooling are as README.md
  says.

### For the owner to decide
- **`set` doesn't do the subtraction for a covered wheel.** This is NOTES.md's open question. After
  `cover mars`, `set mars=7` moves Mars, but only says "Mars is covered, so its move isn't shown."
  The ticket for `set` asks for the distance, and the one for covers forbids giving it away. Keeping
  the secret looks right, but a student has to uncover the wheel first to be told the move.
