# Reviews

## 2027-01-06, at 9e3bcf6: no bug found
All of this was tried on the built program.
- **Against a separate model** that tries every four wheels: 10,000 runs of `crank` and then
  `read --explain`, and 200 games of 300 lines. They had 0 to 10 covers, rival dates, the calendar's
  ends and the days just outside it, Jupiter's half turn, the largest nudges, wheels set twice or
  under a cover, and bad lines among good ones. Every verdict, vote, key, planet, `set` line and
  exit code agreed. So did the 22 given cases.
- **Odd input:** dates that don't exist, teeth out of range, `+5` and `007`, CR LF, a byte-order
  mark, NUL, escape codes, bytes that aren't UTF-8, and a line that arrives in pieces.
- **Odd surroundings:** a terminal with and without color, a terminal with piped output, the game
  piped into itself, a full disk, closed input or output, and a folder as input.
- **Size:** 30 million trials took 6.6 s, a script of 15,000 orders 2.5 s, and a `set` of a million
  words 2 s. `trials` ran under each number of covers, and the rates of fooling are as README.md
  says.

### For the owner to decide
- **`set` doesn't do the subtraction for a covered wheel.** This is NOTES.md's open question. After
  `cover mars`, `set mars=7` moves Mars, but only says "Mars is covered, so its move isn't shown."
  The ticket for `set` asks for the distance, and the one for covers forbids giving it away. Keeping
  the secret looks right, but a student has to uncover the wheel first to be told the move.

## 2027-01-06, at 20ae12d: no bug found
This looked where the review above didn't, again on the built program.
- **The picture:** 4,489 of them, with each wheel on every tooth, for every tooth where it could
  belong. Each planet is on its own ring, runs clockwise from the top and is never hidden, and each
  `()` and key is right.
- **Whether `trials` is a fair experiment:** 3 million trials for each of the 56 pairs of covers and
  nudges, against the exact chance of fooling it, worked out by counting rival days. Every row
  agreed, to within 2.5 standard deviations. With nothing covered, the worst is 1 in 2,100.
- **Fooling it on purpose with `set`:** all 848 sets of up to six covers, on the first, middle and
  last days. The number of wheels that the game gives was always enough. `read` and `repair` both
  owned up, and a second `repair` didn't.
- **Secrecy:** 300 pairs of games that differed only under the covers printed the same bytes.
- **Against earlier builds,** from just before covers and just before `set`: 600 seeded tables and
  200 games of 100 lines are unchanged. README.md's examples print what it shows.
- **Options:** help, repeated or misplaced options, `--`, other ways to write a date or a number,
  the extreme seeds, fewer trials than rows, and `--nudged` at the edge of `--covered`.
- **At a terminal, or driven by a program:** Ctrl-C, Ctrl-D in mid-line, stopping and resuming, a
  hangup, pasted lines, arrow keys, the color variables, and non-blocking pipes. Memory stayed
  under 15 MB over a game of 40,000 lines.

There's nothing new for the owner to decide.
