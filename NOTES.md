# Notes

## Rules that must always hold
With C wheels covered, the limit is (6 − C) / 2 nudged wheels in sight, rounded down. With seven or
more covered, nothing is within it.

1. Within the limit, the reader finds my date, names exactly the wheels in sight that I nudged and
   how far each one moved, and says where each covered wheel belongs. So an untouched orrery reads
   back its day, and blames no wheel.
2. It names a date only if at least four wheels are in sight and that date fits within the limit.
   With fewer it says "Too few wheels". Otherwise it says that no date fits when, and only when,
   every date would need more nudges than the limit.
3. It doesn't peek. Its answer depends only on which wheels are in sight and on their positions, and
   nothing that's printed while a wheel is covered depends on where that wheel stands.
4. It never searches the calendar day by day, so the `trials` command gets through 100,000
   tamperings in seconds at most. A script for `play` needn't be as quick.
5. Within the limit, a repair keeps my date, and uncovers every wheel and puts it right. A repair
   says "You fooled it!" when, and only when, it changes the game's date, even if no wheel has to
   move. That's its last line, and names the game's date from just before the repair.
6. `set` leaves the game just as nudging would: each wheel that I named is on the last tooth that I
   gave it, no other wheel has moved, and the covers and the game's date are as they were.
7. "It takes 4 wheels to fool it" gives the fewest wheels in sight that could, counted from an
   untouched orrery. For 0 to 6 covered, that's 4, 4, 3, 3, 2, 2 and 1.
8. Every trial that `trials` counts was really put to the reader, and is scored by what the reader
   says of its wheels.

## Other rules that a user would notice
- How far a wheel moved is the shorter way round, and forward on a tie, so `mars+30` is reported as
  "17 teeth back". A whole turn is no nudge, and nor is a nudge that's put back.
- `X` is as good as `x`, in `crank` and in `read`. `mars=x` is only for the `crank` command, and
  `mars=41` is only for the game's `set`.
- With too few wheels, `explain` and `read --explain` give that verdict once, and no table. The
  game's `read` adds "It's stumped, but it isn't fooled."
- `play` only greets and prompts if its input is a terminal.
- In `play`, a line with a mistake changes nothing. It's reported on standard error, the game goes
  on, and the exit code is still 0.
- Covering or uncovering a wheel twice is harmless.
- `set` replies as `show` does, and adds one line for each wheel that was named, however often, in
  wheel order. The distance is from where the wheel stood just before that order, not from where it
  belongs.
- `set` takes the numbers that the `read` command takes for that wheel, even `+5` or `007`, but not
  `x`. A bad tooth is a mistake even if a good one follows for the same wheel.
- `trials --covered C` takes 0 to 6, and nudges only wheels in sight, so a `--nudged` above 10 − C
  is a mistake.
- In the picture, tooth 0 is at the top, and the wheels turn clockwise. A small nudge may not move a
  planet visibly, but the key shows it.
- While a wheel is covered, the picture has no planet or `()` for it, its key has `x`, and the line
  under the picture counts only the nudged wheels in sight.
- The picture has color only on a terminal. NO_COLOR turns it off, unless NO_COLOR is empty. A
  nudged wheel in sight is red, and any other is cyan, even a covered one's name in the key.
