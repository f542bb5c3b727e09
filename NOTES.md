# Notes

## Open questions about the spec
- What should `set` say of a covered wheel? Its ticket gives each named wheel a line such as "Venus
  moved 10 teeth back, from 37 to 27.", and doesn't mention covers. That line, or "was already at",
  would give a covered wheel away, against rule 10. So for now the wheel is set and stays covered,
  and its line is always "Venus is covered, so its move isn't shown."

## Rules that must always hold
With C wheels covered, the limit is (6 − C) / 2 nudged wheels in sight, rounded down. With seven or
more covered, nothing is within it.

1. An untouched orrery reads back the day that I set it to, and blames no wheel.
2. If twice the nudged wheels in sight, plus the covered ones, come to six or less, it finds my
   date.
3. It then names exactly the wheels in sight that I nudged, and how far each one moved, and says
   where each covered wheel belongs.
4. It names a date only if four wheels are in sight and that date fits within the limit. With fewer
   it says "Too few wheels". Otherwise it says that no date fits when, and only when, every date
   would need more nudges than the limit.
5. It doesn't peek: its answer depends on which wheels are in sight, their positions and nothing
   else.
6. It never searches the calendar day by day, so 100,000 trial tamperings take seconds at most.
   That means the `trials` command. A script for `play` needn't be as quick.
7. A repair says "You fooled it!" when, and only when, it changes the game's date, and it names the
   date that I lost.
8. Within the limit, a repair keeps my date, and uncovers every wheel and puts it right.
9. Every trial that `trials` counts was really put to the reader, and is scored by what the reader
   says of its wheels.
10. Nothing that's printed while a wheel is covered depends on where that wheel stands.
11. "It takes 4 wheels to fool it" gives the fewest wheels in sight that could, counted from an
    untouched orrery. For 0 to 6 covered, that's 4, 4, 3, 3, 2, 2 and 1.
12. After `set`, each wheel that I named is on the tooth that I gave it. No other wheel has moved,
    and the game's date is as it was.
13. Setting a wheel leaves the game just as nudging it to that tooth would.

## Other rules that a user would notice
- How far a wheel moved is the shorter way round, and forward on a tie. A whole turn is no nudge,
  and nor is a nudge that's put back. No nudge is refused for being over half a turn, so `mars+30`
  is reported as "17 teeth back".
- `play` starts on 1969-07-20, and only greets and prompts if its input is a terminal.
- In `play`, a line with a mistake changes nothing. It's reported on standard error, the game goes
  on, and the exit code is still 0.
- In `play`, `read` leaves the wheels where they are. `repair` uncovers all ten and moves them to
  the date that was read, even a wrong one, which is then the game's date. If it reads no date, it
  prints the verdict and changes nothing.
- In `play`, a covered wheel keeps its position and can still be nudged or set. Covering or
  uncovering it twice is harmless, and `crank` uncovers every wheel. `mars=x` is only for the
  `crank` command, and `mars=41` is only for the game's `set`.
- `set` replies as `show` does, and adds a line for each wheel that was named, in wheel order. The
  distance is from where the wheel stood just before that order, not from where it belongs.
- `set` takes the numbers that the `read` command takes for that wheel, even `+5` or `007`, but not
  `x`. If a wheel is named twice, its last tooth counts and it gets one line, but a bad tooth is a
  mistake even if a good one follows.
- While a wheel is covered, the picture has no planet or `()` for it, its key has `x`, and the line
  under the picture counts only the nudged wheels in sight.
- With too few wheels, `explain` and `read --explain` give that verdict once, and no table. The
  game's `read` adds "It's stumped, but it isn't fooled."
- `X` is as good as `x`, in `crank` and in `read`.
- `trials --covered C` takes 0 to 6, draws the covered wheels afresh for each trial, and nudges only
  wheels in sight, so a `--nudged` above 10 − C is a mistake. With none covered, a seed gives the
  table that it always has.
- A repair that reads another date than the game's adds a last line, after its picture and its
  "Cranked to" line: "You fooled it! The date was really 1969-07-20." That's the game's date from
  just before the repair. The line comes even if no wheel has to move, and not on a second `repair`.
- The picture has color only on a terminal, and not if NO_COLOR is set. A nudged wheel in sight is
  red, and any other is cyan, even a covered one's name in the key. Tooth 0 is at the top, and the
  wheels turn clockwise. A small nudge may not move a planet visibly, but the key shows it.
