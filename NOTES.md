# Notes

## Open questions about the spec
- The spec asks "how far each moved", but a wheel's position can't show whole turns, or which way
  it went round. The orrery reports the shorter way, and forward if the two are equal. So a wheel
  that's nudged by a whole turn, or nudged and put back, doesn't count as nudged. And `mars+30` is
  reported as "17 teeth back". Is that right, or should a nudge of over half a turn be refused?
- The spec doesn't mention repairs. If the orrery has been fooled, `repair` takes the wrong date as
  the game's, and only its "Cranked to" line shows it. Should it say "You fooled it!", as `read`
  does?
- The spec's 100,000 trial tamperings are taken to mean the `trials` command. A script of as many
  for `play` takes about half a minute, since it draws 200,000 pictures. Does that need to be quick?

## Rules that must always hold
1. An untouched orrery reads back the day that I set it to, and blames no wheel.
2. If I nudge at most three wheels, which is half of the six spare ones, it finds my date.
3. It then names exactly the wheels that I nudged, and how far each one moved.
4. It says that no date fits when, and only when, every date would need more than three nudges.
5. It doesn't peek: its answer depends on the wheels' positions and nothing else.
6. It never searches the calendar day by day, so 100,000 trial tamperings take seconds at most.

## Other rules that a user would notice
- `play` starts on 1969-07-20, and only greets and prompts if its input is a terminal.
- In `play`, a line with a mistake changes nothing. It's reported on standard error, the game goes
  on, and the exit code is still 0.
- In `play`, `read` leaves the wheels where they are. `repair` moves them to the date that was read,
  even a wrong one, which is then the game's date. If no date fits, it moves nothing.
- The picture has color only on a terminal, and not if NO_COLOR is set. A nudged wheel is red, and
  any other is cyan. Tooth 0 is at the top, and the wheels turn clockwise. A small nudge may not
  move a planet visibly, but the key shows it.
