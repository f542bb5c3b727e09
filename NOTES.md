# Notes

## Open questions about the spec
None.

## Rules that must always hold
1. An untouched orrery reads back the day that I set it to, and blames no wheel.
2. If I nudge at most three wheels, which is half of the six spare ones, it finds my date.
3. It then names exactly the wheels that I nudged, and how far each one moved.
4. It says that no date fits when, and only when, every date would need more than three nudges.
5. It doesn't peek: its answer depends on the wheels' positions and nothing else.
6. It never searches the calendar day by day, so 100,000 trial tamperings take seconds at most.
   That means the `trials` command. A script for `play` needn't be as quick.
7. A repair says "You fooled it!" when, and only when, it changes the game's date, and it names the
   date that I lost.
8. With at most three wheels nudged, a repair keeps my date and puts every wheel right.
9. Every trial that `trials` counts was really put to the reader, and is scored by what the reader
   says of its wheels.

## Other rules that a user would notice
- How far a wheel moved is the shorter way round, and forward on a tie. A whole turn is no nudge,
  and nor is a nudge that's put back. No nudge is refused for being over half a turn, so `mars+30`
  is reported as "17 teeth back".
- `play` starts on 1969-07-20, and only greets and prompts if its input is a terminal.
- In `play`, a line with a mistake changes nothing. It's reported on standard error, the game goes
  on, and the exit code is still 0.
- In `play`, `read` leaves the wheels where they are. `repair` moves them to the date that was read,
  even a wrong one, which is then the game's date. If no date fits, it moves nothing.
- A repair that reads another date than the game's adds a last line, after its picture and its
  "Cranked to" line: "You fooled it! The date was really 1969-07-20." That's the game's date from
  just before the repair. The line comes even if no wheel has to move, and not on a second `repair`.
- The picture has color only on a terminal, and not if NO_COLOR is set. A nudged wheel is red, and
  any other is cyan. Tooth 0 is at the top, and the wheels turn clockwise. A small nudge may not
  move a planet visibly, but the key shows it.
