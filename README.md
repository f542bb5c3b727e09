# Self-Correcting Orrery

A puzzle about error-correcting codes. The orrery keeps a date from 0001-01-01 to 9999-12-31 as the
day number's remainders on ten wheels, with 41, 43, 45, 47, 49, 52, 53, 59, 61 and 67 teeth. Any
four wheels determine the day, so six are spare. Nudge up to three, and from the positions alone it
recovers the date and says which wheels you moved, and how far.

    stet build -o tmp/orrery
    tmp/orrery play

`play` draws the orrery, and takes `crank 2027-01-06`, `nudge mars+3 venus-10`, `read`, `explain`,
`repair`, `show`, `help` and `quit`. It needs a font with braille characters.

The two halves also run apart, so you can see that nothing but the positions gets through:

    $ tmp/orrery crank 1969-07-20 mars+3 venus-10
    21 27 32 41 20 45 52 23 51 20
    $ tmp/orrery read 21 27 32 41 20 45 52 23 51 20
    The date is 1969-07-20 (day 718997). 8 of the 10 wheels agree.
      Venus was nudged 10 teeth back.
      Mars was nudged 3 teeth forward.

`read --explain` shows the working. The exit code is 1 if no date fits, and 2 for a mistake in the
command.

`tmp/orrery trials` scores 100,000 random tamperings of 0 to 10 wheels, in about 0.02 seconds. It
takes `--count`, `--nudged` and `--seed`.

## How it works
Take the wheels as five pairs. Three nudges spoil at most three pairs, so two pairs are whole, and
the Chinese remainder theorem gives the true day from those four wheels. There are only ten ways to
choose two pairs. The reader tries each, and accepts a day that at least seven wheels support. Any
two days differ on at least seven wheels, so only one day can win.

Heavier tampering nearly always gets "No date fits", but at random it passes for another day up to
about once in 2,000 tries. Can you fool it on purpose, with just four wheels? Here's a hint: Mercury,
Venus and Earth all come back to the same place every 41 × 43 × 45 days.

## What's proved
src/promise.stet states the first four of these in the spec's terms.
- An untouched orrery reads back its day, and blames no wheel.
- Crank to any day, and make any nudges that leave at most three wheels moved. The reading is that
  day, with exactly those wheels, and how far each moved by the shorter way.
- The reader finds no day when, and only when, every day would need more than three nudges.
- The same positions always get the same reading.
- Cranking puts each wheel on the day's remainder. A nudge moves its wheel that far, and no other.
- No positions are within three nudges of two different days.
- If a day is within three nudges of the positions, the reader names that day. Otherwise it finds
  no day. It never panics.
- The culprits are exactly the wheels that disagree with that day, and each distance is the shorter
  way from where the wheel belongs to where it is.
- In the vote that `explain` shows, each row's day is the one that its four wheels point to, and its
  votes are the wheels that agree. A day has seven votes in some row exactly if the reader names it.
- A reading takes at most 1,000 steps, so it can't search the calendar. A step is about one pass of
  a loop. The compiler also checks that the reader uses no clock, file, input or random numbers.
- Every day has a date that can be typed, and prints as the date that was typed.
- Ten numbers are taken as positions exactly if each is one of its wheel's teeth. Given those, `read`
  ends with 1 if no date fits, and otherwise 0.
- The verdict's words begin with the date of the reading, or with "No date fits" if there's none.
- In the game, only `crank`, `nudge` and `repair` change anything, and `nudge` leaves the game's date
  alone. With at most three wheels moved, `repair` keeps that date, and puts every wheel right.

## What's only tested
- The reader's speed in seconds, which date is day 0, the commands, and all that they print.
