# Self-Correcting Orrery

A puzzle about error-correcting codes. The orrery keeps a date from 0001-01-01 to 9999-12-31 as the
day number's remainders on ten wheels, with 41, 43, 45, 47, 49, 52, 53, 59, 61 and 67 teeth. Any
four wheels determine the day, so six are spare. Nudge up to three, and from the positions alone it
recovers the date and says which wheels you moved, and how far.

    stet build -o tmp/orrery
    tmp/orrery play

`play` draws the orrery, and takes `crank 2027-01-06`, `nudge mars+3 venus-10`, `read`, `explain`,
`repair`, `show`, `help` and `quit`. It needs a font with braille characters. If you fool it, `read`
and `repair` both say so, and name the true date. After a repair, the wrong date is the game's.

The two halves also run apart, so you can see that nothing but the positions gets through:

    $ tmp/orrery crank 1969-07-20 mars+3 venus-10
    21 27 32 41 20 45 52 23 51 20
    $ tmp/orrery read 21 27 32 41 20 45 52 23 51 20
    The date is 1969-07-20 (day 718997). 8 of the 10 wheels agree.
      Venus was nudged 10 teeth back.
      Mars was nudged 3 teeth forward.

`read --explain` shows the working. The exit code is 1 if no date fits, 2 for a mistake in the
command, and 101 if the output couldn't be written.

`tmp/orrery trials` scores 100,000 random tamperings of 0 to 10 wheels, in about 0.02 seconds. It
takes `--count`, `--nudged` and `--seed`.

## How it works
Take the wheels as five pairs. Three nudges spoil at most three pairs, so two pairs are whole, and
the Chinese remainder theorem gives the true day from those four wheels. There are only ten ways to
choose two pairs. The reader tries each, and accepts a day that at least seven wheels support. Any
two days differ on at least seven wheels, so only one day can win.

Heavier tampering nearly always gets "No date fits", but at random it passes for another day up to
about once in 2,000 tries. Can you fool it on purpose, with just four wheels? Here's a hint: Mercury,
Venus and Earth all come back to the same place every 41 × 43 × 45 days.

## What's proved
The spec's promises, which src/promise.stet states in its terms:
- An untouched orrery reads back its day, and blames no wheel.
- Crank to any day, and make any nudges that leave at most three wheels moved. The reading is that
  day, with exactly those wheels, and how far each moved by the shorter way.
- The reader finds no day when, and only when, every day would need more than three nudges.
- The same positions always get the same reading.

The machine and the reader:
- Cranking puts each wheel on the day's remainder. A nudge moves its wheel that far, and no other.
- No positions are within three nudges of two different days.
- However heavy the tampering, a day that the reader names has at least seven wheels' support. The
  culprits are exactly the wheels that disagree with that day, and each distance is the shorter way
  from where the wheel belongs to where it is.
- A reading always ends, never panics, and puts at most ten days to the wheels' vote. The compiler
  also checks that the reader uses no clock, file, input or random numbers.
- In the vote that `explain` shows, each row's day is the one that its four wheels point to, and its
  votes are the wheels that agree. A day has seven votes or more in some row exactly if the reader
  names it.

The commands and the game:
- The calendar runs from 0001-01-01 to 9999-12-31, a day at a time. Every day has a date that can be
  typed, and prints as the date that was typed.
- Ten numbers are taken as positions exactly if each is one of its wheel's teeth. Given those, the
  `read` command's result is 1 if no date fits, and otherwise 0.
- A command that runs to its end has written out all that it printed, or else its result is 101.
- The verdict's words begin with the date of the reading, or with "No date fits" if there's none.
- In the game, only `crank`, `nudge` and `repair` change anything, and `nudge` leaves the game's date
  alone. With at most three wheels moved, `repair` keeps that date, and puts every wheel right.
- The reply to `repair` ends with "You fooled it!" and the date from just before, when and only when
  it changes the game's date. The rest of it is just what `show` would then give, or "No date fits".
- Every trial that `trials` counts is a new tampering whose wheels were put to the reader. It's
  scored as exact, no date or fooled by comparing that answer with the record of what was done. The
  table is made from those scores.

## What's only tested
The proofs start once the user's words have become dates, numbers, nudges and orders. Apart from the
start of the verdict and the reply to `repair`, they stop at the values that get printed. So these
rest on tests:
- Reading the command line, a nudge's words and the game's lines, and passing on the exit code.
- What each command prints, including the lines that name the culprits. A test runs `crank` and then
  `read` on generated dates and nudges, and compares the whole output with a model's.
- The wording of `explain`. Tests read the printed table back, and check each row against the
  wheels, and its winner against the verdict.
- The picture, the game's other replies, and the wording of the table from `trials`.
- How `trials` draws its tamperings and records them, and that it runs as many as you asked for.
- That the calendar needs four wheels, which is why six count as spare.
- The speed, and so that no other part of a reading searches the calendar. A script gives 100,000
  trials five seconds.

The proofs are about the source, so a script also runs the optimized reader on all 3,652,059 days,
and on every tampering of up to three wheels on the first and last of them. Other tests compare the
reader with a plain version that tries all 210 sets of four.

## What's checked as it runs
`trials` panics if any of its tamperings of up to three wheels is misread. It's proved that the
check lets no such table pass, and a test hands it misread trials and expects the panic.
