# Self-Correcting Orrery

This is a terminal puzzle for anyone who is teaching or learning error-correcting codes. The orrery
keeps a date on ten wheels. You crank it to a date, secretly nudge up to three wheels, and hand it
back. From the positions alone, it recovers the date and says which wheels you moved, and how far.

## Crank, nudge and read
Build it with `stet build -o tmp/orrery`. Then crank it to a date with two wheels nudged, and give
the positions that it prints to `read`:

    $ tmp/orrery crank 1969-07-20 mars+3 venus-10
    21 27 32 41 20 45 52 23 51 20
    $ tmp/orrery read 21 27 32 41 20 45 52 23 51 20
    The date is 1969-07-20 (day 718997). 8 of the 10 wheels agree.
      Venus was nudged 10 teeth back.
      Mars was nudged 3 teeth forward.

The calendar runs from 0001-01-01, which is day 0, to 9999-12-31. An untouched wheel's position is
the remainder when the day's number is divided by its teeth. The positions come in this order:

| Wheel | Mercury | Venus | Earth | Mars | Ceres | Jupiter | Saturn | Uranus | Neptune | Pluto |
|-------|---------|-------|-------|------|-------|---------|--------|--------|---------|-------|
| Teeth | 41      | 43    | 45    | 47   | 49    | 52      | 53     | 59     | 61      | 67    |

Any four wheels determine the day, so six are spare.

`read --explain` shows the working. The exit code is 1 if `read` finds no date, 2 for a mistake in
the command, and 101 if the output couldn't be written.

## A cover costs one spare, and a nudge costs two
You can also cover a wheel, which hides its position from the reader. `venus=x` covers Venus, and
its position is then written `x`. In coding terms that's an erasure: the reader knows which wheel is
missing, and only has to work out where it belongs. With a secret nudge, it also has to find which
wheel is lying. So four nudges are too many for six spares:

    $ tmp/orrery read $(tmp/orrery crank 1969-07-20 venus-10 mars+3 ceres-1 pluto+5)
    No date fits: more than 3 wheels must have been nudged.

Now cover two of those same four wheels. That costs 1 + 1 + 2 + 2, which is just six:

    $ tmp/orrery crank 1969-07-20 venus-10 mars+3 ceres-1 pluto+5 venus=x pluto=x
    21 x 32 41 19 45 52 23 51 x
    $ tmp/orrery read 21 x 32 41 19 45 52 23 51 x
    The date is 1969-07-20 (day 718997). 6 of the 8 wheels in sight agree.
      Venus is covered, and belongs at 37.
      Mars was nudged 3 teeth forward.
      Ceres was nudged 1 tooth back.
      Pluto is covered, and belongs at 20.

| Wheels covered                        | 0 | 1 | 2 | 3 | 4 | 5 | 6 |
|---------------------------------------|---|---|---|---|---|---|---|
| The limit: nudges that it puts right  | 3 | 2 | 2 | 1 | 1 | 0 | 0 |
| The fewest nudges that could fool it  | 4 | 4 | 3 | 3 | 2 | 2 | 1 |

Only nudges of wheels in sight count. With six covered, no wheel is spare. With seven or more, it
has too few wheels to name any date.

## Play it as a game
`tmp/orrery play` draws the orrery, cranked to 1969-07-20, and takes one order on each line. It
needs a font with braille characters.

| Order                   | What it does                                                    |
|-------------------------|-----------------------------------------------------------------|
| `crank 2027-01-06`      | It uncovers every wheel, and turns them all to that date.       |
| `nudge mars+3 venus-10` | It moves those wheels by that many teeth.                       |
| `set mars=41`           | It turns that wheel straight to that tooth.                     |
| `cover venus pluto`     | It hides those wheels, which keep their positions.              |
| `uncover venus`         | It brings that wheel back into sight.                           |
| `read`                  | It names the date and the nudged wheels, and moves nothing.     |
| `explain`               | It shows how the reader works that out.                         |
| `repair`                | It cranks to the date that it reads, or else changes nothing.   |
| `show`                  | It draws the orrery, with `()` where a nudged wheel belongs.    |
| `help`, `quit`          | These list the orders, and end the game.                        |

If you fool it, `read` and `repair` both say so, and name the true date. After such a repair, the
wrong date is the game's.

Use `set` when you know the teeth that you want, such as a rival date's, since it does the
subtraction for you. In a new game, `set mars=41 venus=27 pluto=20` adds this under the picture:

    Venus moved 10 teeth back, from 37 to 27.
    Mars moved 3 teeth forward, from 38 to 41.
    Pluto was already at 20.

A covered wheel can be nudged or set too, and stays covered. Its line from `set` doesn't give it
away: "Venus is covered, so its move isn't shown."

## Run many trials
`tmp/orrery trials` scores 100,000 random tamperings of 0 to 10 wheels, in about 0.02 seconds.
`--count` says how many trials to run, `--nudged` how many wheels to nudge, and `--covered` how many
to cover. The wheels are drawn afresh for each trial, and `--seed` repeats an earlier run. With no
wheel to spare, `trials --covered 6` shows a single nudge fooling it more than half the time.

## How it works
Take the wheels as five pairs. Three nudges spoil at most three pairs, so two pairs are whole, and
the Chinese remainder theorem gives the true day from those four wheels. There are only ten ways to
choose two pairs. The reader tries each, and accepts a day that at least seven wheels support. Any
two days differ on at least seven wheels, so only one day can win.

With covers, the wheels in sight pair off in order, and an odd last one only votes. There are always
two more pairs than the limit, so two are still whole. A day needs as many votes as
the wheels in sight, less the limit.

With nothing covered, heavier tampering nearly always gets "No date fits", but at random it passes
for another day up to about once in 2,000 tries. Can you fool it on purpose, with just four wheels?
Here's a hint: Mercury, Venus and Earth all come back to the same place every 41 × 43 × 45 days.

## What's proved
These rules are about the answers that it works out. Reading what you type and printing those
answers are only tested, except where a rule says otherwise.

These are the spec's promises, which src/promise.stet states in its terms:
- An untouched orrery reads back its day, and blames no wheel.
- Crank to any day, and make any nudges and covers such that twice the moved wheels in sight, plus
  the covered ones, come to six or less. The reading is that day, with exactly those moved wheels,
  and how far each moved by the shorter way.
- The reader names a day when, and only when, four wheels or more are in sight and that day fits
  them within the limit.
- The same positions in sight always get the same reading, wherever the covered wheels stand.
- It's never fooled by fewer nudges than the table above gives.

These hold of the machine and the reader:
- Cranking uncovers each wheel, and puts it on the day's remainder. A nudge moves its wheel that
  far, and no other, covered or not. Covering and uncovering move nothing.
- No positions are within the limit of two different days.
- However heavy the tampering, the culprits are exactly the wheels in sight that disagree with the
  day that the reader names, and each distance is the shorter way from where the wheel belongs to
  where it is.
- A reading always ends, never panics, and puts at most ten days to the wheels' vote. The compiler
  also checks that the reader uses no clock, file, input or random numbers.
- In the vote behind `explain`, each row's day is the one that its four wheels point to, and its
  votes are the wheels in sight that agree. A day has enough votes in some row exactly if the
  reader names it.

These hold of the commands and the game:
- The calendar runs from 0001-01-01 to 9999-12-31, a day at a time. Every date in it can be typed,
  and prints just as it was typed.
- The `read` command accepts its positions exactly if there are ten, and each is `x`, `X` or one of
  its wheel's teeth. It then chooses exit code 1 if it reads no date, and otherwise 0.
- A command that runs to its end has written out all that it printed, or else exits with 101.
- The verdict on a reading begins with its date, and says where each covered wheel belongs. With no
  date, it begins with "Too few wheels" if under four are in sight, or else "No date fits". That
  `read` prints the verdict on the right reading is only tested.
- In the game, only `crank`, `nudge`, `set`, `cover`, `uncover` and `repair` change anything, and
  only `crank` and `repair` can change the game's date. Within the limit, `repair` keeps that
  date, and uncovers every wheel and puts it right. A `repair` that reads no date changes nothing.
- After `set`, each wheel that was named is on the last tooth that it was given, covered or not. No
  other wheel has moved, and no cover has changed. The game is just as any nudges to those teeth
  would leave it.
- No reply in the game depends on where a covered wheel stands, whatever orders are given, until
  that wheel is uncovered.
- The reply to `repair` ends with "You fooled it!" and the date from just before, when and only when
  it changes the game's date. The rest of it is just what `show` would then give, or the verdict.
- Every trial that `trials` counts was really put to the reader. It's scored as exact, no date or
  fooled by comparing the reader's answer with the record of what was done.

## What's only tested
- Tests cover reading the command line, the game's lines and the words for a nudge, a cover or a
  tooth to set, and passing on the exit code.
- Tests check what each command prints, including the lines that name the culprits. One runs `crank`
  and then `read` on generated dates, nudges and covers, and compares the output with a model's.
- Tests read the table from `explain` back, to see that it shows the vote's own dates and counts.
  They check each row against the wheels, and its winner against the verdict.
- A test words every move that `set` can make from one tooth to another, and compares it with a
  model that counts a tooth at a time. Another checks whole replies, on generated games.
- Tests check the picture and the game's other replies, including whether `read` says "It's right"
  or "You fooled it!".
- A test shows that the fewest nudges in the table above are enough to fool it, and that the game
  says that number, under every set of up to six covers.
- Tests check that `trials` draws each trial's day, covers and nudges afresh and records them truly,
  that it runs as many as you asked for, and that a seed always gives the same table. They also
  check that the table shows each score, and in the right column.
- A test shows that the calendar needs four wheels, which is why six count as spare.
- A script checks the speed, and so that no other part of a reading searches the calendar. It gives
  100,000 trials five seconds, for each number of covers.

The proofs are about the source, so a script also runs the optimized reader on all 3,652,059 days,
and on every set of covers and nudges within the limit on the first and last of them. Other tests
compare the reader with a plain version that tries every four wheels in sight.

## What's checked as it runs
`trials` panics if any of its tamperings within the limit is misread. It's proved that the
check lets no such table pass, and a test hands it misread trials and expects the panic.

The build works out the weights for each four wheels, and which fours to try under each set of
covers. It stops unless they pass the tests that the proofs rely on.

## Where things are
NOTES.md has the rules that must always hold. The modules below are in src/.

| Job                        | Modules                                                      |
|----------------------------|--------------------------------------------------------------|
| The machine                | wheels, orrery, calendar                                     |
| Keeping covers secret      | sight, which is all that the reader and the output are given |
| Finding the date           | reader, vote, limits, explain                                |
| The commands and the game  | main, session, trials                                        |
| Reading what's typed       | words                                                        |
| Wording and drawing output | report, replies, scoreboard, picture, phrases                |
| Promises and their proofs  | promise, distance, and the parts in src/proofs/              |

Each command's tests are in src/commands/, and the game's rules are tested in src/game/, by order.
A module's own tests are in it or beside it, and the scripts in test/ try the optimized build. To
check a change, run `stet prove --thorough`, and then `stet test --thorough --scripts`.
