#!/bin/sh
# Tries the built program, $PROGRAM, as a shell user would.
set -eu

expect_equal() {
  [ "$1" = "$2" ] || { echo "expected '$2', but got '$1'"; exit 1; }
}

expect_equal "$("$PROGRAM" crank 0001-02-20 mars-4)" '9 7 5 46 1 50 50 50 50 50'

# The second run is given nothing but the positions.
expect_equal "$("$PROGRAM" read $("$PROGRAM" crank 9999-12-31 pluto-2))" \
'The date is 9999-12-31 (day 3652058). 9 of the 10 wheels agree.
  Pluto was nudged 2 teeth back.'

# The spec allows seconds for 100,000 trials. A search of the calendar would take minutes.
timeout 5 "$PROGRAM" trials --nudged 3 > scores
expect_equal "$(sed -n 2p scores | tr -s ' ')" ' 3 100,000 100,000 0 0'

timeout 5 "$PROGRAM" trials > scores
grep -q '^100,000 trials in' scores

for covered in 1 2 3 4 5 6; do
  timeout 5 "$PROGRAM" trials --covered $covered --seed 1 > scores
  grep -q "^100,000 trials in .* with seed 1 and $covered covered\.$" scores
done

# A seed repeats its run, including the few trials that pass for another day.
"$PROGRAM" trials --nudged 4 --seed 1 | sed -n 2p > first
"$PROGRAM" trials --nudged 4 --seed 1 | sed -n 2p > second
cmp first second
awk '{ exit !($3 == 0 && $5 > 0) }' first

# A line of the game has no limit, so `set` may name a wheel any number of times.
awk 'BEGIN { printf "set"; for (i = 0; i < 1000000; i++) printf " pluto=%d", i % 67; print "" }' \
  | "$PROGRAM" play > game
expect_equal "$(tail -n 2 game)" \
'Cranked to 1969-07-20, with 1 wheel nudged.
Pluto moved 4 teeth forward, from 20 to 24.'

# Output that a full disk lost is reported, even when no date fits.
status=0
"$PROGRAM" read --explain 21 27 32 41 20 45 0 23 51 21 > /dev/full 2> complaint || status=$?
expect_equal "$status" 101
grep -q "couldn't write" complaint
