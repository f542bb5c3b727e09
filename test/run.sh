#!/bin/sh
# Tries the built program, $PROGRAM, as a shell user would.
set -eu

expect_equal() {
  [ "$1" = "$2" ] || { echo "expected '$2', but got '$1'"; exit 1; }
}

expect_equal "$("$PROGRAM" crank 0001-02-20 mars-4)" '9 7 5 46 1 50 50 50 50 50'

# The second run is given nothing but the positions.
expect_equal "$("$PROGRAM" read $("$PROGRAM" crank 9999-12-31 pluto-2))" \
'The date is 9999-12-31 (day 3652058). 9 of the 10 wheels agree.
  Pluto was nudged 2 teeth back.'
