import server/scenarios { CommandResult, run_command }
import /src/main { with_tool }
import /src/session { Session }
import ./playing { enter }

test "nudges add up, and cranking clears them" {
  var game = Session()
  expect enter(edit game, "nudge mars+3 venus-1 pluto+67")
    .contains("1969-07-20, with 2 wheels nudged")
  expect enter(edit game, "nudge mars-3").contains("with 1 wheel nudged")
  expect enter(edit game, "crank 2000-01-01").contains("2000-01-01, with 0 wheels nudged")
}

test "play reports a date that doesn't exist, and keeps its own" with scenarios {
  with_tool(() => {
    stdout = """
      The date is 1969-07-20 (day 718997). All 10 wheels agree.
      It's right. It takes 4 wheels to fool it, if you can find how.

      """
    stderr = "orrery: \"2027-02-30\" isn't a date from 0001-01-01 to 9999-12-31\n"
    expect run_command("play", input: "crank 2027-02-30\nread\n")
      == CommandResult { stdout, stderr }
  })
}
