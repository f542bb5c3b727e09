// The `crank` command, from its words to its output.
import server/scenarios { CommandResult, run_command }
import /src/main { refusal, with_tool }

test "crank prints the positions, after any nudges" with scenarios {
  with_tool(() => {
    expect run_command("crank 0001-02-20") == CommandResult { stdout: "9 7 5 3 1 50 50 50 50 50\n" }
    expect run_command("crank 0001-02-20 mars-4 jupiter+1 jupiter+2")
      == CommandResult { stdout: "9 7 5 46 1 1 50 50 50 50\n" }
  })
}

test "crank takes the largest nudges, and a whole turn" with scenarios {
  with_tool(() => {
    huge = "pluto+9223372036854775807 pluto+9223372036854775807 Mars-9223372036854775808"
    expect run_command("crank 9999-12-31 {huge} earth+45")
      == CommandResult { stdout: "24 25 38 28 39 46 40 17 49 37\n" }
  })
}

test "crank prints x for a covered wheel, even if it's also nudged" with scenarios {
  with_tool(() => {
    expect run_command("crank 1969-07-20 venus=x mars+3 venus-10 Pluto=X")
      == CommandResult { stdout: "21 x 32 41 20 45 52 23 51 x\n" }
    expect run_command("crank 1969-07-20 venus+1 venus=x venus=x")
      == CommandResult { stdout: "21 x 32 38 20 45 52 23 51 20\n" }
  })
}

test "crank refuses a bad date or nudge" with scenarios {
  with_tool(() => {
    expect run_command("crank 2027-02-29")
      == refusal(`"2027-02-29" isn't a date from 0001-01-01 to 9999-12-31`)
    expect run_command("crank 2027-02-28 mars")
      == refusal(`"mars" isn't a nudge, such as mars+3 or venus-10`)
    expect run_command("crank 1969-07-20 mars=41")
      == refusal(`"mars=41" isn't a nudge, such as mars+3 or venus-10`)
    expect run_command("crank 2027-02-28 moon+1") == refusal(
      `there's no wheel called "moon", only mercury, venus, earth, mars, ceres, `
        + "jupiter, saturn, uranus, neptune, pluto"
    )
  })
}
