// These tests run the real main on a simulated machine.
import server/scenarios { CommandResult, run_command }

fn with_tool(scene: fn()) { scenarios.run(main, autostart: false, scene) }

fn refusal(message: Str) -> CommandResult {
  CommandResult { exit_code: 2, stderr: "orrery: {message}\n" }
}

test "crank prints the positions, after any nudges" with scenarios {
  with_tool(() => {
    expect run_command("crank 0001-02-20") == CommandResult { stdout: "9 7 5 3 1 50 50 50 50 50\n" }
    expect run_command("crank 0001-02-20 mars-4 jupiter+1 jupiter+2")
      == CommandResult { stdout: "9 7 5 46 1 1 50 50 50 50\n" }
  })
}

test "crank refuses a bad date or nudge" with scenarios {
  with_tool(() => {
    expect run_command("crank 2027-02-29")
      == refusal(`"2027-02-29" isn't a date from 0001-01-01 to 9999-12-31`)
    expect run_command("crank 2027-02-28 mars")
      == refusal(`"mars" isn't a nudge, such as mars+3 or venus-10`)
    expect run_command("crank 2027-02-28 moon+1") == refusal(
      `there's no wheel called "moon", only mercury, venus, earth, mars, ceres, `
        + "jupiter, saturn, uranus, neptune, pluto"
    )
  })
}
