// These tests run the real main on a simulated machine.
import sim
import tasks
import server/scenarios { CommandResult, becomes_true, run_command, start_command }

pub fn with_tool(scene: fn()) { scenarios.run(main, autostart: false, scene) }

pub fn refusal(message: Str) -> CommandResult {
  CommandResult { exit_code: 2, stderr: "orrery: {message}\n" }
}

test "trials panics if it misreads within the limit, but not past it" {
  covered: CoverCount = each(0..=6)
  nudged: NudgeCount = each(0..=10 - covered)
  misread = each(Score { nudged, exact: 3, no_date: 1 }, Score { nudged, exact: 3, fooled: 1 })
  sound = Score { nudged: 3, exact: 4 }
  scores: List<Score> = each([misread], [misread, sound], [sound, misread])
  options = Trials { count: 4, nudged: 3, covered, seed: 1 }

  sim.allow_panics(1)
  exit_code: u8? = tasks.isolated(
    () => run_trials(options, (_, _, _, _) => copy scores)
  ) catch stop {
    expect stop.reason is :panic
    none
  }

  expect exit_code == if 2 * nudged + covered <= 6 { none } else { 0 }
}

test "play reports a date that doesn't exist, and keeps its own" with scenarios {
  with_tool(() => {
    stdout = """
      The date is 1969-07-20 (day 718997). All 10 wheels agree.
      It's right. It takes 4 wheels to fool it, if you can find how.

      """
    stderr = "orrery: \"2027-02-30\" isn't a date from 0001-01-01 to 9999-12-31\n"
    expect run_command("play", input: "crank 2027-02-30\nread\n")
      == CommandResult { stdout, stderr }
  })
}
