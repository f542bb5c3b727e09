// Each command's tests are in src/commands/. This has their helpers, and the one test that needs
// main's private names.
import sim
import tasks
import server/scenarios { CommandResult }

// Runs the real main on a simulated machine.
pub fn with_tool(scene: fn()) { scenarios.run(main, autostart: false, scene) }

pub fn refusal(message: Str) -> CommandResult {
  CommandResult { exit_code: 2, stderr: "orrery: {message}\n" }
}

test "trials panics if it misreads within the limit, but not past it" {
  cover_count: CoverCount = each(0..=6)
  nudged: NudgeCount = each(0..=10 - cover_count)
  misread = each(Score { nudged, exact: 3, no_date: 1 }, Score { nudged, exact: 3, fooled: 1 })
  sound = Score { nudged: 3, exact: 4 }
  scores: List<Score> = each([misread], [misread, sound], [sound, misread])
  options = Trials { count: 4, nudged: 3, cover_count, seed: 1 }

  sim.allow_panics(1)
  exit_code: u8? = tasks.isolated(
    () => run_trials(options, (_, _, _, _) => copy scores)
  ) catch stop {
    expect stop.reason is :panic
    none
  }

  expect exit_code == if 2 * nudged + cover_count <= 6 { none } else { 0 }
}
