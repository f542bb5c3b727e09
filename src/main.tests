// These tests run the real main on a simulated machine.
import sim
import tasks
import server/scenarios { CommandResult, becomes_true, run_command, start_command }
import ./game/playing { words_of_game }

pub fn with_tool(scene: fn()) { scenarios.run(main, autostart: false, scene) }

pub fn refusal(message: Str) -> CommandResult {
  CommandResult { exit_code: 2, stderr: "orrery: {message}\n" }
}

test "trials panics if it misreads within the limit, but not past it" {
  covered: CoverCount = each(0..=6)
  nudged: NudgeCount = each(0..=10 - covered)
  misread = each(Score { nudged, exact: 3, no_date: 1 }, Score { nudged, exact: 3, fooled: 1 })
  sound = Score { nudged: 3, exact: 4 }
  scores: List<Score> = each([misread], [misread, sound], [sound, misread])
  options = Trials { count: 4, nudged: 3, covered, seed: 1 }

  sim.allow_panics(1)
  exit_code: u8? = tasks.isolated(
    () => run_trials(options, (_, _, _, _) => copy scores)
  ) catch stop {
    expect stop.reason is :panic
    none
  }

  expect exit_code == if 2 * nudged + covered <= 6 { none } else { 0 }
}

test "a covered wheel can be nudged, and a repair that reads a date uncovers it" with scenarios {
  with_tool(() => {
    script = """
      cover venus pluto
      nudge venus-10 mars+3 ceres-1
      read
      uncover venus
      repair
      cover venus
      repair
      read
      """
    expected = """
      Cranked to 1969-07-20, with 0 wheels nudged and 2 covered.
      Cranked to 1969-07-20, with 2 wheels nudged and 2 covered.
      The date is 1969-07-20 (day 718997). 6 of the 8 wheels in sight agree.
        Venus is covered, and belongs at 37.
        Mars was nudged 3 teeth forward.
        Ceres was nudged 1 tooth back.
        Pluto is covered, and belongs at 20.
      It's right. It takes 3 wheels to fool it, if you can find how.
      Cranked to 1969-07-20, with 3 wheels nudged and 1 covered.
      No date fits: at least 3 of the 9 wheels in sight must have been nudged.
      Cranked to 1969-07-20, with 2 wheels nudged and 2 covered.
      Cranked to 1969-07-20, with 0 wheels nudged.
      The date is 1969-07-20 (day 718997). All 10 wheels agree.
      It's right. It takes 4 wheels to fool it, if you can find how.
      """
    expect words_of_game(script) == expected
  })
}

test "covers make it easier to fool, until it has too few wheels" with scenarios {
  with_tool(() => {
    script = """
      cover saturn uranus neptune pluto
      read
      nudge mars+79335 ceres+79335
      read
      repair
      cover mercury venus earth mars ceres jupiter
      read
      cover saturn
      read
      repair
      crank 0001-01-01
      """
    expected = """
      Cranked to 1969-07-20, with 0 wheels nudged and 4 covered.
      The date is 1969-07-20 (day 718997). All 6 wheels in sight agree.
        Saturn is covered, and belongs at 52.
        Uranus is covered, and belongs at 23.
        Neptune is covered, and belongs at 51.
        Pluto is covered, and belongs at 20.
      It's right. It takes 2 wheels to fool it, if you can find how.
      Cranked to 1969-07-20, with 2 wheels nudged and 4 covered.
      The date is 2186-10-05 (day 798332). 5 of the 6 wheels in sight agree.
        Jupiter was nudged 17 teeth forward.
        Saturn is covered, and belongs at 46.
        Uranus is covered, and belongs at 3.
        Neptune is covered, and belongs at 25.
        Pluto is covered, and belongs at 27.
      You fooled it! The date was really 1969-07-20.
      Cranked to 2186-10-05, with 0 wheels nudged.
      You fooled it! The date was really 1969-07-20.
      Cranked to 2186-10-05, with 0 wheels nudged and 6 covered.
      The date is 2186-10-05 (day 798332). All 4 wheels in sight agree.
        Mercury is covered, and belongs at 21.
        Venus is covered, and belongs at 37.
        Earth is covered, and belongs at 32.
        Mars is covered, and belongs at 37.
        Ceres is covered, and belongs at 24.
        Jupiter is covered, and belongs at 28.
      No wheel is spare, so a nudge could go unnoticed.
      It's right. It takes 1 wheel to fool it, if you can find how.
      Cranked to 2186-10-05, with 0 wheels nudged and 7 covered.
      Too few wheels: it needs 4, and can see 3.
      It's stumped, but it isn't fooled.
      Too few wheels: it needs 4, and can see 3.
      Cranked to 0001-01-01, with 0 wheels nudged.
      """
    expect words_of_game(script) == expected
  })
}

test "a line that names an unknown wheel covers and uncovers nothing" with scenarios {
  with_tool(() => {
    played =
      run_command("play", input: "cover mars\n{each("cover venus", "uncover mars")} vulcan\nshow\n")
    expect played.exit_code == 0 and played.stderr.contains(`no wheel called "vulcan"`)
    expect played.stdout == run_command("play", input: "cover mars\n").stdout.repeat(2)
  })
}

test "play reports a date that doesn't exist, and keeps its own" with scenarios {
  with_tool(() => {
    stdout = """
      The date is 1969-07-20 (day 718997). All 10 wheels agree.
      It's right. It takes 4 wheels to fool it, if you can find how.

      """
    stderr = "orrery: \"2027-02-30\" isn't a date from 0001-01-01 to 9999-12-31\n"
    expect run_command("play", input: "crank 2027-02-30\nread\n")
      == CommandResult { stdout, stderr }
  })
}
