// The `read` command, from its words to its output and exit code.
import time
import server/scenarios { CommandResult, run_command }
import /src/main { refusal, with_tool }
import /src/wheels { Day, Wheel }

// The positions for 1969-07-20 are 21 37 32 38 20 45 52 23 51 20.
test "read names the date and the culprits, or says that no date fits" with scenarios {
  with_tool(() => {
    expect run_command("read 21 37 32 38 20 45 52 23 51 20")
      == CommandResult { stdout: "The date is 1969-07-20 (day 718997). All 10 wheels agree.\n" }

    three_culprits = """
      The date is 1969-07-20 (day 718997). 7 of the 10 wheels agree.
        Venus was nudged 10 teeth back.
        Mars was nudged 3 teeth forward.
        Saturn was nudged 1 tooth forward.

      """
    expect run_command("read 21 27 32 41 20 45 0 23 51 20")
      == CommandResult { stdout: three_culprits }

    no_date = "No date fits: more than 3 wheels must have been nudged.\n"
    expect run_command("read 21 27 32 41 20 45 0 23 51 21")
      == CommandResult { exit_code: 1, stdout: no_date }
    expect run_command("read 21 27 32 41 19 45 52 23 51 25")
      == CommandResult { exit_code: 1, stdout: no_date }
  })
}

test "read says where each covered wheel belongs" with scenarios {
  with_tool(() => {
    one_of_each = """
      The date is 1969-07-20 (day 718997). 8 of the 9 wheels in sight agree.
        Venus is covered, and belongs at 37.
        Mars was nudged 3 teeth forward.

      """
    expect run_command("read 21 {each("x", "X")} 32 41 20 45 52 23 51 20")
      == CommandResult { stdout: one_of_each }

    none_spare = """
      The date is 9999-12-31 (day 3652058). All 4 wheels in sight agree.
        Ceres is covered, and belongs at 39.
        Jupiter is covered, and belongs at 46.
        Saturn is covered, and belongs at 40.
        Uranus is covered, and belongs at 17.
        Neptune is covered, and belongs at 49.
        Pluto is covered, and belongs at 22.
      No wheel is spare, so a nudge could go unnoticed.

      """
    expect run_command("read 24 25 38 17 x x x x x x") == CommandResult { stdout: none_spare }
  })
}

test "read names no date past the limit, or with too few wheels in sight" with scenarios {
  with_tool(() => {
    past_the_limit = [
      ("21 x 32 41 19 45 52 23 51 21", "3 of the 9"),
      ("x x x x x 45 52 23 51 21", "1 of the 5"),
      ("25 26 39 18 x x x x x x", "1 of the 4"),  // the day after 9999-12-31
    ]
    for (positions, count) in past_the_limit {
      stdout = "No date fits: at least {count} wheels in sight must have been nudged.\n"
      expect run_command("read {positions}") == CommandResult { exit_code: 1, stdout }
    }

    for (positions, count) in [("x x x x x x x 23 51 20", 3), ("x x x x x x x x x x", 0)] {
      stdout = "Too few wheels: it needs 4, and can see {count}.\n"
      expect run_command("read {positions}") == CommandResult { exit_code: 1, stdout }
    }
  })
}

test "read refuses positions that the wheels can't show" with scenarios {
  with_tool(() => {
    expect run_command("read") == refusal("expected 10 positions, but got 0")
    expect run_command("read 0 0 0 0 0 0 0 0 0 0 0") == refusal("expected 10 positions, but got 11")
    expect run_command("read 41 0 0 0 0 0 0 0 0 0")
      == refusal("Mercury's position has to be from 0 to 40")
    expect run_command("read 0 0 0 0 0 0 0 0 0 -1")
      == refusal("Pluto's position has to be from 0 to 66")
    expect run_command("read x x x x x x x x x 67")
      == refusal("Pluto's position has to be from 0 to 66")
    expect run_command("read X X X X X X X X X 67")
      == refusal("Pluto's position has to be from 0 to 66")
    expect run_command("read x x x") == refusal("expected 10 positions, but got 3")
    for word in ["y", "xx", "1.5", "99999999999999999999"] {
      expect run_command("read 0 0 0 0 0 0 0 0 0 {word}")
        == refusal("\"{word}\" isn't a position, such as 21, or x for a covered wheel")
    }
  })
}

test "read complains of a bad word first, then the count, then the first bad tooth" with scenarios {
  with_tool(() => {
    expect run_command("read 41 seven 32")
      == refusal(`"seven" isn't a position, such as 21, or x for a covered wheel`)
    expect run_command("read 41 7 32") == refusal("expected 10 positions, but got 3")
    expect run_command("read 0 43 0 0 0 0 0 0 0 67")
      == refusal("Venus's position has to be from 0 to 42")
  })
}

// A wheel that's listed more than once gets each of its nudges.
type FewSmallTurns = List<(Wheel, i8)> where it.size <= 3

type FewCovers = List<Wheel> where it.size <= 6

// What `read` should print, worked out from the nudges and covers, and not from the positions.
// Returns none if they cost more than the six spares.
fn expected_verdict(date: time.Date, day: Day, nudges: FewSmallTurns, covers: [Wheel]) -> Text? {
  var lines = "", culprits = 0, cover_count = 0
  for wheel in Wheel.all {
    if covers.has(wheel) {
      cover_count += 1
      lines.add("  {wheel.title} is covered, and belongs at {day % wheel.teeth}.\n")
      continue
    }

    var moved = 0
    for (nudged, teeth) in nudges {
      if nudged == wheel { moved += teeth }
    }

    while 2 * moved > wheel.teeth { moved -= wheel.teeth }
    while 2 * moved <= -wheel.teeth { moved += wheel.teeth }
    if moved == 0 { continue }

    distance = if moved.abs() == 1 { "1 tooth" } else { "{moved.abs()} teeth" }
    direction = if moved < 0 { "back" } else { "forward" }
    culprits += 1
    lines.add("  {wheel.title} was nudged {distance} {direction}.\n")
  }

  if 2 * culprits + cover_count > 6 { return none }
  if cover_count == 6 {
    lines.add("No wheel is spare, so a nudge could go unnoticed.\n")
  }

  agreeing = if culprits == 0 { "All" } else { "{10 - cover_count - culprits} of the" }
  voters = if cover_count == 0 { "10 wheels" } else { "{10 - cover_count} wheels in sight" }
  "The date is {date} (day {day}). {agreeing} {voters} agree.\n{lines}"
}

test "read tells what crank was asked to do" (day: Day, nudges: FewSmallTurns, covers: FewCovers)
    with scenarios {
  set_time_limit(120s)  // It runs both commands again for each cover that it adds.
  date = time.Date.from_day_number(day - 719_162)
  var command = "crank {date}"
  for (wheel, teeth) in nudges {
    command.add(" {wheel.name}{if teeth < 0 { "" } else { "+" }}{teeth}")
  }

  with_tool(() => {
    for count in 0..=covers.size {
      covering = covers[..count].map(wheel => " {wheel.name}=x").join("")
      positions = run_command(command + covering).stdout
      answer = run_command("read {positions.trim()}")
      match expected_verdict(date, day, nudges, covers[..count]) {
        some(stdout) => expect answer == CommandResult { stdout }
        none => expect not answer.stdout.contains("{date}")
      }
    }
  })
}

test "read --explain shows each panel's day and its votes" with scenarios {
  with_tool(() => {
    expected = """
      these four wheels            point to    wheels that agree
      Mercury Venus Earth Mars     1317-11-30  ####...... 4
      Mercury Venus Ceres Jupiter  1969-07-20  #########. 9
      Earth Mars Ceres Jupiter     8562-01-17  ####...... 4
      Mercury Venus Saturn Uranus  1969-07-20  #########. 9
      Earth Mars Saturn Uranus     1584-04-14  ####...... 4
      Ceres Jupiter Saturn Uranus  1969-07-20  #########. 9
      Mercury Venus Neptune Pluto  1969-07-20  #########. 9
      Earth Mars Neptune Pluto     past 9999
      Ceres Jupiter Neptune Pluto  1969-07-20  #########. 9
      Saturn Uranus Neptune Pluto  1969-07-20  #########. 9
      A date needs 7 wheels to win.
      The date is 1969-07-20 (day 718997). 9 of the 10 wheels agree.
        Mars was nudged 3 teeth forward.

      """
    expect run_command("read --explain 21 37 32 41 20 45 52 23 51 20")
      == CommandResult { stdout: expected }
  })
}

test "read --explain finds a date that only one panel points to" with scenarios {
  with_tool(() => {
    expected = """
      these four wheels            point to    wheels that agree
      Mercury Venus Earth Mars     2747-02-28  ####...... 4
      Mercury Venus Ceres Jupiter  past 9999
      Earth Mars Ceres Jupiter     9377-06-24  ####...... 4
      Mercury Venus Saturn Uranus  7154-02-23  ####...... 4
      Earth Mars Saturn Uranus     2000-02-29  #######... 7
      Ceres Jupiter Saturn Uranus  past 9999
      Mercury Venus Neptune Pluto  7149-04-27  ####...... 4
      Earth Mars Neptune Pluto     0234-01-03  ####...... 4
      Ceres Jupiter Neptune Pluto  4340-09-03  ####...... 4
      Saturn Uranus Neptune Pluto  past 9999
      A date needs 7 wheels to win.
      The date is 2000-02-29 (day 730178). 7 of the 10 wheels agree.
        Mercury was nudged 20 teeth back.
        Jupiter was nudged 26 teeth forward.
        Pluto was nudged 1 tooth forward.

      """
    expect run_command("read --explain 30 38 8 33 29 20 50 53 8 13")
      == CommandResult { stdout: expected }
  })
}

test "read --explain pairs off the wheels in sight" with scenarios {
  with_tool(() => {
    expected = """
      these four wheels             point to    wheels that agree
      Mercury Earth Mars Ceres      7418-02-18  ####.... 4
      Mercury Earth Jupiter Saturn  6271-06-16  ####.... 4
      Mars Ceres Jupiter Saturn     past 9999
      Mercury Earth Neptune Pluto   9580-02-24  ####.... 4
      Mars Ceres Neptune Pluto      2027-01-06  ######.. 6
      Jupiter Saturn Neptune Pluto  past 9999
      A date needs 6 wheels to win.
      The date is 2027-01-06 (day 739986). 6 of the 8 wheels in sight agree.
        Mercury was nudged 1 tooth back.
        Venus is covered, and belongs at 42.
        Jupiter was nudged 26 teeth forward.
        Uranus is covered, and belongs at 8.

      """
    expect run_command("read --explain 17 x 6 18 37 0 0 x 56 38")
      == CommandResult { stdout: expected }
  })
}

test "read --explain gives an odd last wheel no row" with scenarios {
  with_tool(() => {
    expected = """
      these four wheels            point to    wheels that agree
      Mercury Earth Ceres Jupiter  7934-03-11  ####... 4
      Mercury Earth Saturn Uranus  4201-03-06  ####... 4
      Ceres Jupiter Saturn Uranus  past 9999
      A date needs 6 wheels to win.
      No date fits: at least 2 of the 7 wheels in sight must have been nudged.

      """
    expect run_command("read --explain 26 x 32 x 20 45 50 23 x 20")
      == CommandResult { exit_code: 1, stdout: expected }
  })
}

test "read --explain ends as read does when no date fits" with scenarios {
  with_tool(() => {
    explained = run_command("read --explain 21 27 32 41 20 45 0 23 51 21")
    expect explained.exit_code == 1
    expect explained.stdout.ends_with(
      "A date needs 7 wheels to win.\nNo date fits: more than 3 wheels must have been nudged.\n"
    )
  })
}

test "read --explain with too few wheels gives just that verdict, once" with scenarios {
  with_tool(() => {
    expect run_command("read --explain x x x x x x x 23 51 20")
      == CommandResult { exit_code: 1, stdout: "Too few wheels: it needs 4, and can see 3.\n" }
  })
}
