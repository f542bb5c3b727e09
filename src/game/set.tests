import server/scenarios { run_command }
import /src/helpers { walk }
import /src/main { with_tool }
import /src/orrery { Nudge, Placement }
import /src/session { Session }
import /src/wheels { Wheel }
import ./playing { enter, words_of_game }

test "set leaves the game as nudging to those teeth does, and the last tooth counts" {
  var set = Session(), nudged = Session()
  _ = enter(edit set, "set mars=41 venus=0 pluto=20 Venus=27")
  _ = enter(edit nudged, "nudge mars+3 venus-10")
  expect set.orrery.positions == [21, 27, 32, 41, 20, 45, 52, 23, 51, 20]
  expect set == nudged
}

test "set says how far each wheel moved, in wheel order" with scenarios {
  with_tool(() => {
    both_ways = """
      Cranked to 1969-07-20, with 2 wheels nudged.
      Venus moved 10 teeth back, from 37 to 27.
      Mars moved 3 teeth forward, from 38 to 41.
      Pluto was already at 20.
      The date is 1969-07-20 (day 718997). 8 of the 10 wheels agree.
        Venus was nudged 10 teeth back.
        Mars was nudged 3 teeth forward.
      It's right. It takes 4 wheels to fool it, if you can find how.
      """
    expect words_of_game("set mars=41 venus=27 pluto=20\nread\n") == both_ways

    // Each of these passes or lands on tooth 0, and Jupiter's is a tie.
    past_zero = """
      Cranked to 1969-07-20, with 4 wheels nudged.
      Mercury moved 20 teeth forward, from 21 to 0.
      Earth moved 22 teeth forward, from 32 to 9.
      Jupiter moved 26 teeth forward, from 45 to 19.
      Saturn moved 1 tooth forward, from 52 to 0.
      """
    expect words_of_game("SET Saturn=0 JUPITER=19 earth=9 mercury=0\n") == past_zero
  })
}

test "set measures from where the wheel stood just before that order" with scenarios {
  with_tool(() => {
    after_nudges = """
      Cranked to 1969-07-20, with 2 wheels nudged.
      Cranked to 1969-07-20, with 2 wheels nudged.
      Venus moved 1 tooth back, from 37 to 36.
      Mars moved 3 teeth back, from 41 to 38.
      Ceres was already at 19.
      The date is 1969-07-20 (day 718997). 8 of the 10 wheels agree.
        Venus was nudged 1 tooth back.
        Ceres was nudged 1 tooth back.
      It's right. It takes 4 wheels to fool it, if you can find how.
      """
    script = "nudge mars+3 ceres-1\nset mars=38 venus=0 ceres=19 venus=36\nread\n"
    expect words_of_game(script) == after_nudges

    set_twice = """
      Cranked to 0001-01-01, with 0 wheels nudged.
      Cranked to 0001-01-01, with 1 wheel nudged.
      Pluto moved 1 tooth back, from 0 to 66.
      Cranked to 0001-01-01, with 1 wheel nudged.
      Pluto moved 33 teeth back, from 66 to 33.
      Cranked to 0001-01-01, with 0 wheels nudged.
      """
    expect words_of_game("crank 0001-01-01\nset pluto=66\nset pluto=33\nrepair\n") == set_twice
  })
}

test "set nudges each wheel to its last tooth, and then says how far that was" (
  start: Session,
  first: Placement,
  rest: List<Placement>,
) {
  var set = copy start
  if each(false, true) { _ = set.obey(:uncover(copy Wheel.all[..])) }
  var nudged = copy set, nudges = List<Nudge>(), lines = ""

  placements = [first] + rest
  for wheel in Wheel.all {
    last = placements.last_where(placement => placement.wheel == wheel) else continue
    (nudge, line) = walk(wheel, set.orrery.position(wheel), last.tooth)
    nudges.push(nudge)
    covered_line = "{wheel.title} is covered, so its move isn't shown."
    lines.add("\n{if set.orrery.is_covered(wheel) { covered_line } else { line }}")
  }

  view = nudged.obey(:nudge(nudges)) else ""
  typed = placements.map(placement => "{placement.wheel.title}={placement.tooth}").join(" ")
  expect enter(edit set, "set {typed}") == view + lines
  expect set == nudged
}

// Venus belongs at 37. No guess at its tooth can be told from another, not even the right one.
test "set moves a covered wheel, but doesn't say where it stood or stands" {
  var game = Session()
  view = enter(edit game, "cover venus")
  _ = enter(edit game, "nudge venus+{each(0, 5)}")
  tooth = each(0, 27, 37, 42)
  expect enter(edit game, "set venus={tooth}")
    == "{view}\nVenus is covered, so its move isn't shown."
  expect enter(edit game, "uncover venus").contains("Venus   {"{tooth}".pad_start(2)} of 43")
}

test "set takes covered wheels and wheels in sight in one order" with scenarios {
  with_tool(() => {
    script = """
      cover venus pluto
      set venus=27 pluto=20 mars=+5 earth=007
      uncover venus pluto
      read
      """
    expected = """
      Cranked to 1969-07-20, with 0 wheels nudged and 2 covered.
      Cranked to 1969-07-20, with 2 wheels nudged and 2 covered.
      Venus is covered, so its move isn't shown.
      Earth moved 20 teeth forward, from 32 to 7.
      Mars moved 14 teeth forward, from 38 to 5.
      Pluto is covered, so its move isn't shown.
      Cranked to 1969-07-20, with 3 wheels nudged.
      The date is 1969-07-20 (day 718997). 7 of the 10 wheels agree.
        Venus was nudged 10 teeth back.
        Earth was nudged 20 teeth forward.
        Mars was nudged 14 teeth forward.
      It's right. It takes 4 wheels to fool it, if you can find how.
      """
    expect words_of_game(script) == expected
  })
}

test "setting four wheels to a rival date's teeth fools it" with scenarios {
  with_tool(() => {
    expected = """
      Cranked to 1969-07-20, with 4 wheels nudged.
      Mars moved 1 tooth back, from 38 to 37.
      Ceres moved 4 teeth forward, from 20 to 24.
      Jupiter moved 17 teeth back, from 45 to 28.
      Saturn moved 6 teeth back, from 52 to 46.
      The date is 2186-10-05 (day 798332). 7 of the 10 wheels agree.
        Uranus was nudged 20 teeth forward.
        Neptune was nudged 26 teeth forward.
        Pluto was nudged 7 teeth back.
      You fooled it! The date was really 1969-07-20.
      Cranked to 2186-10-05, with 0 wheels nudged.
      You fooled it! The date was really 1969-07-20.
      """
    expect words_of_game("set mars=37 ceres=24 jupiter=28 saturn=46\nread\nrepair\n") == expected
  })
}

test "a set with a mistake anywhere in it moves no wheel" with scenarios {
  with_tool(() => {
    stdout = run_command("play", input: "show\n").stdout
    no_such_tooth = "Mars's position has to be from 0 to 46"
    for (line, complaint) in [
      ("set venus=27 mars=47", no_such_tooth),
      ("set venus=27 mars=-1", no_such_tooth),
      ("set mars=47 mars=41", no_such_tooth),
      ("set venus=27 vulcan=3", `there's no wheel called "vulcan"`),
      ("set venus=27 mars+3", `"mars+3" isn't a wheel and a tooth, such as mars=41`),
      ("set venus=27 mars", `"mars" isn't a wheel and a tooth`),
      ("set venus=27 mars=x", `"mars=x" isn't a wheel and a tooth`),
      ("set mars=", `"mars=" isn't a wheel and a tooth`),
      ("set", "try crank DATE, nudge mars+3, set mars=41, "),
    ] {
      played = run_command("play", input: "{line}\nshow\n")
      expect played.exit_code == 0 and played.stdout == stdout
      expect played.stderr.starts_with("orrery: {complaint}")
    }
  })
}
