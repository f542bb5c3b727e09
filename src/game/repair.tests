import time
import server/scenarios
import /src/helpers { FewNudges }
import /src/main { with_tool }
import /src/orrery { Nudge }
import /src/session { Session }
import /src/wheels { Day, Wheel }
import ./playing { enter, words_of_game }

test "read leaves the wheels alone, and repair puts them right" {
  var game = Session()
  _ = enter(edit game, "nudge mars+3 venus-1 pluto+30")
  before = game.orrery
  expect enter(edit game, "read").contains("It's right.")
  expect game.orrery == before
  _ = enter(edit game, "repair")
  expect game == Session()
}

test "a repair that's right doesn't say that it was fooled" with scenarios {
  with_tool(() => {
    // These nudges are over half a turn, exactly half a turn, a whole turn and one tooth.
    right = """
      Cranked to 1969-07-20, with 3 wheels nudged.
      The date is 1969-07-20 (day 718997). 7 of the 10 wheels agree.
        Venus was nudged 1 tooth back.
        Mars was nudged 17 teeth back.
        Jupiter was nudged 26 teeth forward.
      It's right. It takes 4 wheels to fool it, if you can find how.
      Cranked to 1969-07-20, with 0 wheels nudged.
      """
    expect words_of_game("nudge mars+30 jupiter-26 pluto+67 venus-1\nread\nrepair\n") == right
  })
}

test "a repair that finds no date gives just that verdict, and changes nothing" {
  var game = Session()
  view = enter(edit game, "nudge mercury+1 venus+1 earth+1 mars+1")
  expect view.ends_with("\nCranked to 1969-07-20, with 4 wheels nudged.")

  before = game
  verdict = "No date fits: more than 3 wheels must have been nudged."
  expect enter(edit game, "read").starts_with(verdict)
  expect enter(edit game, "repair") == verdict
  expect game == before
}

test "a fooled repair says so, and a second one doesn't" with scenarios {
  with_tool(() => {
    // Mercury, Venus and Earth are back where they were after 41 * 43 * 45 = 79,335 days.
    later = """
      Cranked to 1969-07-20, with 4 wheels nudged.
      The date is 2186-10-05 (day 798332). 7 of the 10 wheels agree.
        Uranus was nudged 20 teeth forward.
        Neptune was nudged 26 teeth forward.
        Pluto was nudged 7 teeth back.
      You fooled it! The date was really 1969-07-20.
      Cranked to 2186-10-05, with 0 wheels nudged.
      You fooled it! The date was really 1969-07-20.
      """
    expect words_of_game("nudge mars+79335 ceres+79335 jupiter+79335 saturn+79335\nread\nrepair\n")
      == later

    earlier = """
      Cranked to 2027-01-06, with 0 wheels nudged.
      Cranked to 2027-01-06, with 4 wheels nudged.
      The date is 1809-10-21 (day 660651). 7 of the 10 wheels agree.
        Uranus was nudged 20 teeth back.
        Neptune was nudged 26 teeth back.
        Pluto was nudged 7 teeth forward.
      You fooled it! The date was really 2027-01-06.
      Cranked to 1809-10-21, with 0 wheels nudged.
      You fooled it! The date was really 2027-01-06.
      Cranked to 1809-10-21, with 0 wheels nudged.
      """
    script = "crank 2027-01-06\nnudge mars+1 ceres-4 jupiter-35 saturn+6\nread\nrepair\nrepair\n"
    expect words_of_game(script) == earlier
  })
}

test "a fooled repair says so even if it has no wheel to move" with scenarios {
  with_tool(() => {
    expected = """
      Cranked to 1969-07-20, with 10 wheels nudged.
      Cranked to 1969-07-21, with 0 wheels nudged.
      You fooled it! The date was really 1969-07-20.
      """
    nudges = Wheel.all.map(wheel => "{wheel.name}+1").join(" ")
    expect words_of_game("nudge {nudges}\nrepair\n") == expected
  })
}

// Moves all ten wheels to where `other` puts them, and then makes a few more nudges.
fn disguised(day: Day, other: Day, nudges: [Nudge]) -> Session {
  var game = Session()
  _ = game.obey(:crank(day))
  _ = game.obey(:nudge(Wheel.all.map(wheel => Nudge { wheel, teeth: other - day })))
  _ = game.obey(:nudge(copy nudges))
  game
}

test "a repair names the date that it loses, once" (day: Day, other: Day, nudges: FewNudges) {
  read_day = each(day, other)
  var game = disguised(day, read_day, nudges), untouched = Session()
  view = untouched.obey(:crank(read_day)) else ""
  lost = time.Date.from_day_number(day - 719_162)
  confession = if read_day == day { "" } else { "\nYou fooled it! The date was really {lost}." }

  expect enter(edit game, "repair") == view + confession
  expect game == untouched
  expect enter(edit game, "repair") == view
}

test "each fooled repair names the date from just before it" {
  var game = disguised(0, 3_652_058, [])
  expect enter(edit game, "repair").ends_with("\nYou fooled it! The date was really 0001-01-01.")
  _ = enter(edit game, "nudge mars-79335 ceres-79335 jupiter-79335 saturn-79335")
  expect enter(edit game, "repair").ends_with("\nYou fooled it! The date was really 9999-12-31.")
}
