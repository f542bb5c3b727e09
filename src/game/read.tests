// `read` and `explain`, which hand the orrery back and leave it as it is.
import server/scenarios
import /src/main { with_tool }
import /src/reader
import /src/report
import /src/session { Session }
import /src/sight { Sight }
import /src/wheels { Wheel }
import /test/wheel_sets { every_wheel_set }
import ./playing { enter, words_of_game }

test "the game says whether the reader was right, stumped or fooled" {
  (nudges, judgment) = each(
    ("mars+47", "It's right. It takes 4 wheels to fool it, if you can find how."),
    ("mars+1 ceres+1 jupiter+1", "It's right. It takes 4 wheels to fool it, if you can find how."),
    ("mars+1 ceres+1 jupiter+1 saturn+1", "It's stumped, but it isn't fooled."),
    ("mars-1 ceres+4 jupiter+35 saturn-6", "You fooled it! The date was really 2027-01-06."),
    ("mars+1 ceres-4 jupiter-35 saturn+6", "You fooled it! The date was really 2027-01-06."),
  )

  var game = Session()
  _ = enter(edit game, "crank 2027-01-06")
  _ = enter(edit game, "nudge {nudges}")
  expect enter(edit game, "read")
    == "{report.verdict(Sight.of(game.orrery), reader.read(Sight.of(game.orrery)))}\n{judgment}"
}

test "whichever wheels are covered, it can be fooled by as few as it says" {
  for covers in every_wheel_set() {
    fewest = [4, 4, 3, 3, 2, 2, 1].get(covers.size) else continue
    var game = Session()
    _ = game.obey(:cover(covers))
    count = if fewest == 1 { "1 wheel" } else { "{fewest} wheels" }
    expect enter(edit game, "read").ends_with("It takes {count} to fool it, if you can find how.")

    // The first three wheels in sight can't tell the true day from one this much later.
    in_sight = Wheel.all.filter(wheel => not game.orrery.is_covered(wheel))
    gap = in_sight[0].teeth * in_sight[1].teeth * in_sight[2].teeth
    for wheel in in_sight[3..3 + fewest] {
      expect not enter(edit game, "read").contains("You fooled it!")
      _ = enter(edit game, "nudge {wheel.name}+{gap}")
    }

    expect enter(edit game, "read").ends_with("You fooled it! The date was really 1969-07-20.")
  }
}

test "explain and show describe the wheels as they are, after the nudges" {
  var game = Session()
  after_nudge = enter(edit game, "nudge mars+3")
  expect enter(edit game, "explain").contains("1969-07-20  #########. 9")
  expect enter(edit game, "show") == after_nudge
  expect after_nudge.contains("Mars    41 of 47  nudged +3")
}

test "explain gives the table alone, or else says that there are too few wheels" with scenarios {
  with_tool(() => {
    script = """
      nudge mars+3
      explain
      cover mercury venus earth mars ceres jupiter saturn
      explain
      show
      """
    expected = """
      Cranked to 1969-07-20, with 1 wheel nudged.
      these four wheels            point to    wheels that agree
      Mercury Venus Earth Mars     1317-11-30  ####...... 4
      Mercury Venus Ceres Jupiter  1969-07-20  #########. 9
      Earth Mars Ceres Jupiter     8562-01-17  ####...... 4
      Mercury Venus Saturn Uranus  1969-07-20  #########. 9
      Earth Mars Saturn Uranus     1584-04-14  ####...... 4
      Ceres Jupiter Saturn Uranus  1969-07-20  #########. 9
      Mercury Venus Neptune Pluto  1969-07-20  #########. 9
      Earth Mars Neptune Pluto     past 9999
      Ceres Jupiter Neptune Pluto  1969-07-20  #########. 9
      Saturn Uranus Neptune Pluto  1969-07-20  #########. 9
      A date needs 7 wheels to win.
      Cranked to 1969-07-20, with 0 wheels nudged and 7 covered.
      Too few wheels: it needs 4, and can see 3.
      Cranked to 1969-07-20, with 0 wheels nudged and 7 covered.
      """
    expect words_of_game(script) == expected
  })
}
