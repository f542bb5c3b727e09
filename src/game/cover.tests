// `cover` and `uncover`, and what covers do to the other orders.
import server/scenarios { run_command }
import /src/helpers { FewNudges }
import /src/main { with_tool }
import /src/orrery { Nudge, Placement }
import /src/session { Session }
import /src/wheels { Wheel }
import /src/words { Order }
import ./playing { enter, words_of_game }

test "cover and uncover reply as show does, and doing either twice is harmless" {
  var game = Session()
  covered_view = enter(edit game, "cover venus pluto venus")
  expect covered_view.ends_with("with 0 wheels nudged and 2 covered.")
  expect enter(edit game, "show") == covered_view
    and enter(edit game, "cover pluto") == covered_view

  uncovered_view = enter(edit game, "uncover pluto venus mars")
  expect enter(edit game, "show") == uncovered_view
    and enter(edit game, "uncover venus") == uncovered_view
  expect game == Session()
}

test "a line that names an unknown wheel covers and uncovers nothing" with scenarios {
  with_tool(() => {
    played =
      run_command("play", input: "cover mars\n{each("cover venus", "uncover mars")} vulcan\nshow\n")
    expect played.exit_code == 0 and played.stderr.contains(`no wheel called "vulcan"`)
    expect played.stdout == run_command("play", input: "cover mars\n").stdout.repeat(2)
  })
}

test "a covered wheel can be nudged, and a repair that reads a date uncovers it" with scenarios {
  with_tool(() => {
    script = """
      cover venus pluto
      nudge venus-10 mars+3 ceres-1
      read
      uncover venus
      repair
      cover venus
      repair
      read
      """
    expected = """
      Cranked to 1969-07-20, with 0 wheels nudged and 2 covered.
      Cranked to 1969-07-20, with 2 wheels nudged and 2 covered.
      The date is 1969-07-20 (day 718997). 6 of the 8 wheels in sight agree.
        Venus is covered, and belongs at 37.
        Mars was nudged 3 teeth forward.
        Ceres was nudged 1 tooth back.
        Pluto is covered, and belongs at 20.
      It's right. It takes 3 wheels to fool it, if you can find how.
      Cranked to 1969-07-20, with 3 wheels nudged and 1 covered.
      No date fits: at least 3 of the 9 wheels in sight must have been nudged.
      Cranked to 1969-07-20, with 2 wheels nudged and 2 covered.
      Cranked to 1969-07-20, with 0 wheels nudged.
      The date is 1969-07-20 (day 718997). All 10 wheels agree.
      It's right. It takes 4 wheels to fool it, if you can find how.
      """
    expect words_of_game(script) == expected
  })
}

test "covers make it easier to fool, until it has too few wheels" with scenarios {
  with_tool(() => {
    script = """
      cover saturn uranus neptune pluto
      read
      nudge mars+79335 ceres+79335
      read
      repair
      cover mercury venus earth mars ceres jupiter
      read
      cover saturn
      read
      repair
      crank 0001-01-01
      """
    expected = """
      Cranked to 1969-07-20, with 0 wheels nudged and 4 covered.
      The date is 1969-07-20 (day 718997). All 6 wheels in sight agree.
        Saturn is covered, and belongs at 52.
        Uranus is covered, and belongs at 23.
        Neptune is covered, and belongs at 51.
        Pluto is covered, and belongs at 20.
      It's right. It takes 2 wheels to fool it, if you can find how.
      Cranked to 1969-07-20, with 2 wheels nudged and 4 covered.
      The date is 2186-10-05 (day 798332). 5 of the 6 wheels in sight agree.
        Jupiter was nudged 17 teeth forward.
        Saturn is covered, and belongs at 46.
        Uranus is covered, and belongs at 3.
        Neptune is covered, and belongs at 25.
        Pluto is covered, and belongs at 27.
      You fooled it! The date was really 1969-07-20.
      Cranked to 2186-10-05, with 0 wheels nudged.
      You fooled it! The date was really 1969-07-20.
      Cranked to 2186-10-05, with 0 wheels nudged and 6 covered.
      The date is 2186-10-05 (day 798332). All 4 wheels in sight agree.
        Mercury is covered, and belongs at 21.
        Venus is covered, and belongs at 37.
        Earth is covered, and belongs at 32.
        Mars is covered, and belongs at 37.
        Ceres is covered, and belongs at 24.
        Jupiter is covered, and belongs at 28.
      No wheel is spare, so a nudge could go unnoticed.
      It's right. It takes 1 wheel to fool it, if you can find how.
      Cranked to 2186-10-05, with 0 wheels nudged and 7 covered.
      Too few wheels: it needs 4, and can see 3.
      It's stumped, but it isn't fooled.
      Too few wheels: it needs 4, and can see 3.
      Cranked to 0001-01-01, with 0 wheels nudged.
      """
    expect words_of_game(script) == expected
  })
}

test "with too few wheels, explain and repair give just that verdict, and change nothing" {
  var game = Session()
  _ = enter(edit game, "nudge venus+1 pluto+1")
  _ = enter(edit game, "cover mercury venus earth mars ceres jupiter saturn")
  before = game
  expect enter(edit game, each("explain", "repair")) == "Too few wheels: it needs 4, and can see 3."
  expect game == before
}

// `secret` only moves wheels that are covered. The rest of the game stays the same until one of
// those is uncovered while it's out of place.
test "no reply depends on where a covered wheel stands" (
  covers: List<Wheel>,
  nudges: FewNudges,
  secret: List<Nudge>,
  order: Order,
) {
  var honest = Session(has_color: true)
  _ = honest.obey(:nudge(nudges))
  _ = honest.obey(:cover(covers + secret.map(nudge => nudge.wheel)))
  var sly = copy honest
  _ = sly.obey(:nudge(secret))

  reset = secret.map(nudge => Placement { wheel: nudge.wheel, tooth: 0 })
  for next in [:read, :explain, each(order, :set(reset)), :repair] {
    if next is :uncover(wheels) and secret.any(nudge => wheels.has(nudge.wheel)) { return }
    expect sly.obey(next) == honest.obey(next)
  }
}
