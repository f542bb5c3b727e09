import time
import ./helpers { with_covers }
import ./wheels { Nudge }

fn Session.enter(edit self, line: Str) -> Text { @obey(words.parse_order(line)) else "" }

test "nudges add up, and cranking clears them" {
  var session = Session()
  expect session.enter("nudge mars+3 venus-1 pluto+67").contains("1969-07-20, with 2 wheels nudged")
  expect session.enter("nudge mars-3").contains("with 1 wheel nudged")
  expect session.enter("crank 2000-01-01").contains("2000-01-01, with 0 wheels nudged")
}

test "set leaves the game as nudging to those teeth does, and the last tooth counts" {
  var set = Session(), nudged = Session()
  _ = set.enter("set mars=41 venus=0 pluto=20 Venus=27")
  _ = nudged.enter("nudge mars+3 venus-10")
  expect set.orrery.positions == [21, 27, 32, 41, 20, 45, 52, 23, 51, 20]
  expect set == nudged
}

// Turns the wheel a tooth at a time, both ways at once, until one of them gets there. Returns that
// nudge, and the line that `set` should give for it.
fn walk(wheel: Wheel, from: Int, to: Int) -> (Nudge, Text) {
  var steps = 0, ahead = from, behind = from
  while ahead != to and behind != to {
    steps += 1
    ahead = if ahead == wheel.teeth - 1 { 0 } else { ahead + 1 }
    behind = if behind == 0 { wheel.teeth - 1 } else { behind - 1 }
  }

  nudge = Nudge { wheel, teeth: if ahead == to { steps } else { -steps } }
  if steps == 0 { return (nudge, "{wheel.title} was already at {to}.") }

  distance = if steps == 1 { "1 tooth" } else { "{steps} teeth" }
  direction = if ahead == to { "forward" } else { "back" }
  (nudge, "{wheel.title} moved {distance} {direction}, from {from} to {to}.")
}

test "set words each move from any tooth to any other" {
  for wheel in Wheel.all {
    var before = Orrery.cranked_to(0), after = Orrery.cranked_to(0)
    for from in 0..wheel.teeth {
      for to in 0..wheel.teeth {
        before.set([Placement { wheel, tooth: from }])
        after.set([Placement { wheel, tooth: to }])
        expect report.moves(before.sight(), after.sight(), [wheel]) == "\n{walk(wheel, from, to).1}"
      }
    }
  }
}

test "set nudges each wheel to its last tooth, and then says how far that was" (
  start: Session,
  first: Placement,
  rest: List<Placement>,
) {
  var set = copy start
  if each(false, true) { set.orrery = with_covers(set.orrery, 0) }
  var nudged = copy set, nudges = List<Nudge>(), lines = ""

  placements = [first] + rest
  for wheel in Wheel.all {
    last = placements.last_where(placement => placement.wheel == wheel) else continue
    (nudge, line) = walk(wheel, set.orrery.position(wheel), last.tooth)
    nudges.push(nudge)
    covered_line = "{wheel.title} is covered, so its move isn't shown."
    lines.add("\n{if set.orrery.is_covered(wheel) { covered_line } else { line }}")
  }

  view = nudged.obey(:nudge(nudges)) else ""
  typed = placements.map(placement => "{placement.wheel.title}={placement.tooth}").join(" ")
  expect set.enter("set {typed}") == view + lines
  expect set == nudged
}

// Venus belongs at 37. No guess at its tooth can be told from another, not even the right one.
test "set moves a covered wheel, but doesn't say where it stood or stands" {
  var session = Session()
  view = session.enter("cover venus")
  _ = session.enter("nudge venus+{each(0, 5)}")
  tooth = each(0, 27, 37, 42)
  expect session.enter("set venus={tooth}") == "{view}\nVenus is covered, so its move isn't shown."
  expect session.enter("uncover venus").contains("Venus   {"{tooth}".pad_start(2)} of 43")
}

test "read leaves the wheels alone, and repair puts them right" {
  var session = Session()
  _ = session.enter("nudge mars+3 venus-1 pluto+30")
  before = session.orrery
  expect session.enter("read").contains("It's right.")
  expect session.orrery == before
  _ = session.enter("repair")
  expect session == Session()
}

test "the game says whether the reader was right, stumped or fooled" {
  (nudges, judgment) = each(
    ("mars+47", "It's right. It takes 4 wheels to fool it, if you can find how."),
    ("mars+1 ceres+1 jupiter+1", "It's right. It takes 4 wheels to fool it, if you can find how."),
    ("mars+1 ceres+1 jupiter+1 saturn+1", "It's stumped, but it isn't fooled."),
    ("mars-1 ceres+4 jupiter+35 saturn-6", "You fooled it! The date was really 2027-01-06."),
    ("mars+1 ceres-4 jupiter-35 saturn+6", "You fooled it! The date was really 2027-01-06."),
  )

  var session = Session()
  _ = session.enter("crank 2027-01-06")
  _ = session.enter("nudge {nudges}")
  expect session.enter("read")
    == "{report.verdict(session.orrery.sight(), reader.read(session.orrery.sight()))}\n{judgment}"
}

test "explain and show describe the wheels as they are, after the nudges" {
  var session = Session()
  after_nudge = session.enter("nudge mars+3")
  expect session.enter("explain").contains("1969-07-20  #########. 9")
  expect session.enter("show") == after_nudge
  expect after_nudge.contains("Mars    41 of 47  nudged +3")
}

test "an orrery that no date fits says so, and can't repair itself" {
  var session = Session()
  _ = session.enter("nudge mercury+1 venus+1 earth+1 mars+1")
  before = session.orrery
  expect session.enter("read").contains("No date fits")
  expect session.enter("repair").contains("No date fits")
  expect session.orrery == before
}

// Mercury, Venus and Earth are back where they were after 41 * 43 * 45 = 79,335 days.
test "four well-chosen nudges pass for another day" {
  var session = Session()
  _ = session.enter("nudge mars+79335 ceres+79335 jupiter+79335 saturn+79335")
  reply = session.enter("read")
  expect reply.contains("The date is 2186-10-05")
  expect reply.contains("You fooled it! The date was really 1969-07-20.")
  expect session.enter("repair").contains("2186-10-05, with 0 wheels nudged")
}

// Moves all ten wheels to where `other` puts them, and then makes a few more nudges.
fn disguised(day: Day, other: Day, nudges: [Nudge]) -> Session {
  var session = Session()
  _ = session.obey(:crank(day))
  _ = session.obey(:nudge(Wheel.all.map(wheel => Nudge { wheel, teeth: other - day })))
  _ = session.obey(:nudge(copy nudges))
  session
}

type FewNudges = List<Nudge> where it.size <= 3

test "a repair names the date that it loses, once" (day: Day, other: Day, nudges: FewNudges) {
  read_day = each(day, other)
  var session = disguised(day, read_day, nudges), untouched = Session()
  view = untouched.obey(:crank(read_day)) else ""
  lost = time.Date.from_day_number(day - 719_162)
  confession = if read_day == day { "" } else { "\nYou fooled it! The date was really {lost}." }

  expect session.enter("repair") == view + confession
  expect session == untouched
  expect session.enter("repair") == view
}

test "each fooled repair names the date from just before it" {
  var session = disguised(0, 3_652_058, [])
  expect session.enter("repair").ends_with("\nYou fooled it! The date was really 0001-01-01.")
  _ = session.enter("nudge mars-79335 ceres-79335 jupiter-79335 saturn-79335")
  expect session.enter("repair").ends_with("\nYou fooled it! The date was really 9999-12-31.")
}

test "cover and uncover reply as show does, and doing either twice is harmless" {
  var session = Session()
  covered = session.enter("cover venus pluto venus")
  expect covered.ends_with("with 0 wheels nudged and 2 covered.")
  expect session.enter("show") == covered and session.enter("cover pluto") == covered

  uncovered = session.enter("uncover pluto venus mars")
  expect session.enter("show") == uncovered and session.enter("uncover venus") == uncovered
  expect session == Session()
}

test "with too few wheels, explain and repair give just that verdict, and change nothing" {
  var session = Session()
  _ = session.enter("nudge venus+1 pluto+1")
  _ = session.enter("cover mercury venus earth mars ceres jupiter saturn")
  before = session
  expect session.enter(each("explain", "repair")) == "Too few wheels: it needs 4, and can see 3."
  expect session == before
}

// `secret` only moves wheels that are covered. The rest of the game stays the same until one of
// those is uncovered while it's out of place.
test "no reply depends on where a covered wheel stands" (
  covered: List<Wheel>,
  nudges: FewNudges,
  secret: List<Nudge>,
  order: Order,
) {
  var honest = Session(has_color: true)
  honest.orrery = honest.orrery.after(nudges)
  honest.orrery.set_covered(covered + secret.map(nudge => nudge.wheel), true)
  var sly = copy honest
  sly.orrery = sly.orrery.after(secret)

  reset = secret.map(nudge => Placement { wheel: nudge.wheel, tooth: 0 })
  for next in [:read, :explain, each(order, :set(reset)), :repair] {
    if next is :uncover(wheels) and secret.any(nudge => wheels.has(nudge.wheel)) { return }
    expect sly.obey(next) == honest.obey(next)
  }
}

test "whichever wheels are covered, it can be fooled by as few as it says" {
  for covered in 0..1 << 10 {
    fewest = [4, 4, 3, 3, 2, 2, 1].get(covered.count_ones()) else continue
    var session = Session()
    session.orrery = with_covers(session.orrery, covered)
    count = if fewest == 1 { "1 wheel" } else { "{fewest} wheels" }
    expect session.enter("read").ends_with("It takes {count} to fool it, if you can find how.")

    // The first three wheels in sight can't tell the true day from one this much later.
    in_sight = Wheel.all.filter(wheel => not session.orrery.is_covered(wheel))
    gap = in_sight[0].teeth * in_sight[1].teeth * in_sight[2].teeth
    for wheel in in_sight[3..3 + fewest] {
      expect not session.enter("read").contains("You fooled it!")
      session.orrery.nudge(wheel, gap)
    }

    expect session.enter("read").ends_with("You fooled it! The date was really 1969-07-20.")
  }
}
