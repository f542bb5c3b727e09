// Reads the dates, wheels, teeth and orders that the user types. They're checked here, and nowhere
// else.
import ./calendar
import ./orrery { Nudge, Placement }
import ./sight { Sight }
import ./wheels { Day, Wheel, wheel_count }

// A line of the game.
pub type Order =
  | crank(Day)
  | nudge(List<Nudge>)
  | set(List<Placement>)
  | cover(List<Wheel>)
  | uncover(List<Wheel>)
  | read
  | explain
  | repair
  | show
  | help
  | quit

// A word after the date, in the `crank` command.
pub type Change = nudge(Nudge) | cover(Wheel)

pub type Mistake =
  | bad_order
  | bad_date(Text)
  | bad_nudge(Text)
  | bad_placement(Text)
  | unknown_wheel(Text)
  | bad_position(Text)
  | wrong_position_count(Int)
  | no_such_tooth(Wheel)

pub fn Mistake.message(self) -> Text {
  match self {
    :bad_order => "try crank DATE, nudge mars+3, set mars=41, cover venus, uncover venus, "
      + "read, explain, repair, show, help or quit"
    :bad_date(word) => "\"{word}\" isn't a date from 0001-01-01 to 9999-12-31"
    :bad_nudge(word) => "\"{word}\" isn't a nudge, such as mars+3 or venus-10"
    :bad_placement(word) => "\"{word}\" isn't a wheel and a tooth, such as mars=41"
    :unknown_wheel(word) => {
      "there's no wheel called \"{word}\", only {Wheel.all.map(wheel => wheel.name).join(", ")}"
    }
    :bad_position(word) => "\"{word}\" isn't a position, such as 21, or x for a covered wheel"
    :wrong_position_count(count) => "expected {wheel_count} positions, but got {count}"
    :no_such_tooth(wheel) => "{wheel.title}'s position has to be from 0 to {wheel.teeth - 1}"
  }
}

pub fn parse_day(word: Str) -> Day { calendar.parse(word) else fail Mistake.bad_date(word) }

fn parse_wheel(name: Str) -> Wheel {
  Wheel.from_name(name.lower_ascii()) else fail Mistake.unknown_wheel(name)
}

const signs = ascii_set("+-")

// Reads a wheel's name and a signed number of teeth, such as mars+3.
pub fn parse_nudge(word: Str) -> Nudge {
  sign_at = word.find_in(signs) else fail Mistake.bad_nudge(word)
  teeth = word[sign_at..].to_int() else fail Mistake.bad_nudge(word)
  Nudge { wheel: parse_wheel(word[..sign_at]), teeth }
}

fn check_tooth(wheel: Wheel, tooth: Int) {
  if not (0 <= tooth < wheel.teeth) { fail Mistake.no_such_tooth(wheel) }
}

// Reads a wheel's name and one of its teeth, such as mars=41.
fn parse_placement(word: Str) -> Placement {
  (name, some(number)) = word.cut('=') else fail Mistake.bad_placement(word)
  tooth = number.to_int() else fail Mistake.bad_placement(word)
  wheel = parse_wheel(name)
  check_tooth(wheel, tooth)
  Placement { wheel, tooth }
}

// Reads a nudge, or a cover such as venus=x.
pub fn parse_change(word: Str) -> Change {
  match word.cut('=') {
    (name, some("x" | "X")) => :cover(parse_wheel(name))
    else => :nudge(parse_nudge(word))
  }
}

// Reads a tooth's number. Returns none for x, which stands for a covered wheel.
fn parse_position(word: Str) -> Int? {
  if word is "x" | "X" { return none }
  word.to_int() else fail Mistake.bad_position(word)
}

// Reads the `read` command's words, which are a position for each wheel.
pub fn parse_sight(typed: [Text]) -> Sight {
  claim succeeds
    == (typed.size == wheel_count
      and every wheel: Wheel { is_position_of(wheel, typed[Int(wheel)]) })

  claim if succeeds {
    every wheel: Wheel {
      result.position(wheel)
        == if typed[Int(wheel)] is "x" | "X" { none } else { typed[Int(wheel)].to_int() }
    }
  }

  // A word that's no position is reported before a wrong count, and that before a bad tooth.
  shown = typed.map(word => parse_position(word))
  if shown.size != wheel_count { fail Mistake.wrong_position_count(shown.size) }
  for at, wheel in Wheel.all {
    if shown[at] is some(tooth) { check_tooth(wheel, tooth) }
  }

  Sight.showing(shown)
}

spec fn is_position_of(wheel: Wheel, word: Str) -> Bool {
  word is "x" | "X" or (word.to_int() is some(tooth) and 0 <= tooth < wheel.teeth)
}

pub fn parse_order(line: Str) -> Order {
  typed = line.lower_ascii()
  parts = typed.words().list()
  match parts {
    ["crank", date] => :crank(parse_day(date))
    ["nudge", _, ..] => :nudge(parts[1..].map(word => parse_nudge(word)))
    ["set", _, ..] => :set(parts[1..].map(word => parse_placement(word)))
    ["cover", _, ..] => :cover(parts[1..].map(name => parse_wheel(name)))
    ["uncover", _, ..] => :uncover(parts[1..].map(name => parse_wheel(name)))
    ["read"] => :read
    ["explain"] => :explain
    ["repair"] => :repair
    ["show"] => :show
    ["help"] => :help
    ["quit"] => :quit
    else => fail Mistake.bad_order
  }
}

test "an order may have any case and spacing, but no words too many or too few" {
  expect parse_order("  Crank\t0001-01-02 ") == :crank(1)
  expect parse_order("Cover VENUS pluto") == :cover([:venus, :pluto])
  expect parse_order(
    each("", "crank", "nudge", "set", "cover", "uncover", "read it", "dance")
  ) fails :bad_order
}

test "a nudge is a wheel and a signed number" {
  expect parse_nudge("mars+3") == Nudge { wheel: :mars, teeth: 3 }
  expect parse_nudge("Pluto-100") == Nudge { wheel: :pluto, teeth: -100 }
  expect parse_nudge("vulcan+1") fails :unknown_wheel("vulcan")

  word = each("", "mars", "mars3", "mars+", "mars+-3", "mars+1.5", "mars+9223372036854775808")
  expect parse_nudge(word) fails :bad_nudge(_)
}

test "a placement is a wheel, = and a number" {
  expect parse_placement("Mars=41") == Placement { wheel: :mars, tooth: 41 }
  expect parse_placement("vulcan=3") fails :unknown_wheel("vulcan")
  expect parse_placement("=3") fails :unknown_wheel("")
  expect parse_placement(each("mars=47", "mars=-1")) fails :no_such_tooth(:mars)

  word = each("mars", "mars+3", "mars=", "mars=x", "mars==3", "mars=3=4", "mars=1.5", "41")
  expect parse_placement(word) fails :bad_placement(_)
}

test "a placement takes just the teeth that the read command takes" {
  odd = ["+5", "007", "-0", "x", "", "1e1", "256", "99999999999999999999"]
  for number in List.filled_by(72, at => "{at - 2}") + odd.map(word => Text(word)) {
    for at, wheel in Wheel.all {
      var typed = List.filled(wheel_count, Text("x"))
      typed[at] = number
      read: Int? = parse_sight(typed).position(wheel) catch _ { none }
      placed: Int? = parse_placement("{wheel.name}={number}").tooth catch _ { none }
      expect placed == read
    }
  }
}

test "a change is a nudge, or a wheel and =x" {
  expect parse_change("mars+3") == :nudge(Nudge { wheel: :mars, teeth: 3 })
  expect parse_change(each("venus=x", "Venus=X")) == :cover(:venus)
  expect parse_change("vulcan=x") fails :unknown_wheel("vulcan")
  expect parse_change(each("x", "venus=", "venus=3", "venus=xx", "venus=x=x")) fails :bad_nudge(_)
}
