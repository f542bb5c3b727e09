// Draws the orrery from above, with a key beside it, in 21 rows of fewer than 80 columns.
//
// The sky is a grid of cells that are two characters wide, and so about square. Each wheel has its
// own ring of cells, so one planet can never hide another.
import math { tau }
import ./phrases
import ./sight { Sight }
import ./wheels { Day, Wheel, wheel_count }

// Cells are counted from the sun, with y going down.
data Cell { x: Int, y: Int }

const sky_radius = wheel_count

table Ink  | escape_code: Str {
  orbit    | "2"
  sun      | "1;33"
  in_place | "1;36"
  nudged   | "1;31"
}

fn Ink.paint(self, text: Str, has_color: Bool) -> Text {
  if has_color { "\u{1b}[{@escape_code}m{text}\u{1b}[0m" } else { text }
}

// A wheel that isn't where `day` would put it is marked, and so is the place where it belongs. A
// covered wheel is only in the key.
pub fn draw(sight: Sight, day: Day, has_color: Bool) -> Text {
  var marks = Map<Cell, Text>()
  marks[Cell { x: 0, y: 0 }] = Ink.sun.paint("**", has_color)
  for wheel in Wheel.all {
    tooth = sight.position(wheel) else continue
    ink = ink_for(sight.offset(wheel, day))
    marks[cell_of(wheel, day % wheel.teeth)] = ink.paint("()", has_color)
    marks[cell_of(wheel, tooth)] = ink.paint(wheel.title[..2], has_color)
  }

  var rows = List<Text>()
  for y in -sky_radius..=sky_radius {
    var row = ""
    for x in -sky_radius..=sky_radius {
      cell = Cell { x, y }
      row.add(marks.get(cell) else Ink.orbit.paint(orbit_dots(cell), has_color))
    }

    if Wheel.all.get(y + wheel_count / 2) is some(wheel) {
      row.add("   {key_line(sight, wheel, day, has_color)}")
    }

    rows.push(row.trim_end())
  }

  rows.join("\n")
}

fn ink_for(offset: Int) -> Ink {
  if offset == 0 { :in_place } else { :nudged }
}

fn key_line(sight: Sight, wheel: Wheel, day: Day, has_color: Bool) -> Text {
  offset = sight.offset(wheel, day)
  name = ink_for(offset).paint(wheel.title.pad_end(7), has_color)
  line = "{name} {phrases.position(sight, wheel).pad_start(2)} of {wheel.teeth}"
  if offset == 0 { line } else { "{line}  nudged {if offset > 0 { "+" } else { "" }}{offset}" }
}

fn orbit_radius(wheel: Wheel) -> F64 { F64(Int(wheel) + 1) }

// Returns the cell of the wheel's ring that's nearest to this tooth. Tooth 0 is at the top, and the
// rest follow clockwise.
fn cell_of(wheel: Wheel, tooth: Int) -> Cell {
  radius = orbit_radius(wheel)
  angle = tau * F64(tooth) / F64(wheel.teeth)
  (x, y) = (radius * angle.sin(), -radius * angle.cos())

  var ring = List<Cell>()
  for row in -sky_radius..=sky_radius {
    for column in -sky_radius..=sky_radius {
      if F64(column).hypot(F64(row)).round() == radius { ring.push(Cell { x: column, y: row }) }
    }
  }

  ring.min_by(cell => (F64(cell.x) - x).hypot(F64(cell.y) - y)) else panic("a ring has no cells")
}

// A braille character has four rows of two dots. These are their bits in its code.
const dot_bits: [[u32; 2]; 4] = [[0x01, 0x08], [0x02, 0x10], [0x04, 0x20], [0x40, 0x80]]
const blank_braille: u32 = 0x2800

// Returns two characters, whose four by four dots trace the orbits that cross the cell.
fn orbit_dots(cell: Cell) -> Text {
  var text = ""
  for half in 0..2 {
    var dots: u32 = 0
    for row, bits in dot_bits {
      for column, bit in bits {
        x = F64(cell.x) + (F64(2 * half + column) - 1.5) / 4.0
        y = F64(cell.y) + (F64(row) - 1.5) / 4.0
        distance = x.hypot(y)
        if Wheel.all.any(wheel => (distance - orbit_radius(wheel)).abs() < 0.125) { dots |= bit }
      }
    }

    text.push_char(
      if dots == 0 { ' ' } else { Char.of(blank_braille + dots) else panic("not braille") }
    )
  }

  text
}
