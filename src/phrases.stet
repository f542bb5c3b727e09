// The pieces of wording that more than one kind of output uses.
import ./sight { Sight }
import ./wheels { Wheel, WheelCount }

pub fn position(sight: Sight, wheel: Wheel) -> Text {
  if sight.position(wheel) is some(tooth) { "{tooth}" } else { "x" }
}

pub fn movement(offset: Int) -> Text {
  "{offset.abs().with_noun("tooth", "teeth")} {if offset > 0 { "forward" } else { "back" }}"
}

// Ends a sentence with how many wheels are covered. It's empty if none is.
pub fn and_covered(cover_count: WheelCount) -> Text {
  if cover_count == 0 { "" } else { " and {cover_count} covered" }
}
