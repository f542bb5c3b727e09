// Why the panels are enough: one of them is untouched, and an untouched panel is right.
part of reader

pub proof fn some_panel_is_untouched(sight: Sight) {
  claim every day: Day {
    if limits.fits(sight, day) {
      any panel in panels(sight) { panel.supports(sight, day) }
    }
  } by {
    some_panel_supports(panel_table, sight, day)
  }
}

proof fn some_panel_supports(tested: PanelTable, sight: Sight, day: Day) {
  require limits.fits(sight, day)
  claim any panel in tested.by_cover[covered_set(sight)] { panel.supports(sight, day) }

  // As sets, the covered and nudged wheels are within the limit, so the build has tried this case.
  (covered_bits, nudged_bits) = (covered_set(sight), nudged_set(sight, day))

  // The build counts bits and the limit counts wheels, so each set's two counts have to be matched.
  size_of_set(covered_bits)
  size_of_set(nudged_bits)
  count_same(Wheel.all, wheel => is_in(covered_bits, wheel), wheel => sight.is_covered(wheel))
  count_same(Wheel.all, wheel => is_in(nudged_bits, wheel), wheel => sight.is_against(wheel, day))
  prove are_enough(tested.by_cover[covered_bits], covered_bits)
  prove one_is_clear(tested.by_cover[covered_bits], covered_bits, nudged_bits)
}

spec fn nudged_set(sight: Sight, day: Day) -> WheelSet {
  claim every wheel: Wheel { is_in(result, wheel) == sight.is_against(wheel, day) }

  Wheel.all.sum(wheel => Int(sight.is_against(wheel, day)) << Int(wheel))
}

proof fn size_of_set(set: WheelSet) {
  claim set.count_ones() == Wheel.all.count(wheel => is_in(set, wheel))
}

// Tries every way to nudge wheels within the limit.
fn are_enough(listed: [Panel], covered_bits: WheelSet) -> Bool {
  every nudged_bits in 0..1 << wheel_count {
    covered_bits.count_ones() + 2 * nudged_bits.count_ones() > spare_wheels
      or one_is_clear(listed, covered_bits, nudged_bits)
  }
}

fn one_is_clear(listed: [Panel], covered_bits: WheelSet, nudged_bits: WheelSet) -> Bool {
  listed.any(
    panel => panel.wheels.all(
      wheel => not is_in(covered_bits, wheel) and not is_in(nudged_bits, wheel)
    )
  )
}

// The position of one of the panel's wheels. The sum is only used if all four are in sight.
spec fn Panel.tooth(self, sight: Sight, place: Int) -> Int {
  if 0 <= place < needed_wheels { sight.position(@wheels[place]) else 0 } else { 0 }
}

spec fn Panel.weighted_sum(self, sight: Sight) -> Int {
  @weights[0] * @tooth(sight, 0)
    + @weights[1] * @tooth(sight, 1)
    + @weights[2] * @tooth(sight, 2)
    + @weights[3] * @tooth(sight, 3)
}

// Modulo the period, a day adds 1 to the weighted sum, and a wheel's passing 0 takes nothing away.
// The period spans the calendar, and the sum fits its type. The build tests this of each Panel that
// it works out, so `Panel.new` needs no proof of its own.
fn weights_are_right(
  wheels: [Wheel; needed_wheels],
  weights: [u32; needed_wheels],
  period: u32,
) -> Bool {
  period >= calendar_days
    and (Int(weights[0]) + weights[1] + weights[2] + weights[3]) % period == 1
    and (every at in 0..needed_wheels { (Int(weights[at]) * wheels[at].teeth) % period == 0 })
    and (every at in 0..needed_wheels { Int(period) % wheels[at].teeth == 0 })
    and (every at in 0..needed_wheels, other in 0..needed_wheels {
      Int(weights[other]) % wheels[at].teeth == Int(other == at)
    })
    and Int(weights[0]) * wheels[0].teeth
        + Int(weights[1]) * wheels[1].teeth
        + Int(weights[2]) * wheels[2].teeth
        + Int(weights[3]) * wheels[3].teeth
      <= u32.max_value()
}

proof fn sum_fits(panel: Panel, sight: Sight) {
  claim panel.weighted_sum(sight) <= u32.max_value()

  prove every at in 0..needed_wheels {
    0 <= panel.weights[at] * panel.tooth(sight, at) <= panel.weights[at] * panel.wheels[at].teeth
  }
}

proof fn supported_day_is_the_remainder(panel: Panel, sight: Sight) {
  claim every day: Day {
    if panel.supports(sight, day) { panel.weighted_sum(sight) % panel.period == day }
  } by {
    chinese_remainder(panel, sight, day)
  }
}

proof fn chinese_remainder(panel: Panel, sight: Sight, day: Day) {
  require panel.supports(sight, day)
  claim panel.weighted_sum(sight) % panel.period == day

  // The sum is the day times the total weight, less each wheel's whole turns. The lemma is about
  // one term of the sum, so it's used once for each of the panel's four wheels.
  (weights, wheels, period) = (panel.weights, panel.wheels, panel.period)
  turns_are_whole_periods(weights[0], wheels[0].teeth, period, day)
  turns_are_whole_periods(weights[1], wheels[1].teeth, period, day)
  turns_are_whole_periods(weights[2], wheels[2].teeth, period, day)
  turns_are_whole_periods(weights[3], wheels[3].teeth, period, day)

  // Apart from the day itself, all of that is whole periods.
  periods = (weights[0] + weights[1] + weights[2] + weights[3]) / period * day
    - periods_dropped(weights[0], wheels[0].teeth, period, day)
    - periods_dropped(weights[1], wheels[1].teeth, period, day)
    - periods_dropped(weights[2], wheels[2].teeth, period, day)
    - periods_dropped(weights[3], wheels[3].teeth, period, day)

  // So the day is the remainder.
  division_is_unique(panel.weighted_sum(sight), period, periods, day)
}

// How many periods the weighted sum has lost by this day, through one wheel's whole turns.
spec fn periods_dropped(weight: Int, teeth: Int, period: Int, day: Int) -> Int {
  if teeth > 0 and period > 0 { (weight * teeth / period) * (day / teeth) } else { 0 }
}

proof fn turns_are_whole_periods(weight: Int, teeth: Int, period: Int, day: Int) {
  require weight >= 0, teeth > 0, period > 0, day >= 0, (weight * teeth) % period == 0
  claim weight * (day % teeth)
    == weight * day - periods_dropped(weight, teeth, period, day) * period
}

// The other direction: the number that a panel works out really puts its wheels where they are.
proof fn remainder_fits_each_wheel(panel: Panel, sight: Sight) {
  claim every place in 0..needed_wheels {
    panel.weighted_sum(sight) % panel.period % panel.wheels[place].teeth
      == panel.tooth(sight, place)
  } by {
    fits_one_wheel(panel, place, sight)
  }
}

proof fn fits_one_wheel(panel: Panel, place: Int, sight: Sight) {
  require 0 <= place < needed_wheels
  claim panel.weighted_sum(sight) % panel.period % panel.wheels[place].teeth
    == panel.tooth(sight, place)

  // Each term of the sum is whole turns of this wheel, apart from the wheel's own position. The
  // lemma is about one term, so it's used once for each of the four.
  (weights, teeth) = (panel.weights, panel.wheels[place].teeth)
  term_in_turns(weights[0], panel.tooth(sight, 0), teeth)
  term_in_turns(weights[1], panel.tooth(sight, 1), teeth)
  term_in_turns(weights[2], panel.tooth(sight, 2), teeth)
  term_in_turns(weights[3], panel.tooth(sight, 3), teeth)
  turns = weights[0] / teeth * panel.tooth(sight, 0)
    + weights[1] / teeth * panel.tooth(sight, 1)
    + weights[2] / teeth * panel.tooth(sight, 2)
    + weights[3] / teeth * panel.tooth(sight, 3)
  division_is_unique(panel.weighted_sum(sight), teeth, turns, panel.tooth(sight, place))

  // So is each period that's taken off.
  periods_are_whole_turns(panel.weighted_sum(sight), panel.period, teeth)
}

proof fn term_in_turns(weight: Int, tooth: Int, teeth: Int) {
  require weight >= 0, teeth > 0
  claim if weight % teeth == 0 { weight * tooth == weight / teeth * tooth * teeth }
  claim if weight % teeth == 1 { weight * tooth == weight / teeth * tooth * teeth + tooth }
}

proof fn periods_are_whole_turns(sum: Int, period: Int, teeth: Int) {
  require sum >= 0, period > 0, teeth > 0, period % teeth == 0
  claim sum % period % teeth == sum % teeth
}
