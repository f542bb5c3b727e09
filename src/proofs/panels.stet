// Why the ten panels are enough: one of them is untouched, and an untouched panel is right.
part of reader

pub proof fn some_panel_is_untouched(orrery: Orrery) {
  claim every day: Day {
    if orrery.wheels_against(day) <= nudge_limit {
      any panel in panels { panel.supports(orrery, day) }
    }
  }
}

spec fn Panel.weighted_sum(self, orrery: Orrery) -> Int {
  @weights[0] * orrery.position(@wheels[0])
    + @weights[1] * orrery.position(@wheels[1])
    + @weights[2] * orrery.position(@wheels[2])
    + @weights[3] * orrery.position(@wheels[3])
}

// What a whole turn of one of the panel's wheels would add to the weighted sum.
spec fn Panel.turn(self, at: Int) -> Int {
  if 0 <= at < needed_wheels { @weights[at] * @wheels[at].teeth } else { 0 }
}

// Modulo the period, a day adds 1 to the weighted sum, and a wheel's passing 0 takes nothing away.
// The period spans the calendar, and the sum fits its type.
spec fn Panel.is_sound(self) -> Bool {
  @period >= calendar_days
    and (@weights[0] + @weights[1] + @weights[2] + @weights[3]) % @period == 1
    and (every at in 0..needed_wheels { @turn(at) % @period == 0 })
    and @turn(0) + @turn(1) + @turn(2) + @turn(3) <= u32.max_value()
}

// This is about the numbers that the build worked out, so `Panel.new` needs no proof of its own.
proof fn panel_is_sound(panel: Panel) {
  require panels.has(panel)
  claim panel.is_sound()
}

proof fn supported_day_is_the_remainder(panel: Panel, orrery: Orrery) {
  require panel.is_sound()
  claim every day: Day {
    if panel.supports(orrery, day) { panel.weighted_sum(orrery) % panel.period == day }
  } by {
    chinese_remainder(panel, orrery, day)
  }
}

proof fn chinese_remainder(panel: Panel, orrery: Orrery, day: Day) {
  require panel.is_sound(), panel.supports(orrery, day)
  claim panel.weighted_sum(orrery) % panel.period == day

  // The sum is the day times the total weight, less each wheel's whole turns.
  (weights, wheels, period) = (panel.weights, panel.wheels, panel.period)
  turns_are_whole_periods(weights[0], wheels[0].teeth, period, day)
  turns_are_whole_periods(weights[1], wheels[1].teeth, period, day)
  turns_are_whole_periods(weights[2], wheels[2].teeth, period, day)
  turns_are_whole_periods(weights[3], wheels[3].teeth, period, day)  // all four alike

  // Apart from the day itself, all of that is whole periods.
  periods = (weights[0] + weights[1] + weights[2] + weights[3]) / period * day
    - periods_dropped(weights[0], wheels[0].teeth, period, day)
    - periods_dropped(weights[1], wheels[1].teeth, period, day)
    - periods_dropped(weights[2], wheels[2].teeth, period, day)
    - periods_dropped(weights[3], wheels[3].teeth, period, day)

  // So the day is the remainder.
  division_is_unique(panel.weighted_sum(orrery), period, periods, day)
}

// How many periods the weighted sum has lost by this day, through one wheel's whole turns.
spec fn periods_dropped(weight: Int, teeth: Int, period: Int, day: Int) -> Int {
  if teeth > 0 and period > 0 { (weight * teeth / period) * (day / teeth) } else { 0 }
}

proof fn turns_are_whole_periods(weight: Int, teeth: Int, period: Int, day: Int) {
  require weight >= 0, teeth > 0, period > 0, day >= 0, (weight * teeth) % period == 0
  claim weight * (day % teeth)
    == weight * day - periods_dropped(weight, teeth, period, day) * period
}

// The other direction: the number that a panel works out really puts its wheels where they are.
proof fn remainder_fits_each_wheel(panel: Panel, orrery: Orrery) {
  require panels.has(panel)
  claim every wheel in panel.wheels {
    panel.weighted_sum(orrery) % panel.period % wheel.teeth == orrery.position(wheel)
  }

  if panels.find(panel) is some(at) {
    prove every place in 0..needed_wheels {
      panel.weighted_sum(orrery) % panel.period % panel.wheels[place].teeth
        == orrery.position(panel.wheels[place])
    } by {
      fits_one_wheel(at, place, orrery)
    }
  }
}

proof fn fits_one_wheel(at: Int, place: Int, orrery: Orrery) {
  require 0 <= at < 10, 0 <= place < needed_wheels
  claim panels[at].weighted_sum(orrery) % panels[at].period % panels[at].wheels[place].teeth
    == orrery.position(panels[at].wheels[place])
}
