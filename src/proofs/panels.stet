// Why the panels are enough: one of them is untouched, and an untouched panel is right.
part of reader

pub proof fn some_panel_is_untouched(sight: Sight) {
  claim every day: Day {
    if sight.fits(day) {
      any panel in panels(sight) { panel.supports(sight, day) }
    }
  }
}

spec fn Panel.weighted_sum(self, sight: Sight) -> Int {
  @weights[0] * (sight.position(@wheels[0]) else 0)
    + @weights[1] * (sight.position(@wheels[1]) else 0)
    + @weights[2] * (sight.position(@wheels[2]) else 0)
    + @weights[3] * (sight.position(@wheels[3]) else 0)
}

// What a whole turn of one of the panel's wheels would add to the weighted sum.
spec fn Panel.turn(self, at: Int) -> Int {
  if 0 <= at < needed_wheels { @weights[at] * @wheels[at].teeth } else { 0 }
}

// Modulo the period, a day adds 1 to the weighted sum, and a wheel's passing 0 takes nothing away.
// The period spans the calendar, and the sum fits its type.
spec fn Panel.is_sound(self) -> Bool {
  @period >= calendar_days
    and (@weights[0] + @weights[1] + @weights[2] + @weights[3]) % @period == 1
    and (every at in 0..needed_wheels { @turn(at) % @period == 0 })
    and @turn(0) + @turn(1) + @turn(2) + @turn(3) <= u32.max_value()
}

// This is about the numbers that the build worked out, so `Panel.new` needs no proof of its own.
proof fn panel_is_sound(panel: Panel, sight: Sight) {
  require panels(sight).has(panel)
  claim panel.is_sound()
}

proof fn supported_day_is_the_remainder(panel: Panel, sight: Sight) {
  require panel.is_sound()
  claim every day: Day {
    if panel.supports(sight, day) { panel.weighted_sum(sight) % panel.period == day }
  } by {
    chinese_remainder(panel, sight, day)
  }
}

proof fn chinese_remainder(panel: Panel, sight: Sight, day: Day) {
  require panel.is_sound(), panel.supports(sight, day)
  claim panel.weighted_sum(sight) % panel.period == day

  // The sum is the day times the total weight, less each wheel's whole turns.
  (weights, wheels, period) = (panel.weights, panel.wheels, panel.period)
  turns_are_whole_periods(weights[0], wheels[0].teeth, period, day)
  turns_are_whole_periods(weights[1], wheels[1].teeth, period, day)
  turns_are_whole_periods(weights[2], wheels[2].teeth, period, day)
  turns_are_whole_periods(weights[3], wheels[3].teeth, period, day)  // all four alike

  // Apart from the day itself, all of that is whole periods.
  periods = (weights[0] + weights[1] + weights[2] + weights[3]) / period * day
    - periods_dropped(weights[0], wheels[0].teeth, period, day)
    - periods_dropped(weights[1], wheels[1].teeth, period, day)
    - periods_dropped(weights[2], wheels[2].teeth, period, day)
    - periods_dropped(weights[3], wheels[3].teeth, period, day)

  // So the day is the remainder.
  division_is_unique(panel.weighted_sum(sight), period, periods, day)
}

// How many periods the weighted sum has lost by this day, through one wheel's whole turns.
spec fn periods_dropped(weight: Int, teeth: Int, period: Int, day: Int) -> Int {
  if teeth > 0 and period > 0 { (weight * teeth / period) * (day / teeth) } else { 0 }
}

proof fn turns_are_whole_periods(weight: Int, teeth: Int, period: Int, day: Int) {
  require weight >= 0, teeth > 0, period > 0, day >= 0, (weight * teeth) % period == 0
  claim weight * (day % teeth)
    == weight * day - periods_dropped(weight, teeth, period, day) * period
}

// The other direction: the number that a panel works out really puts its wheels where they are.
proof fn remainder_fits_each_wheel(panel: Panel, sight: Sight) {
  require panels(sight).has(panel)
  claim every wheel in panel.wheels {
    panel.weighted_sum(sight) % panel.period % wheel.teeth == sight.position(wheel)
  }

  if panels(sight).find(panel) is some(at) {
    prove every place in 0..needed_wheels {
      panel.weighted_sum(sight) % panel.period % panel.wheels[place].teeth
        == sight.position(panel.wheels[place])
    } by {
      fits_one_wheel(at, place, sight)
    }
  }
}

proof fn fits_one_wheel(at: Int, place: Int, sight: Sight) {
  require 0 <= at < panels(sight).size, 0 <= place < needed_wheels
  claim panels(sight)[at].weighted_sum(sight) % panels(sight)[at].period
      % panels(sight)[at].wheels[place].teeth
    == sight.position(panels(sight)[at].wheels[place])
}
