// What's true of any run's loop, however the run is made.
part of shift

// Whether the belt at `step` is there again `period` steps later.
pub spec fn Shift.comes_back(self, step: Int, period: Int) -> Bool {
  step >= 0
    and period > 0
    and @lasts(step + period)
    and @plates_after(step) == @plates_after(step + period)
}

// Whether the belt at `step` isn't there again within `count` steps.
pub spec fn Shift.stays_away(self, step: Int, count: Int) -> Bool {
  every period in 1..=count { not @comes_back(step, period) }
}

pub spec fn Shift.first_comes_back(self, step: Int, period: Int) -> Bool {
  @comes_back(step, period) and @stays_away(step, period - 1)
}

pub proof fn lasts_fewer(shift: Shift, fewer: Int, steps: Int) {
  require fewer <= steps and shift.lasts(steps)
  claim shift.lasts(fewer)
}

pub proof fn comes_back_later(shift: Shift, step: Int, period: Int, later: Int) {
  require shift.comes_back(step, period) and step <= later
  claim shift.comes_back(later, period)
  decreases later - step

  if later > step {
    comes_back_later(shift, step, period, later - 1)
    lasts_fewer(shift, later, later - 1 + period)
  }
}

pub proof fn loops_forever(shift: Shift, step: Int, period: Int, steps: Int) {
  require shift.comes_back(step, period)
  claim shift.lasts(steps)

  comes_back_later(shift, step, period, max(step, steps))
  lasts_fewer(shift, steps, max(step, steps) + period)
}

// A run has only one loop, so what brings one of its belts back brings back any other.
pub proof fn periods_are_shared(
  shift: Shift,
  step: Int,
  period: Int,
  other: Int,
  other_period: Int,
) {
  require shift.comes_back(step, period) and shift.comes_back(other, other_period)
  claim shift.comes_back(step, other_period)
  decreases max(other - step, 0)

  // Go round the loop until the step is as late as the other.
  if step < other {
    periods_are_shared(shift, step + period, period, other, other_period)
    comes_back_later(shift, step, period, step + other_period)
  }
}

// A run that has repeated itself is in its loop now, and was there one period ago.
pub proof fn is_fresh_if_new(shift: Shift, steps: Int) {
  require shift.lasts(steps)
  require every period in 1..=steps { not shift.comes_back(steps - period, period) }
  claim shift.is_fresh(steps)
}

// The belt at `steps` stayed away for as long again, or until the run ended.
pub proof fn is_fresh_if_it_stays_away(shift: Shift, steps: Int, count: Int) {
  require shift.lasts(steps) and shift.stays_away(steps, count)
  require count >= steps or not shift.lasts(steps + count + 1)
  claim shift.is_fresh(steps)

  prove every period in 1..=steps { not shift.comes_back(steps - period, period) } by {
    comes_back_later(shift, steps - period, period, steps)
  }

  is_fresh_if_new(shift, steps)
}

// If the loop hasn't begun before `first`, nothing repeats until a whole period after that.
pub proof fn loop_starts_late(shift: Shift, inside: Int, period: Int, first: Int) {
  require shift.first_comes_back(inside, period) and not shift.comes_back(first - 1, period)
  require first >= 0
  claim shift.is_fresh(first + period - 1)
  claim if first + period > shift.allowance { shift.ends_with(:out_of_time) }

  last = first + period - 1
  prove every other in 1..=last { not shift.comes_back(last - other, other) } by {
    periods_are_shared(shift, inside, period, last - other, other)
  }

  is_fresh_if_new(shift, last)
  loops_forever(shift, inside, period, shift.allowance + 1)
}

spec fn Shift.last_step(self, ending: Ending) -> Int {
  match ending {
    :stopped(steps, _) | :overflowed(steps) | :looping(_, steps) => steps
    :out_of_time => @allowance
  }
}

proof fn ends_no_sooner(shift: Shift, a: Ending, b: Ending) {
  require shift.ends_with(a) and shift.ends_with(b)
  claim shift.last_step(a) >= shift.last_step(b)
  claim if b is :looping(_, _) { a is :looping(_, _) }

  if b is :looping(first, again) {
    loops_forever(shift, first, again - first, shift.last_step(a) + 1)
  }

  if a is :looping(first, again) {
    loops_forever(shift, first, again - first, shift.last_step(b) + 1)
  }

  if shift.last_step(a) < shift.last_step(b) {
    lasts_fewer(shift, shift.last_step(a) + 1, shift.last_step(b))
  }
}
