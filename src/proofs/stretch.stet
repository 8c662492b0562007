// What a stretch of steps does to the belt, while the chef is still taking the plates that it began
// with.
part of shift

pub spec fn Shift.seen_after(self, steps: Int) -> [Dish] { @chef.seen(@plates_after(steps), 0) }

// What's appended in the `count` steps that follow `step`.
pub spec fn Shift.added(self, step: Int, count: Int) -> [Dish] {
  seen = @seen_after(step)
  @chef.appends(seen[..count.clamp(0, seen.size)])
}

pub spec fn Shift.size_after(self, steps: Int) -> Int { @plates_after(steps).size }

// Whether two belts have the same size, and the chef will see the same dishes on them.
pub spec fn Shift.looks_alike(self, a: Int, b: Int) -> Bool {
  @size_after(a) == @size_after(b) and @seen_after(a) == @seen_after(b)
}

pub proof fn handfuls_are_seen(shift: Shift, step: Int, count: Int) {
  require count >= 0 and count * shift.chef.handful <= shift.size_after(step)
  claim count <= shift.seen_after(step).size
}

pub proof fn all_are_seen(shift: Shift, step: Int) {
  require shift.chef.handful == 1
  claim shift.seen_after(step) == shift.plates_after(step)
}

pub proof fn one_more_is_added(shift: Shift, step: Int, count: Int) {
  require 0 <= count < shift.seen_after(step).size
  claim shift.added(step, count + 1)
    == shift.added(step, count) + shift.chef.rule(shift.seen_after(step)[count])
}

// The plates move up by a handful in each step, and the new ones go behind them.
pub proof fn plates_move_up(shift: Shift, step: Int, count: Int) {
  require step >= 0 and count >= 0 and shift.lasts(step + count)
  require count * shift.chef.handful <= shift.size_after(step)
  claim shift.plates_after(step + count)
    == shift.plates_after(step)[count * shift.chef.handful..] + shift.added(step, count)

  if count > 0 { plates_move_up(shift, step, count - 1) }
}

// The steps can be made if each has a rule and room for its plates.
pub proof fn stretch_lasts(shift: Shift, step: Int, count: Int) {
  require step >= 0 and 0 <= count <= shift.seen_after(step).size and shift.lasts(step)
  require count * shift.chef.handful <= shift.size_after(step)
  require every i in 0..count { shift.chef.has_rule(shift.seen_after(step)[i]) }
  require every i in 1..=count {
    shift.size_after(step) - i * shift.chef.handful + shift.added(step, i).size <= shift.capacity
  }

  claim shift.lasts(step + count)

  if count > 0 {
    stretch_lasts(shift, step, count - 1)
    plates_move_up(shift, step, count - 1)
    one_more_is_added(shift, step, count - 1)
  }
}

// Whether no belt up to this step has more than `peak` plates.
pub spec fn Shift.stays_within(self, steps: Int, peak: Int) -> Bool {
  every step in 0..=steps { @size_after(step) <= peak }
}

// A belt in a loop is never longer than it has been.
pub proof fn is_fresh_if_it_grows(shift: Shift, steps: Int, later: Int, peak: Int) {
  require steps <= later and shift.lasts(steps)
  require shift.stays_within(later, peak) and shift.size_after(later + 1) > peak
  claim shift.is_fresh(steps)

  prove every period in 1..=steps { not shift.comes_back(steps - period, period) } by {
    comes_back_later(shift, steps - period, period, later + 1 - period)
  }

  is_fresh_if_new(shift, steps)
}

// Two belts of a run are different for as long as `Row.steps_to_meet` says.
pub proof fn belts_stay_apart(shift: Shift, step: Int, period: Int) {
  spec a = shift.plates_after(step)
  spec b = shift.plates_after(step + period)

  require step >= 0 and period > 0 and a != b

  claim not shift.comes_back(step + row.steps_apart(a, b, shift.chef.handful) - 1, period)

  count = row.steps_apart(a, b, shift.chef.handful) - 1
  position = row.last_unlike(a, b, min(a.size, b.size))
  if shift.lasts(step + count + period) {
    lasts_fewer(shift, step + count, step + count + period)
    plates_move_up(shift, step, count)
    plates_move_up(shift, step + period, count)
    if position < 0 {
      handfuls_are_seen(shift, step, count)
      handfuls_are_seen(shift, step + period, count)
      prove every i in 0..count {
        shift.seen_after(step)[i] == shift.seen_after(step + period)[i]
      }
    }
  }
}
