// How a loop of what the chef sees is a loop of the whole belt.
part of packed

// Whether the tape at `step` looks the same again `period` steps later.
spec fn looks_back(shift: Shift, step: Int, period: Int) -> Bool {
  step >= 0 and period > 0 and shift.lasts(step + period) and shift.looks_alike(step, step + period)
}

spec fn looks_away(shift: Shift, step: Int, count: Int) -> Bool {
  every period in 1..=count { not looks_back(shift, step, period) }
}

spec fn first_looks_back(shift: Shift, step: Int, period: Int) -> Bool {
  looks_back(shift, step, period) and looks_away(shift, step, period - 1)
}

proof fn looks_stay_alike(cookbook: Cookbook, step: Int, period: Int) {
  spec shift = cookbook.shift

  require looks_back(shift, step, period)

  claim looks_back(shift, step + 1, period)

  other = step + period
  lasts_fewer(shift, step + 1, other)
  seen_moves_up(cookbook.recipes, shift, step, 1)
  seen_moves_up(cookbook.recipes, shift, other, 1)
}

proof fn looks_back_later(cookbook: Cookbook, step: Int, period: Int, later: Int) {
  require looks_back(cookbook.shift, step, period) and step <= later
  claim looks_back(cookbook.shift, later, period)
  decreases later - step

  if later > step {
    looks_back_later(cookbook, step, period, later - 1)
    looks_stay_alike(cookbook, later - 1, period)
  }
}

// Belts that look alike get the same new plates, so they're the same once their last difference
// has left.
proof fn belts_meet(cookbook: Cookbook, step: Int, period: Int) {
  spec shift = cookbook.shift
  spec a = shift.plates_after(step)
  spec b = shift.plates_after(step + period)

  require looks_back(shift, step, period)

  claim shift.comes_back(step + steps_apart(a, b, shift.chef.handful), period)

  if a != b {
    position = last_unlike(a, b, a.size)
    count = position / shift.chef.handful
    gone = count * shift.chef.handful
    prove 0 <= gone <= position < gone + shift.chef.handful
    looks_back_later(cookbook, step, period, step + count)
    looks_stay_alike(cookbook, step + count, period)
    lasts_fewer(shift, step + count + 1, step + count + period)
    plates_move_up(shift, step, count)
    plates_move_up(shift, step + period, count)
    prove shift.added(step, count) == shift.added(step + period, count)
    mine = shift.plates_after(step + count)
    theirs = shift.plates_after(step + count + period)

    prove mine[0] == shift.seen_after(step + count)[0]
    prove mine[shift.chef.handful..] == theirs[shift.chef.handful..]
  }
}

proof fn looks_share_periods(
  cookbook: Cookbook,
  step: Int,
  period: Int,
  other: Int,
  other_period: Int,
) {
  spec shift = cookbook.shift

  require looks_back(shift, step, period) and shift.comes_back(other, other_period)

  claim looks_back(shift, step, other_period)

  decreases max(other - step, 0)

  if step >= other {
    comes_back_later(shift, other, other_period, step)
  } else {
    looks_share_periods(cookbook, step + period, period, other, other_period)
    looks_back_later(cookbook, step, period, step + other_period)
  }
}

// The belt's loop is just as long as the tape's, and it starts when their plates meet.
proof fn loop_is_found(cookbook: Cookbook, inside: Int, period: Int, step: Int, first: Int) {
  spec shift = cookbook.shift
  spec a = shift.plates_after(step)
  spec b = shift.plates_after(step + period)

  require first_looks_back(shift, inside, period)
  require looks_back(shift, step, period) and not looks_back(shift, step - 1, period)
  require first == step + steps_apart(a, b, shift.chef.handful)

  claim shift.comes_back(first, period) and shift.is_fresh(first + period - 1)
  claim if first + period > shift.allowance { shift.ends_with(:out_of_time) }

  belts_meet(cookbook, step, period)
  prove every shorter in 1..period { not shift.comes_back(first, shorter) } by {
    looks_share_periods(cookbook, inside, period, first, shorter)
  }

  if a != b { belts_stay_apart(shift, step, period) }
  loop_starts_late(shift, first, period, first)
}

proof fn ending_looks_away(cookbook: Cookbook, step: Int, count: Int, longest: Int) {
  spec shift = cookbook.shift

  require looks_away(shift, step, count) and not shift.lasts(step + count + 1)

  claim looks_away(shift, step, longest)

  prove every period in 1..=longest { not looks_back(shift, step, period) } by {
    lasts_fewer(shift, step + count + 1, step + period)
  }
}

proof fn is_fresh_if_it_looks_away(shift: Shift, steps: Int, longest: Int) {
  require shift.lasts(steps) and looks_away(shift, steps, longest)
  require every period in 1..=steps {
    not shift.comes_back(steps - period, period) or period <= longest
  }

  claim shift.is_fresh(steps)

  prove every period in 1..=steps { not shift.comes_back(steps - period, period) } by {
    comes_back_later(shift, steps - period, period, steps)
  }

  is_fresh_if_new(shift, steps)
}
