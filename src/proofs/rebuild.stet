// Where the plates that a run appends are at a later step.
part of rebuild

// No step adds more than `most` plates that will be seen.
proof fn laps_grow_slowly(cookbook: Cookbook, step: Int, count: Int, most: Int) {
  spec shift = cookbook.shift

  require step >= 0 and count >= 0 and shift.lasts(step + count)
  require most >= 0 and cookbook.recipes.longest <= most * shift.chef.handful

  claim count + shift.seen_after(step + count).size <= shift.seen_after(step).size + count * most

  if count > 0 {
    last = step + count - 1
    laps_grow_slowly(cookbook, step, count - 1, most)
    seen_moves_up(cookbook.recipes, shift, last, 1)
    one_more_is_added(shift, last, 0)
    knows_every_plate(cookbook.recipes.alphabet, shift, last)
    dish = shift.seen_after(last)[0]
    codes_read_back(cookbook.recipes.alphabet, dish)
    recipe_is_rule(cookbook.recipes, Int(number_of(cookbook.recipes.alphabet.code_bits(dish))))
    lacking = cookbook.recipes.lacking_after(0, shift.size_after(last))
    prove shift.chef.seen(shift.added(last, 1), lacking).size <= most
  }
}

// Whether the belt at `to` is what's left of the one at `from`, with these plates behind it.
spec fn has_appended(shift: Shift, from: Int, to: Int, appended: [Dish]) -> Bool {
  gone = (to - from) * shift.chef.handful
  all = shift.plates_after(from) + appended
  0 <= gone <= all.size and all[gone..] == shift.plates_after(to)
}

proof fn one_more_is_appended(shift: Shift, from: Int, step: Int, appended: [Dish]) {
  require step >= 0 and shift.lasts(step + 1) and has_appended(shift, from, step, appended)
  claim shift.seen_after(step).size > 0
  claim has_appended(shift, from, step + 1, appended + shift.chef.rule(shift.seen_after(step)[0]))
}

// Where the next plate that's appended to the belt at `step` will be at step `end`.
spec fn landing(shift: Shift, step: Int, end: Int) -> Int {
  shift.size_after(step) - (end - step) * shift.chef.handful
}

// Those of a step's new plates that haven't left by step `end` are there, in their order.
proof fn rule_lands(shift: Shift, step: Int, end: Int) {
  require 0 <= step < end and shift.lasts(end)

  spec start = landing(shift, step, end)
  spec rule = shift.chef.rule(shift.plates_after(step)[0])
  claim shift.seen_after(step).size > 0 and shift.seen_after(step)[0] == shift.plates_after(step)[0]
  claim landing(shift, step + 1, end) == start + rule.size <= shift.size_after(end)
  claim every i in max(start, 0)..start + rule.size {
    shift.plates_after(end)[i] == rule[i - start]
  }

  lasts_fewer(shift, step + 1, end)
}

// The `left` plates of the order that are still there at step `end` are at the front.
proof fn order_lands(shift: Shift, end: Int, left: Int, other: [Dish]) {
  require end >= 0 and shift.lasts(end) and left > 0 and left == landing(shift, 0, end)
  claim left <= shift.order.size and left <= shift.size_after(end)
  claim shift.order.plates()[shift.order.size - left..] == shift.plates_after(end)[..left]
  claim if other.size == shift.size_after(end) {
    last_unlike(other, shift.order.plates()[shift.order.size - left..], left)
      == last_unlike(other, shift.plates_after(end), left)
  }

  plates_move_up(shift, 0, end)
}

// Whether this is the rows' first difference, or there's none in their first `count` plates.
spec fn is_first_so_far(first: Difference?, got: [Dish], wanted: [Dish], count: Int) -> Bool {
  if first is none {
    begin_alike(got, wanted, count)
  } else {
    is_first_difference(first, got, wanted)
  }
}
