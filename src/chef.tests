// Makes one step with the rule "roll -> tuna tuna egg", and a handful of two.
fn step_on(plates: List<Dish>, capacity: Capacity) -> (Step, List<Dish>) {
  var rules = Rules.new(), belt = Belt.new(capacity)
  rules.set(:roll, [:tuna, :tuna, :egg])
  belt.load(plates)
  step = Chef { rules, handful: 2 }.step(edit belt)
  (step, belt.to_list())
}

test "the front plate chooses the rule, and the whole handful goes" {
  expect step_on([:roll, :miso, :crab], 9) == (:worked, [:crab, :tuna, :tuna, :egg])
}

test "the chef stops at a dish with no rule, or at less than a handful" {
  expect step_on([:miso, :roll], 9) == (:stopped, [:miso, :roll])
  expect step_on([:roll], 9) == (:stopped, [:roll])
  expect step_on([], 9) == (:stopped, [])
}

test "the handful comes off before the new plates go on" {
  expect step_on([:roll, :roll], 3) == (:worked, [:tuna, :tuna, :egg])
  expect step_on([:roll, :roll, :crab], 3) == (:overflowed, [:roll, :roll, :crab])
}
