// These tests skip to a step. Those of how a run ends are in plain/plain_run.tests.
import sim
import ./belt { belt_of }
import ./chef { Handful }
import ./notation { parse_row, parse_rules }

pub fn any_word(dish_count: Size, size: Size) -> Text {
  List.filled_by(size, _ => "{Char(Dish.all[Sim.below(dish_count)].letter())}").join("")
}

// The rules append about a handful each, since other runs soon stop or overflow.
pub fn any_rules(dish_count: Size, handful: Handful) -> Text {
  spread = sim.one_of([0, 1, 1, 1, 2, Int(handful)])
  var rules = List<Text>()
  for dish in Dish.all[..dish_count] {
    if Sim.below(6 * dish_count) == 0 { continue }
    size = max(handful - spread + Sim.below(2 * spread + 1), 0)
    rules.push("{dish.name} -> {any_word(dish_count, size)}")
  }

  rules.join("; ")
}

pub fn any_order(dish_count: Size) -> Text {
  List
    .filled_by(1 + Sim.below(3), _ => {
      "{any_word(dish_count, 1 + Sim.below(4))}*{1 + Sim.below(sim.one_of([1, 10, 100, 400]))}"
    })
    .join(" ")
}

// Makes single steps in a generated game. `scene` gets the game, how many steps were made, and the
// plates that they left.
fn after_any_steps(scene: fn(Shift, Size, List<Dish>)) {
  dish_count = sim.one_of([1, 2, 2, 3, 4, 5, 26])
  handful = sim.one_of([1, 2, 3, 7, 20, 300])
  chef = Chef { rules: parse_rules(any_rules(dish_count, handful)), handful }
  order = parse_row(any_order(dish_count))
  capacity = order.size + sim.one_of([0, 50, 5000])
  shift = Shift { chef, order, capacity, allowance: Sim.below(sim.one_of([3, 100, 3000])) }
  var belt = belt_of(order.to_list(), capacity), steps: Size = 0
  while steps < shift.allowance and chef.step(edit belt) is :worked { steps += 1 }
  scene(shift, steps, belt.to_list())
}

test "skipping to any step gives the belt that single steps do" (_seed: u64) {
  after_any_steps((shift, steps, left) => {
    expect shift.belt_after(steps).to_list() == left
    expect rebuild.row_after(shift, steps).to_list() == left
  })
}

// Returns the plates with one more, one fewer or one changed, at either end or anywhere between.
fn near_misses(plates: [Dish]) -> List<List<Dish>> {
  if plates.is_empty() { return [[:avocado]] }
  [0, Sim.below(plates.size), plates.size - 1].flat_map(at => {
    other = Dish.all[(Int(plates[at]) + 1) % Dish.all.size]
    (front, back) = (plates[..at], plates[at + 1..])
    misses: List<List<Dish>> = [
      front + [plates[at], plates[at]] + back,
      front + back,
      front + [other] + back,
    ]
    misses
  })
}

test "only the plates that single steps leave are recognized after any step" (_seed: u64) {
  after_any_steps((shift, steps, left) => {
    for plates in near_misses(left) + [left, []] {
      first = Row.of(plates).first_difference(Row.of(left))
      expect (first is none) == (plates == left)
      expect shift.difference_after(steps, Row.of(plates)) == first
      expect rebuild.difference_after(shift, steps, Row.of(plates)) == first
    }
  })
}
