import ./belt { belt_of }
import ./chef { Chef, Rules }
import ./notation { parse_row, parse_rules }
import ./row { Row }

data Game {
  rules: List<(Dish, List<Dish>)>,
  order: List<Dish>,
  handful: Int where 1 <= it <= 5,
  spare_room: u8,
}

test "a tape has the plates that the chef sees on a plain belt" (game: Game) {
  var rules = Rules.new()
  for index, dish in Dish.all[1..] { rules.set(dish, Dish.all[index..].first_items(index % 7)) }
  for (dish, plates) in game.rules { rules.set(dish, plates) }
  chef = Chef { rules, handful: game.handful }
  order = Row.of(game.order)
  shift = Shift { chef, order, capacity: order.size + game.spare_room + 1, allowance: 0 }
  cookbook = Cookbook.new(shift)
  var belt = belt_of(game.order, shift.capacity), tape = cookbook.start()
  for _ in 0..60 {
    expect tape.size == belt.size and cookbook.is_done(tape) == chef.is_done(belt)
    expect List.filled_by(cookbook.lap(tape), steps => cookbook.dish_at(tape, steps))
      == belt.to_list().chunks(game.handful).map(handful => handful[0])
    expect cookbook.step(edit tape) == chef.step(edit belt)
  }
}

data Leaping {
  rules: [List<u8>?; 5],
  order: List<u8>,
  dish_count: Int where 1 <= it <= 5,
  handful: Int where 1 <= it <= 9,
  spare_room: u16,
  table_bits: Int where 1 <= it <= 12,
  wants_sweeps: Bool,
  strides: List<u16>,
}

fn Leaping.dishes(self, numbers: [u8]) -> List<Dish> {
  numbers.map(number => Dish.all[Int(number) % @dish_count])
}

test "leaps and sweeps come to the same tape as single steps" (game: Leaping) {
  var rules = Rules.new()
  for index, rule in game.rules {
    if rule is some(plates) {
      rules.set(Dish.all[index], game.dishes(plates.repeat(3).first_items(2 * game.handful)))
    }
  }

  chef = Chef { rules, handful: game.handful }
  order = Row.of(game.dishes(game.order.first_items(20)).repeat(200))
  shift = Shift { chef, order, capacity: order.size + game.spare_room + 1, allowance: 0 }
  stepping = Cookbook.new(shift)
  var leaping = Cookbook.new(shift), a = stepping.start(), b = leaping.start()
  leaping.prepare_leaps(game.table_bits)
  if game.wants_sweeps { leaping.prepare_sweeps() }
  for steps in game.strides.first_items(10).map(stride => Int(stride) % 1500) {
    expect stepping.advance(edit a, steps) == leaping.advance(edit b, steps)
    expect a.steps == b.steps and a.lacking == b.lacking and a.looks_like(b)
  }
}

// These rules make a sweep's words as long as they can be, or empty, or stop in the middle of one.
test "sweeps come to the same tape as single steps, at their limits" {
  (rules, handful) = each(
    ("R -> RTRT; T -> SSRR; S -> TTSR", 2),
    ("R -> RT; T -> TR", 1),
    ("R -> RT; T -> TS; S -> T*99", 2),
    ("R -> ; T -> TRTTRRTT", 4),
    ("R -> RTRTTR; T -> ", 3),
    ("R -> RT; T -> TSR; S -> TRG", 2),
  )

  chef = Chef { rules: parse_rules(rules), handful }
  order = parse_row("R*{each(700, 701)} TTR*1500 T*{each(500, 503)}")
  shift = Shift { chef, order, capacity: 9000, allowance: 0 }
  stepping = Cookbook.new(shift)
  var sweeping = Cookbook.new(shift), a = stepping.start(), b = sweeping.start()
  sweeping.prepare_sweeps()
  expect sweeping.has_sweeps()
  for steps in [1, 100, 517, 3, 5000, 5000] {
    expect stepping.advance(edit a, steps) == sweeping.advance(edit b, steps)
    expect a.steps == b.steps and a.lacking == b.lacking and a.looks_like(b)
  }
}
