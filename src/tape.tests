import ./chef { Chef, Rules }
import ./row { Row }

data Game {
  rules: List<(Dish, List<Dish>)>,
  order: List<Dish>,
  handful: Int where 1 <= it <= 5,
  spare_room: u8,
}

test "a tape has the plates that the chef sees on a plain belt" (game: Game) {
  var rules = Rules.new()
  for index, dish in Dish.all[1..] { rules.set(dish, Dish.all[index..].first_items(index % 7)) }
  for (dish, plates) in game.rules { rules.set(dish, plates) }
  chef = Chef { rules, handful: game.handful }
  order = Row.of(game.order)
  shift = Shift { chef, order, capacity: order.size + game.spare_room + 1, allowance: 0 }
  cookbook = Cookbook.new(shift)
  var belt = shift.start(), tape = cookbook.start()
  for _ in 0..60 {
    expect tape.size == belt.size and cookbook.is_done(tape) == chef.is_done(belt)
    expect List.filled_by(cookbook.lap(tape), steps => cookbook.dish_at(tape, steps))
      == belt.to_list().chunks(game.handful).map(handful => handful[0])
    expect cookbook.step(edit tape) == chef.step(edit belt)
  }
}

data Leaping {
  rules: [List<u8>?; 5],
  order: List<u8>,
  dish_count: Int where 1 <= it <= 5,
  handful: Int where 1 <= it <= 9,
  spare_room: u16,
  table_bits: Int where 1 <= it <= 12,
  strides: List<u8>,
}

fn Leaping.dishes(self, numbers: [u8]) -> List<Dish> {
  numbers.map(number => Dish.all[Int(number) % @dish_count])
}

test "leaps come to the same tape as single steps" (game: Leaping) {
  var rules = Rules.new()
  for index, rule in game.rules {
    if rule is some(plates) {
      rules.set(Dish.all[index], game.dishes(plates.repeat(3).first_items(2 * game.handful)))
    }
  }

  chef = Chef { rules, handful: game.handful }
  order = Row.of(game.dishes(game.order.first_items(20)).repeat(50))
  shift = Shift { chef, order, capacity: order.size + game.spare_room + 1, allowance: 0 }
  stepping = Cookbook.new(shift)
  var leaping = Cookbook.new(shift), a = stepping.start(), b = leaping.start()
  leaping.prepare_leaps(game.table_bits)
  for steps in game.strides.first_items(10) {
    expect stepping.advance(edit a, steps) == leaping.advance(edit b, steps)
    expect a.steps == b.steps and a.lacking == b.lacking and a.looks_like(b)
  }
}
