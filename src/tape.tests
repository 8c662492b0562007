import ./chef { Chef, Rules }
import ./row { Row }

data Game {
  rules: List<(Dish, List<Dish>)>,
  order: List<Dish>,
  handful: Int where 1 <= it <= 5,
  spare_room: u8,
}

test "a tape has the plates that the chef sees on a plain belt" (game: Game) {
  var rules = Rules.new()
  for index, dish in Dish.all[1..] { rules.set(dish, Dish.all[index..].first_items(index % 7)) }
  for (dish, plates) in game.rules { rules.set(dish, plates) }
  chef = Chef { rules, handful: game.handful }
  order = Row.of(game.order)
  shift = Shift { chef, order, capacity: order.size + game.spare_room + 1, allowance: 0 }
  cookbook = Cookbook.new(shift)
  var belt = shift.start(), tape = cookbook.start()
  for _ in 0..60 {
    expect tape.size == belt.size and cookbook.is_done(tape) == chef.is_done(belt)
    expect List.filled_by(cookbook.lap(tape), steps => cookbook.dish_at(tape, steps))
      == belt.to_list().chunks(game.handful).map(handful => handful[0])
    expect cookbook.step(edit tape) == chef.step(edit belt)
  }
}
