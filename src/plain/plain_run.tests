// Compares every way of making a run with the plain one, and that with a list of all its belts.
import sim
import ../belt { Capacity }
import ../chef { Chef, Handful, Rules }
import ../menu { Dish }
import ../notation { parse_row, parse_rules }
import ../packed { Pace }
import ../shift { any_order, any_rules, any_word }

// With so few dishes and such small limits, every ending is common.
type Few = Int where 0 <= it <= 2
type Short = List<Few> where it.size <= 5

data Game {
  rules: [Short?; 3],
  order: List<Few>,
  handful: Int where 1 <= it <= 3,
  spare_room: Int where 0 <= it <= 20,
  allowance: Int where 0 <= it <= 150,
}

fn dishes(row: [Few]) -> List<Dish> { row.map(number => Dish.all[number]) }

fn Game.capacity(self) -> Capacity { max(@order.size + @spare_room, 1) }

// The patterns would take nearly all of these small games, so the other two ways are tried as well.
fn Game.run(self) -> Ending {
  var rules = Rules.new()
  for number, rule in @rules {
    if rule is some(row) { rules.set(Dish.all[number], dishes(row)) }
  }

  chef = Chef { rules, handful: @handful }
  order = Row.of(dishes(@order))
  shift = Shift { chef, order, capacity: @capacity(), allowance: @allowance }
  ending = shift.run()
  expect packed.run(shift) == ending and plain_run(shift) == ending
  ending
}

// The plain version keeps the belt in a list, and remembers every belt that it has seen.
fn Game.run_plainly(self) -> Ending {
  var plates = copy @order, seen = Map<List<Few>, Size>(), steps: Size = 0
  loop {
    if seen.get(plates) is some(first) { return :looping(first, steps) }
    seen[plates] = steps
    if plates.size < @handful { return :stopped(steps, Row.of(dishes(plates))) }
    rule = @rules[plates[0]] else return :stopped(steps, Row.of(dishes(plates)))
    if steps == @allowance { return :out_of_time }
    plates.remove_range(0, @handful)
    plates.extend(rule)
    if plates.size > @capacity() { return :overflowed(steps) }
    steps += 1
  }
}

test "it agrees with the plain version" (game: Game) { expect game.run() == game.run_plainly() }

// Post's tag system, 0 -> 00 and 1 -> 1101 with a handful of three, on copies of 100.
fn post(copies: Size, spare_room: Int, allowance: Int) -> Game {
  order: List<Few> = List.filled_by(3 * copies, i => if i % 3 == 0 { 1 } else { 0 })
  Game { rules: [[0, 0], [1, 1, 0, 1], none], order, handful: 3, spare_room, allowance }
}

test "it agrees with the plain version wherever the allowance or the belt ends" {
  game = post(each(1..=6), each(0, 3, 9, 13, 20), each(0..=60))
  expect game.run() == game.run_plainly()
}

test "a repeat on the last step is a loop, and one a step later is out of time" {
  expect post(2, 20, 21).run() == :looping(15, 21)
  expect post(2, 20, 20).run() == :out_of_time
}

test "a chef who stops on the last step is in time" {
  game = Game { rules: [[1], none, none], order: [0, 0], handful: 1, spare_room: 0, allowance: 2 }
  expect game.run() == :stopped(2, Row.of(dishes([1, 1])))
  expect Game { ..game, allowance: 1 }.run() == :out_of_time
}

test "an overflow that would come after the last step is out of time" {
  game = Game { rules: [[0, 0], none, none], order: [0], handful: 1, spare_room: 4, allowance: 5 }
  expect game.run() == :overflowed(4)
  expect Game { ..game, allowance: 4 }.run() == :out_of_time
}

// The rules swap the two dishes of a Thue-Morse row. After one lap the fingerprint is back where it
// began, but every plate is different.
test "a fingerprint that repeats isn't a loop" {
  var rules = Rules.new()
  rules.set(:avocado, [:bonito])
  rules.set(:bonito, [:avocado])
  chef = Chef { rules, handful: 1 }
  order = Row.of(List.filled_by(2048, i => Dish.all[u64(i).count_ones() % 2]))
  expect Shift { chef, order, capacity: 2048, allowance: 4095 }.run() == :out_of_time
  expect Shift { chef, order, capacity: 2048, allowance: 4096 }.run() == :looping(0, 4096)
  expect plain_run(Shift { chef, order, capacity: 2048, allowance: 4095 }) == :out_of_time
  expect plain_run(Shift { chef, order, capacity: 2048, allowance: 4096 }) == :looping(0, 4096)
}

// At this pace a run of a few thousand steps looks for a long loop several times on its way, gets
// the large table of leaps and thins its trail again and again.
const brisk = Pace {
  short_loop: 2,
  shortest_leg: 16,
  long_run: 300,
  first_search: 40,
  first_spacing: 8,
}

// Longer runs than the above can't remember every belt, so they're compared with `plain_run`.
fn expect_plain_ending(
  rules: Str,
  order: Str,
  handful: Handful,
  spare_room: Size,
  allowance: Size,
) -> Ending {
  chef = Chef { rules: parse_rules(rules), handful }
  plates = parse_row(order)
  shift = Shift { chef, order: plates, capacity: max(plates.size + spare_room, 1), allowance }
  ending = plain_run(shift)
  expect shift.run() == ending
  expect packed.run(shift) == ending
  expect packed.run(shift, brisk) == ending
  ending
}

// Tries the limits on both sides of the step at which the run ends, too.
fn expect_plain_endings(rules: Str, order: Str, handful: Handful, spare_room: Size, most: Size) {
  match expect_plain_ending(rules, order, handful, spare_room, most) {
    :stopped(steps, _) | :overflowed(steps) | :looping(_, steps) => for allowance in max(
      steps - 1,
      0,
    )..=steps + 1 {
      _ = expect_plain_ending(rules, order, handful, spare_room, allowance)
    }
    :out_of_time => {}
  }
}

test "generated games end as they do on the plain belt" (_seed: u64) {
  dish_count = sim.one_of([1, 2, 2, 2, 3, 3, 4, 5, 9, 26])
  handful = sim.one_of([1, 2, 2, 3, 3, 4, 7, 20])
  rules = any_rules(dish_count, handful)
  order = any_order(dish_count)
  trace((rules, order, handful))
  expect_plain_endings(rules, order, handful, sim.one_of([0, 3, 50, 5000]), Sim.below(20_000))
}

// Each rule appends exactly a handful, so the run can only end in a loop. It shuffles the dishes
// that the chef sees, which makes the loop long, and the last dish never comes back, which makes it
// start late.
fn any_lasting_rules(dish_count: Size, handful: Handful) -> Text {
  var next = copy Dish.all[..dish_count - 1]
  for index in 1..next.size { next.swap(index, Sim.below(index + 1)) }
  next.push(next[0])
  List
    .filled_by(dish_count, index => {
      "{Dish.all[index].name} -> {next[index].name} {any_word(dish_count, handful - 1)}"
    })
    .join("; ")
}

test "generated long loops are found in mid-run, at any pace" (_seed: u64) {
  dish_count = sim.one_of([3, 4, 5, 9, 26])
  handful = sim.one_of([1, 2, 3, 7])
  chef = Chef { rules: parse_rules(any_lasting_rules(dish_count, handful)), handful }
  order = parse_row(any_word(dish_count, handful * (1 + Sim.below(200))))
  pace = Pace {
    short_loop: Sim.below(4),
    shortest_leg: 1 + Sim.below(64),
    long_run: Sim.below(2000),
    first_search: Sim.below(500),
    first_spacing: 1 + Sim.below(32),
  }

  // This allowance would take weeks to use up.
  shift = Shift { chef, order, capacity: order.size, allowance: 1_000_000_000_000_000 }
  ending = plain_run(shift)
  :looping(_, again) = ending else panic("these rules can only loop")
  expect packed.run(shift, pace) == ending
  for allowance in again - 1..=again {
    limited = Shift { ..shift, allowance }
    expect packed.run(limited, pace) == plain_run(limited)
  }
}

// At the real pace, the first search in mid-run comes at 640,000 steps, the large table at a
// million, and the first thinning at 8.3 million.
test "generated games of millions of steps end as they do on the plain belt" {
  set_time_limit(120s)
  (dish_count, handful) = (each(3, 9), each(1, 3))
  rules = any_lasting_rules(dish_count, handful)
  copies = handful * each(500, 2000, 15_000)
  order = "{any_word(dish_count, 300)}*{copies} {any_word(dish_count, handful * 20)}"
  chef = Chef { rules: parse_rules(rules), handful }
  plates = parse_row(order)
  allowance = 8_400_000 + Sim.below(2_000_000)
  shift = Shift { chef, order: plates, capacity: plates.size, allowance }
  expect shift.run() == plain_run(shift)
}

test "Post's runs end as they do on the plain belt" {
  order = "TRR*{each(5, 7, 13, 14, 16, 21, 29, 32, 44)}"
  expect_plain_endings("R -> RR; T -> TTRT", order, 3, each(200, 100_000), 80_000)
}

// Each of these loops is longer than the spacing of a trail's marks.
test "long loops end as they do on the plain belt" {
  (rules, order, handful) = each(
    ("R -> R; T -> T; S -> R", "R*3000 S R*700 T", 1),
    ("R -> S; S -> T; T -> R; E -> R", "RST*900 E RRT*200", 1),
    ("R -> RE; T -> TT", "RR*4000 TG RE*300", 2),
    ("R -> AB; A -> RR; B -> RR; T -> EE; E -> TW", "R*3000 TT", 2),
    ("R -> R; T -> T", "R*70000 T", 1),
  )

  expect_plain_endings(rules, order, handful, 10, 150_000)
}

test "long rules and large handfuls end as they do on the plain belt" {
  (rules, order, handful) = each(
    ("R -> RT*150 R; T -> T*299", "R*3000", 300),
    ("R -> RST*40; S -> ; T -> T", "RSTT*10", 41),
    ("R -> ST*100; S -> ; T -> E", "R*3", 1),
  )

  expect_plain_endings(rules, order, handful, 3000, 5000)
}
