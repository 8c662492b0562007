// Reads a puzzle that a player wrote.
//
//   task: Serve a tuna for every three rolls.
//   take: 3
//   belt: 40
//   steps: 1000
//   order: R*39 => T*13
//   orders 1..12: R*(3*n) => T*n
//   orders 13..20: R*n => ?
//   solution: roll -> tuna
import ./belt { Capacity, max_capacity }
import ./chef { Chef, Handful, Rules }
import ./formula { Value, max_value }
import ./notation
import ./puzzle { Answer, Order, Puzzle, Wanted, judge }
import ./report { count_text, ending_text, outcome_text, plates_excerpt, wanted_excerpt }
import ./shift { Allowance, max_allowance }

const max_orders = 1000

pub type Refusal =
  | bad_line(line_number: Size, reason: Text)
  | missing(key: Text)
  | unserved(number: Size, plates: Text, wanted: Text, verdict: Text)

pub fn Refusal.message(self) -> Text {
  match self {
    :bad_line(line_number, reason) => "line {line_number} of the puzzle: {reason}"
    :missing(key) => "the puzzle has no {key}"
    :unserved(number, plates, wanted, verdict) =>
      "the puzzle's solution fails order {number} ({plates} => {wanted}): {verdict}"
  }
}

// What's wrong with a line, before its number is added.
type BadLine { reason: Text }

pub fn parse(name: Str, text: Str) -> Puzzle {
  claim if succeeds { 1 <= result.orders.size <= 1000 }

  // Nobody is given a puzzle that can't be solved.
  claim if succeeds {
    every order in result.orders {
      result.serves(result.solution_rules(), order.plates(), result.wanted(order, order.plates()))
    }
  }

  // It's the puzzle that the file has.
  claim if succeeds { is_settled_from(result, as_written(name, text)) }

  try_solution(as_written(name, text))
}

// Returns the puzzle as it's written, with its solution untried.
fn as_written(name: Str, text: Str) -> Puzzle {
  claim if succeeds { 1 <= result.orders.size <= max_orders }

  var draft = Draft {}
  notation.each_line(text, (line_number, line) => {
    draft.add_line(line_number, line) catch e { fail Refusal.bad_line(line_number, e.reason) }
  })

  draft.finish(name)
}

// Whether the puzzle is just as it was written, with every order in its place, but for an answer to
// each lone `?`. Any other order has none, so it wants the plates that it spells.
spec fn is_settled_from(puzzle: Puzzle, written: Puzzle) -> Bool {
  identical(puzzle, Puzzle { ..written, orders: puzzle.orders })
    and puzzle.orders.size == written.orders.size
    and every index, order in puzzle.orders { is_settled_order(order, written.orders[index]) }
}

spec fn is_settled_order(order: Order, written: Order) -> Bool {
  identical(order, Order { ..written, answer: order.answer })
    and (order.answer is not none) == (written.wanted_text.value.trim() == "?")
}

// The lines that have been read so far. `rules` are the solution's.
type Draft {
  task: Text? = none,
  hint: Text? = none,
  solution: Text? = none,
  rules: Rules = Rules.new(),
  handful: Handful? = none,
  capacity: Capacity? = none,
  allowance: Allowance? = none,
  orders: List<PlacedOrder> = [],
}
  claim @orders.size <= max_orders

// An order's rows are only checked at the end, since the belt may come after it.
data PlacedOrder { line_number: Size, order: Order }

fn Draft.add_line(edit self, line_number: Size, line: Str) {
  (before, some(after)) = line.cut(':')
    else fail BadLine { reason: "a line needs a key and a colon, as in: take: 2" }
  (key, value) = (before.trim(), after.trim())
  match key {
    "task" => add_text(edit @task, value)
    "hint" => add_text(edit @hint, value)
    "solution" => {
      notation.add_rules(edit @rules, value) catch e { fail BadLine { reason: e.message() } }
      add_text(edit @solution, value)
    }
    "take" => @handful = parse_limit(key, value, @handful, 1, max_capacity)
    "belt" => @capacity = parse_limit(key, value, @capacity, 1, max_capacity)
    "steps" => @allowance = parse_limit(key, value, @allowance, 0, max_allowance)
    "order" => @add_order(line_number, parse_order(value))
    else => {
      (first, last) = parse_range(key)
      order = parse_order(value)
      for n in first..=last { @add_order(line_number, Order { ..order, n }) }
    }
  }
}

fn add_text(edit text: Text?, line: Str) {
  if edit text is some(lines) { lines.add("\n{line}") } else { text = line }
}

fn parse_limit(key: Str, digits: Str, earlier: Int?, least: Int, most: Int) -> Int {
  if earlier is not none {
    fail BadLine { reason: "the puzzle already has a line for {key}" }
  }

  if digits.parse_digits(10) is some(limit) and least <= limit <= most { return limit }
  fail BadLine { reason: "{key} needs a number from {least} to {most.with_commas()}, in digits" }
}

// Reads `orders A..B`, which is the only key that isn't a single word.
fn parse_range(key: Str) -> (Value, Value) {
  if key.words().first() != "orders" {
    fail BadLine {
      reason: "\"{key}\" isn't a key. Write task, take, belt, steps, order, orders, hint or solution",
    }
  }

  if key.trim_prefix("orders").trim().cut_text("..") is (from, some(to))
      and from.parse_digits(10) is some(first)
      and to.parse_digits(10) is some(last)
      and first <= last <= max_value {
    return (first, last)
  }

  fail BadLine { reason: "orders needs a range A..B, such as 1..12, with 0 <= A <= B <= 10^18" }
}

fn parse_order(value: Str) -> Order {
  (plates, some(wanted)) = value.cut_text("=>")
    else fail BadLine { reason: "an order needs => before the wanted plates, as in: RR => T" }
  Order(plates, wanted)
}

fn Draft.add_order(edit self, line_number: Size, take order: Order) {
  if @orders.size == max_orders {
    fail BadLine { reason: "a puzzle has at most {max_orders.with_commas()} orders" }
  }

  @orders.push(PlacedOrder { line_number, order })
}

fn Draft.finish(self, name: Str) -> Puzzle {
  if @orders.is_empty() { fail Refusal.missing("orders") }
  puzzle = Puzzle {
    name,
    task: @task else fail Refusal.missing("task"),
    hint: @hint else "This puzzle has no hint.",
    solution: @solution else fail Refusal.missing("solution"),
    handful: @handful else fail Refusal.missing("take"),
    capacity: @capacity else fail Refusal.missing("belt"),
    allowance: @allowance else fail Refusal.missing("steps"),
    orders: @orders.map(placed => placed.order),
  }

  for placed in @orders {
    check_order(placed.order, puzzle.capacity) catch e {
      fail Refusal.bad_line(placed.line_number, e.reason)
    }
  }

  puzzle
}

fn check_order(order: Order, capacity: Capacity) {
  check_row("starting", order.plates_text.value, order.n, capacity)
  if not wants_answer(order) {
    check_row("wanted", order.wanted_text.value, order.n, capacity)
  }
}

fn wants_answer(order: Order) -> Bool { order.wanted_text.value.trim() == "?" }

fn check_row(side: Str, text: Str, n: Value?, capacity: Capacity) {
  _ = notation.parse_row(text, capacity, n) catch mistake {
    when = if n is some(value) { "when n is {value}, " } else { "" }
    reason = match mistake {
      :too_long => "{when}the {side} plates don't fit on a belt of {count_text(capacity, "plate")}"
      :bad_value(_, _) => "{when}{mistake.message()}"
      else => mistake.message()
    }

    fail BadLine { reason }
  }
}

// Returns the puzzle with an answer for each `?`.
fn try_solution(puzzle: Puzzle) -> Puzzle {
  claim if succeeds {
    every order in result.orders {
      result.serves(result.solution_rules(), order.plates(), result.wanted(order, order.plates()))
    }
  }

  claim if succeeds { is_settled_from(result, puzzle) }

  solution = Frozen.of(Chef { rules: puzzle.solution_rules(), handful: puzzle.handful })
  var orders = List<Order>()
  for index, order in puzzle.orders {
    if wants_answer(order) {
      orders.push(Order { ..order, answer: find_answer(puzzle, solution, index + 1, order) })
    } else {
      try_order(puzzle, solution.value, index + 1, order)
      orders.push(Order { ..order, answer: none })
    }
  }

  Puzzle { ..puzzle, orders }
}

fn try_order(puzzle: Puzzle, solution: Chef, number: Size, order: Order) {
  plates = order.plates()
  wanted = Wanted.spelled(order.spelled())
  shift = puzzle.shift(solution, plates)
  outcome = judge(shift, wanted)
  if outcome.verdict is not :served {
    verdict = outcome_text(shift, wanted, outcome)
    fail Refusal.unserved(number, plates_excerpt(plates).text, wanted_excerpt(wanted).text, verdict)
  }
}

// A solution that doesn't stop leaves no plates to want, so it fails the order.
fn find_answer(puzzle: Puzzle, solution: Frozen<Chef>, number: Size, order: Order) -> Answer {
  plates = order.plates()
  shift = puzzle.shift(solution.value, plates)
  ending = shift.run()
  :stopped(steps, left) = ending
    else fail Refusal.unserved(number, plates_excerpt(plates).text, "?", ending_text(shift, ending))
  Answer { solution, steps, excerpt: plates_excerpt(left) }
}
