// Reads a puzzle that a player wrote.
//
//   task: Serve a tuna for every three rolls.
//   take: 3
//   belt: 40
//   steps: 1000
//   order: R*39 => T*13
//   orders 1..12: R*(3*n) => T*n
//   orders 13..20: R*n => ?
//   solution: roll -> tuna
import ./belt { Capacity, max_capacity }
import ./chef { Chef, Handful, Rules }
import ./formula { Value, max_value }
import ./notation
import ./puzzle { Answer, OpenOrder, Order, Puzzle, RowText }
import ./report { count_text, ending_text, outcome_text, plates_excerpt, wanted_excerpt }
import ./row { Row }
import ./shift { Allowance, max_allowance }

const max_orders = 1000

pub type Refusal =
  | bad_line(line_number: Size, reason: Text)
  | missing(key: Text)
  | unserved(number: Size, plates: Text, wanted: Text, verdict: Text)

pub fn Refusal.message(self) -> Text {
  match self {
    :bad_line(line_number, reason) => "line {line_number} of the puzzle: {reason}"
    :missing(key) => "the puzzle has no {key}"
    :unserved(number, plates, wanted, verdict) =>
      "the puzzle's solution fails order {number} ({plates} => {wanted}): {verdict}"
  }
}

// What's wrong with a line, before its number is added.
type BadLine { reason: Text }

pub fn parse(name: Str, text: Str) -> Puzzle {
  claim if succeeds { 1 <= result.orders.size <= 1000 }

  // Nobody is given a puzzle that can't be solved.
  claim if succeeds {
    every order in result.orders {
      order.plates.row().size <= result.capacity
        and result.open(order).is_served_by(result.solution_rules())
    }
  }

  // It's the puzzle that the file has.
  claim if succeeds { is_settled_from(result, as_written(name, text)) }

  try_solution(as_written(name, text))
}

// A puzzle as it's written, with its solution untried. `heading` is all of it but the orders.
data WrittenPuzzle { heading: Puzzle, orders: List<WrittenOrder> }

// `wanted` may be a `?`, which only becomes an `Order` once the solution has been tried.
data WrittenOrder { line_number: Size, plates: RowText, wanted: RowText }

fn WrittenOrder.wants_answer(self) -> Bool { @wanted.text.value.trim() == "?" }

fn WrittenOrder.with_n(self, n: Value) -> WrittenOrder {
  WrittenOrder { ..self, plates: RowText { ..@plates, n }, wanted: RowText { ..@wanted, n } }
}

fn as_written(name: Str, text: Str) -> WrittenPuzzle {
  claim if succeeds { 1 <= result.orders.size <= max_orders }

  var draft = Draft {}
  notation.each_line(text, (line_number, line) => {
    draft.add_line(line_number, line) catch e { fail Refusal.bad_line(line_number, e.reason) }
  })

  draft.finish(name)
}

// Whether the puzzle is just as it was written, with every order in its place, but for an answer to
// each lone `?`. Any other order has none, so it wants the plates that it spells.
spec fn is_settled_from(puzzle: Puzzle, written: WrittenPuzzle) -> Bool {
  identical(puzzle, Puzzle { ..written.heading, orders: puzzle.orders })
    and puzzle.orders.size == written.orders.size
    and every index, order in puzzle.orders { is_settled_order(order, written.orders[index]) }
}

spec fn is_settled_order(order: Order, written: WrittenOrder) -> Bool {
  is_question = written.wanted.text.value.trim() == "?"
  identical(order.plates, written.plates) and match order.wanted {
    :spelled(text) => not is_question and identical(text, written.wanted)
    :left_by(_) => is_question
  }
}

// The lines that have been read so far. `rules` are the solution's.
type Draft {
  task: Text? = none,
  hint: Text? = none,
  solution: Text? = none,
  rules: Rules = Rules.new(),
  handful: Handful? = none,
  capacity: Capacity? = none,
  allowance: Allowance? = none,
  orders: List<WrittenOrder> = [],
}
  claim @orders.size <= max_orders

fn Draft.add_line(edit self, line_number: Size, line: Str) {
  (before, some(after)) = line.cut(':')
    else fail BadLine { reason: "a line needs a key and a colon, as in: take: 2" }
  (key, value) = (before.trim(), after.trim())
  match key {
    "task" => add_text(edit @task, value)
    "hint" => add_text(edit @hint, value)
    "solution" => {
      notation.add_rules(edit @rules, value) catch e { fail BadLine { reason: e.message() } }
      add_text(edit @solution, value)
    }
    "take" => @handful = parse_limit(key, value, @handful, 1, max_capacity)
    "belt" => @capacity = parse_limit(key, value, @capacity, 1, max_capacity)
    "steps" => @allowance = parse_limit(key, value, @allowance, 0, max_allowance)
    "order" => @add_order(parse_order(line_number, value))
    else => {
      (first, last) = parse_range(key)
      order = parse_order(line_number, value)
      for n in first..=last { @add_order(order.with_n(n)) }
    }
  }
}

fn add_text(edit text: Text?, line: Str) {
  if edit text is some(lines) { lines.add("\n{line}") } else { text = line }
}

fn parse_limit(key: Str, digits: Str, earlier: Int?, least: Int, most: Int) -> Int {
  if earlier is not none {
    fail BadLine { reason: "the puzzle already has a line for {key}" }
  }

  if digits.parse_digits(10) is some(limit) and least <= limit <= most { return limit }
  fail BadLine { reason: "{key} needs a number from {least} to {most.with_commas()}, in digits" }
}

// Reads `orders A..B`, which is the only key that isn't a single word.
fn parse_range(key: Str) -> (Value, Value) {
  if key.words().first() != "orders" {
    fail BadLine {
      reason: "\"{key}\" isn't a key. Write task, take, belt, steps, order, orders, hint or solution",
    }
  }

  if key.trim_prefix("orders").trim().cut_text("..") is (from, some(to))
      and from.parse_digits(10) is some(first)
      and to.parse_digits(10) is some(last)
      and first <= last <= max_value {
    return (first, last)
  }

  fail BadLine { reason: "orders needs a range A..B, such as 1..12, with 0 <= A <= B <= 10^18" }
}

fn parse_order(line_number: Size, value: Str) -> WrittenOrder {
  (plates, some(wanted)) = value.cut_text("=>")
    else fail BadLine { reason: "an order needs => before the wanted plates, as in: RR => T" }
  WrittenOrder { line_number, plates: RowText(plates), wanted: RowText(wanted) }
}

fn Draft.add_order(edit self, take order: WrittenOrder) {
  if @orders.size == max_orders {
    fail BadLine { reason: "a puzzle has at most {max_orders.with_commas()} orders" }
  }

  @orders.push(order)
}

fn Draft.finish(self, name: Str) -> WrittenPuzzle {
  if @orders.is_empty() { fail Refusal.missing("orders") }
  heading = Puzzle {
    name,
    task: @task else fail Refusal.missing("task"),
    hint: @hint else "This puzzle has no hint.",
    solution: @solution else fail Refusal.missing("solution"),
    handful: @handful else fail Refusal.missing("take"),
    capacity: @capacity else fail Refusal.missing("belt"),
    allowance: @allowance else fail Refusal.missing("steps"),
    orders: [],
  }

  // An order's rows are only checked now, since the belt may come after it.
  for order in @orders {
    check_order(order, heading.capacity) catch e {
      fail Refusal.bad_line(order.line_number, e.reason)
    }
  }

  WrittenPuzzle { heading, orders: @orders }
}

fn check_order(order: WrittenOrder, capacity: Capacity) {
  check_row("starting", order.plates, capacity)
  if not order.wants_answer() { check_row("wanted", order.wanted, capacity) }
}

fn check_row(side: Str, row: RowText, capacity: Capacity) {
  _ = notation.parse_row(row.text.value, capacity, row.n) catch mistake {
    when = if row.n is some(value) { "when n is {value}, " } else { "" }
    reason = match mistake {
      :too_long => "{when}the {side} plates don't fit on a belt of {count_text(capacity, "plate")}"
      :bad_value(_, _) => "{when}{mistake.message()}"
      else => mistake.message()
    }

    fail BadLine { reason }
  }
}

// Returns the puzzle with an answer for each `?`.
fn try_solution(written: WrittenPuzzle) -> Puzzle {
  claim if succeeds {
    every order in result.orders {
      order.plates.row().size <= result.capacity
        and result.open(order).is_served_by(result.solution_rules())
    }
  }

  claim if succeeds { is_settled_from(result, written) }

  puzzle = written.heading
  solution = Frozen.of(Chef { rules: puzzle.solution_rules(), handful: puzzle.handful })
  var orders = List<Order>()
  for index, order in written.orders {
    invariant orders.size == index
    invariant every i, settled in orders { is_settled_order(settled, written.orders[i]) }
    invariant every settled in orders {
      settled.plates.row().size <= puzzle.capacity
        and puzzle.open(settled).is_served_by(solution.value.rules)
    }

    orders.push(settle(puzzle, solution, index + 1, order))
  }

  Puzzle { ..puzzle, orders }
}

// Tries the solution on one order.
fn settle(puzzle: Puzzle, solution: Frozen<Chef>, number: Size, written: WrittenOrder) -> Order {
  proved require solution.value.handful == puzzle.handful
  claim if succeeds {
    is_settled_order(result, written) and result.plates.row().size <= puzzle.capacity
  }

  claim if succeeds { puzzle.open(result).is_served_by(solution.value.rules) }

  if written.wants_answer() {
    answer = find_answer(puzzle, solution, number, written.plates.row())
    return Order { plates: written.plates, wanted: :left_by(answer) }
  }

  order = Order { plates: written.plates, wanted: :spelled(written.wanted) }
  try_order(puzzle.open(order), solution.value, number)
  order
}

fn try_order(order: OpenOrder, solution: Chef, number: Size) {
  outcome = order.judge(solution)
  if outcome.verdict is not :served {
    (plates, wanted) = (plates_excerpt(order.plates), wanted_excerpt(order.wanted))
    fail Refusal.unserved(number, plates.text, wanted.text, outcome_text(order.wanted, outcome))
  }
}

// A solution that doesn't stop leaves no plates to want, so it fails the order.
fn find_answer(puzzle: Puzzle, solution: Frozen<Chef>, number: Size, plates: Row) -> Answer {
  shift = puzzle.shift(solution.value, plates)
  ending = shift.run()
  :stopped(steps, left) = ending
    else fail Refusal.unserved(number, plates_excerpt(plates).text, "?", ending_text(shift, ending))

  Answer { solution, steps, excerpt: plates_excerpt(left) }
}
