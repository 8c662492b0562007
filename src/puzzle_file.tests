import ./menu { Dish }
import ./notation { parse_row }

const sound: List<Text> = [
  "task: Halve the rolls.",
  "take: 2",
  "belt: 8",
  "steps: 3",
  "order: RRRR => TT",
  "solution: R -> T",
]

// The sound puzzle, with these lines from line 7 on.
fn with_lines(lines: Str) -> Text { "{sound.join("\n")}\n{lines}" }

fn without(key: Str) -> Text { sound.filter(line => not line.starts_with(key)).join("\n") }

fn refusal(text: Str) -> Text? {
  _ = parse("my.puzzle", text) catch e { return e.message() }
  none
}

fn wanted_rows(puzzle: Puzzle) -> List<List<Dish>> {
  puzzle.orders.map(order => {
    open = puzzle.open(order)
    match open.wanted {
      :spelled(row) => row.to_list()
      :left_by(answer) => open.shift(answer.solution.value).row_after(answer.steps).to_list()
    }
  })
}

fn on_line(number: Int, reason: Str) -> Text { "line {number} of the puzzle: {reason}" }

test "keys come in any order, and lines are read as in rules" {
  first = each(0..sound.size)
  end = each("\n", "\r\n", "\r", " # a: comment\r\r\n \t\n")
  lines = (sound[first..] + sound[..first]).map(line => " {line.replace(":", "\t:  ")} {end}")
  text = "{each("", "\u{feff}")}{lines.join("")}"
  puzzle = parse("my.puzzle", text)
  expect puzzle.name == "my.puzzle" and puzzle.task == "Halve the rolls."
  expect (puzzle.handful, puzzle.capacity, puzzle.allowance) == (2, 8, 3)
  expect puzzle.solution == "R -> T" and puzzle.hint == "This puzzle has no hint."
  expect puzzle.orders.size == 1 and puzzle.orders[0].plates.row() == parse_row("RRRR")
  expect refusal("{text}oops")
    == on_line(if end.size > 2 { 19 } else { 7 }, "a line needs a key and a colon, as in: take: 2")
}

test "each task, hint and solution adds a line" {
  puzzle = parse("", with_lines("hint:\ntask:\nsolution: S ->; W ->\nhint: a: b\ntask: Go."))
  expect puzzle.task == "Halve the rolls.\n\nGo." and puzzle.hint == "\na: b"
  expect puzzle.solution == "R -> T\nS ->; W ->"
}

test "only the hint is optional" {
  (key, part) = each(
    ("task", "task"),
    ("take", "take"),
    ("belt", "belt"),
    ("steps", "steps"),
    ("order", "orders"),
    ("solution", "solution"),
  )
  expect refusal(without(key)) == "the puzzle has no {part}"
}

test "a limit comes once, in digits, within free play's range" {
  (key, least, most) =
    each(("take", 1, 100_000_000), ("belt", 1, 100_000_000), ("steps", 0, 1_000_000_000_000_000))
  others = ["take", "belt", "steps"].filter(other => other != key).map(other => "{other}: 1\n")
  rest = "\n{others.join("")}task:\nsolution:\norder: =>"
  for value in ["{least}", "00{most}"] { expect refusal("{key}: {value}{rest}") is none }
  for value in ["{least - 1}", "{most + 1}", "", "+1", "1,000", "1 1", "n", "9".repeat(30)] {
    expect refusal("{key}: {value}{rest}")
      == on_line(1, "{key} needs a number from {least} to {most.with_commas()}, in digits")
  }

  expect refusal(with_lines("{key}: 8")) == on_line(7, "the puzzle already has a line for {key}")
}

test "a bad line is named, with its reason" {
  (line, reason) = each(
    ("Task: Go.", "\"Task\" isn't a key"),
    (": 2", "\"\" isn't a key"),
    ("solution: S T", "a rule needs an arrow"),
    ("solution: roll ->", "roll already has a rule"),
    ("solution: \u{feff}S ->", "\"\u{feff}S\" isn't on the menu"),
    ("solution: S -> T*100001", "a rule may append at most 100,000 plates"),
    ("order: RR -> T", "an order needs =>"),
    ("order: RR => T => T", "\"=>\" isn't on the menu"),
    ("order: R*n => T", "\"R*n\" needs a whole number"),
    ("order: R => T*(1)", "\"T*(1)\" needs a whole number"),
    ("orders1..2: =>", "\"orders1..2\" isn't a key"),
    ("order 1..2: =>", "\"order 1..2\" isn't a key"),
    ("orders 1..2: R*n", "an order needs =>"),
    ("orders 1..2: r*n =>", "\"r*n\" isn't on the menu"),
    ("orders 1..2: R*2*n =>", "\"R*2*n\" needs a whole number, n or a formula"),
    ("orders 1..2: R*(n + 1) =>", "\"R*(n\" needs a whole number, n or a formula"),
    ("solution: S -> T*n", "\"T*n\" needs a whole number after"),
    ("order: R*8 S => T", "the starting plates don't fit on a belt of 8 plates"),
    ("order: => TS*4 E", "the wanted plates don't fit on a belt of 8 plates"),
    ("order: => T*99999999999999999999", "the wanted plates don't fit"),
  )

  // The solution would fail the order before it, but that's only tried in a sound file.
  expect refusal(with_lines("order: RR => S\n{line}"))?.starts_with(on_line(8, reason)) == true
}

test "either side of an order may be empty, or fill the belt" {
  puzzle = parse("", with_lines("order:=>\norder: WW=>\nsolution: W ->\norder: egg*8 => EE*4"))
  expect puzzle.orders.map(order => order.plates.row().size) == [4, 0, 2, 8]
  expect wanted_rows(puzzle).map(row => row.size) == [2, 0, 0, 8]
}

test "a lone ? wants what the solution leaves, which may be nothing" {
  mark = each("?", " ? ", "\t?\t# a comment?", "?#")
  lines = "order: RRR =>{mark}\norders 0..2: WW*n=>{mark}\norder: RR => T\norder: S*8 =>{mark}"
  puzzle = parse("", with_lines("{lines}\nsolution: W ->"))
  expect wanted_rows(puzzle)
    == ["TT", "T", "", "", "", "T", "S*8"].map(row => parse_row(row).to_list())
}

test "a ? anywhere else in an order is a bad line" {
  key = each("order", "orders 1..2")
  order = each(
    "? => T",
    "? => ?",
    "RR ? => ?",
    "?",
    "RR => T ?",
    "RR => ? T",
    "RR => T?",
    "RR => ?T",
    "RR => ? ?",
    "RR => ??",
    "RR => ?*1",
    "RR => ?*0",
    "RR => ?*n",
    "RR => T*?",
    "RR => T*0 ?",
    "RR => ? => ?",
    "RR => => ?",
  )
  expect refusal(with_lines("{key}: {order}"))?.starts_with(on_line(7, "")) == true
}

test "an order with a ? still has to start with plates that fit" {
  expect refusal(with_lines("orders 1..20: R*n => ?"))
    == on_line(7, "when n is 9, the starting plates don't fit on a belt of 8 plates")
}

test "a puzzle has up to 1,000 orders" {
  expect parse("", with_lines("order: =>\n".repeat(999))).orders.size == 1000
  expect refusal(with_lines("order: =>\n".repeat(1001)))
    == on_line(1006, "a puzzle has at most 1,000 orders")
}

test "a range goes up, from 0 at the least to 10^18 at the most" {
  for range in [
    "", "1", "1..", "..1", "2..1", "-1..1", "+1..2", "1...2", "1 .. 2", "1..2..3", "1..n",
  ] {
    expect refusal(with_lines("orders {range}: =>"))?.starts_with(on_line(7, "orders needs"))
      == true
  }

  expect parse("", with_lines("orders \t {max_value - 1}..{max_value} : =>")).orders.size == 3
  expect refusal(with_lines("orders {max_value}..{max_value + 1}: =>")) is not none
}

test "the range that passes 1,000 orders is refused, however large it is" {
  expect parse("", with_lines("orders 1..500: =>\norders 0..498: =>")).orders.size == 1000
  line = each("orders 0..499: =>", "orders 0..{max_value}: R*n =>")
  expect refusal(with_lines("orders 1..500: =>\n{line}\norder: =>"))
    == on_line(8, "a puzzle has at most 1,000 orders")
}

test "the lowest bad n is named, whichever side and mistake it has" {
  (line, reason) = each(
    ("1..20: R*n => T*(n*2)", "5, the wanted plates don't fit on a belt of 8 plates"),
    ("1..20: R*n S*n => T*(6-n)", "5, the starting plates don't fit on a belt of 8 plates"),
    ("1..20: R*n => T*(6-n)", "7, the count in \"T*(6-n)\" goes below 0"),
    ("0..20: R*(1/(3-n)) =>", "3, the count in \"R*(1/(3-n))\" divides by zero"),
    ("0..99: R*(0*2^n) =>", "60, the count in \"R*(0*2^n)\" goes above 10^18"),
    (
      "{max_value}..{max_value}: RRRRRRRRRR*n =>",
      "{max_value}, the starting plates don't fit on a belt of 8 plates",
    ),
  )
  expect refusal(with_lines("orders {line}")) == on_line(7, "when n is {reason}")
}

type Small = Int where 0 <= it <= 4

// A word that's repeated `times * n + more` times.
data Term { dishes: List<Dish> where 1 <= it.size <= 3, times: Small, more: Small }

data Line { first: Small, more: Small, is_range: Bool, terms: List<Term> where it.size <= 4 }

fn Term.text(self, n: Int?) -> Text {
  letters = @dishes.map(dish => dish.name[..1].upper_ascii()).join("")
  if n is some(value) { return "{letters}*{@times * value + @more}" }
  if (@times, @more) == (1, 0) { "{letters}*n" } else { "{letters}*({@times}*n+{@more})" }
}

fn Term.plates(self, n: Int) -> List<Dish> {
  List.filled(@times * n + @more, @dishes).flat_map(word => word)
}

// With no rules, a solution only serves an order that wants the plates that it starts with.
test "orders have the plates that they spell, and come in the file's order" (lines: List<Line>) {
  var text = "task:\ntake: 1\nbelt: 432\nsteps: 0\nsolution:\norder: =>"
  var rows: List<List<Dish>> = [[]]
  for line in lines.first_items(20) {
    last = if line.is_range { line.first + line.more } else { line.first }
    key = if line.is_range { "orders {line.first}..{last}" } else { "order" }
    row = line.terms.map(term => term.text(if line.is_range { none } else { last })).join(" ")
    text.add("\n{key}: {row} => {row}")
    for n in line.first..=last { rows.push(line.terms.flat_map(term => term.plates(n))) }
  }

  puzzle = parse("", text)
  expect puzzle.orders.map(order => order.plates.row().to_list()) == rows
  expect wanted_rows(puzzle) == rows
}

test "the first order that the solution fails is named" {
  (lines, failure) = each(
    ("order: RR =>", "(RR => nothing): wrong dish: got T"),
    ("order: R*8 => T*4", "(R*8 => TTTT): out of time: still working after 3 steps"),
    (
      "order: SS => SS\nsolution: S -> SS",
      "(SS => SS): looping: after step 1 the belt is as it was at the start",
    ),
    (
      "order: SS => T\nsolution: S -> T*9",
      "(SS => T): overflowed: step 1 needs room for more than 8 plates",
    ),
  )
  expect refusal(with_lines("{lines}\norder: => T"))
    == "the puzzle's solution fails order 2 {failure}"
}

test "a solution that doesn't stop fails an order with a ?, in its turn" {
  (plates, rule, verdict) = each(
    ("R*8", "", "out of time: still working after 3 steps"),
    ("SS", "S -> SS", "looping: after step 1 the belt is as it was at the start"),
    ("SS", "S -> T*9", "overflowed: step 1 needs room for more than 8 plates"),
  )
  lines = "order: {plates} => ?\nsolution: {rule}"
  expect refusal(with_lines("order: R*6 => ?\n{lines}\norder: => T"))
    == "the puzzle's solution fails order 3 ({plates} => ?): {verdict}"
  expect refusal(with_lines("order: => T\n{lines}"))
    == "the puzzle's solution fails order 2 (nothing => T): wrong dish: got nothing"
  expect refusal(with_lines("{lines}\norder: => ? ?"))?.starts_with(on_line(9, "")) == true
}

test "any text is read or refused" (text: Text) {
  _ = refusal(
    with_lines(
      "{each("", "task:", "solution:", "order:", "order: =>", "orders ", "orders 0..2: R*")}{text}"
    )
  )
}
