import ./notation { parse_row }

const sound: List<Text> = [
  "task: Halve the rolls.",
  "take: 2",
  "belt: 8",
  "steps: 3",
  "order: RRRR => TT",
  "solution: R -> T",
]

// The sound puzzle, with these lines from line 7 on.
fn with_lines(lines: Str) -> Text { "{sound.join("\n")}\n{lines}" }

fn without(key: Str) -> Text { sound.filter(line => not line.starts_with(key)).join("\n") }

fn refusal(text: Str) -> Text? {
  _ = parse("my.puzzle", text) catch e { return e.message() }
  none
}

fn on_line(number: Int, reason: Str) -> Text { "line {number} of the puzzle: {reason}" }

test "keys come in any order, and lines are read as in rules" {
  first = each(0..sound.size)
  end = each("\n", "\r\n", "\r", " # a: comment\r\r\n \t\n")
  lines = (sound[first..] + sound[..first]).map(line => " {line.replace(":", "\t:  ")} {end}")
  text = "{each("", "\u{feff}")}{lines.join("")}"
  puzzle = parse("my.puzzle", text)
  expect puzzle.name == "my.puzzle" and puzzle.task == "Halve the rolls."
  expect (puzzle.handful, puzzle.capacity, puzzle.allowance) == (2, 8, 3)
  expect puzzle.solution == "R -> T" and puzzle.hint == "This puzzle has no hint."
  expect puzzle.orders.size == 1 and puzzle.orders[0].plates() == parse_row("RRRR")
  expect refusal("{text}oops")
    == on_line(if end.size > 2 { 19 } else { 7 }, "a line needs a key and a colon, as in: take: 2")
}

test "each task, hint and solution adds a line" {
  puzzle = parse("", with_lines("hint:\ntask:\nsolution: S ->; W ->\nhint: a: b\ntask: Go."))
  expect puzzle.task == "Halve the rolls.\n\nGo." and puzzle.hint == "\na: b"
  expect puzzle.solution == "R -> T\nS ->; W ->"
}

test "only the hint is optional" {
  (key, part) = each(
    ("task", "task"),
    ("take", "take"),
    ("belt", "belt"),
    ("steps", "steps"),
    ("order", "orders"),
    ("solution", "solution"),
  )
  expect refusal(without(key)) == "the puzzle has no {part}"
}

test "a limit comes once, in digits, within free play's range" {
  (key, least, most) =
    each(("take", 1, 100_000_000), ("belt", 1, 100_000_000), ("steps", 0, 1_000_000_000_000_000))
  others = ["take", "belt", "steps"].filter(other => other != key).map(other => "{other}: 1\n")
  rest = "\n{others.join("")}task:\nsolution:\norder: =>"
  for value in ["{least}", "00{most}"] { expect refusal("{key}: {value}{rest}") is none }
  for value in ["{least - 1}", "{most + 1}", "", "+1", "1,000", "1 1", "n", "9".repeat(30)] {
    expect refusal("{key}: {value}{rest}")
      == on_line(1, "{key} needs a number from {least} to {most.with_commas()}, in digits")
  }

  expect refusal(with_lines("{key}: 8")) == on_line(7, "the puzzle already has a line for {key}")
}

test "a bad line is named, with its reason" {
  (line, reason) = each(
    ("Task: Go.", "\"Task\" isn't a key"),
    (": 2", "\"\" isn't a key"),
    ("solution: S T", "a rule needs an arrow"),
    ("solution: roll ->", "roll already has a rule"),
    ("solution: \u{feff}S ->", "\"\u{feff}S\" isn't on the menu"),
    ("solution: S -> T*100001", "a rule may append at most 100,000 plates"),
    ("order: RR -> T", "an order needs =>"),
    ("order: RR => T => T", "\"=>\" isn't on the menu"),
    ("order: R*n => T", "\"R*n\" needs a whole number"),
    ("order: R => T*(1)", "\"T*(1)\" needs a whole number"),
    ("order: R*8 S => T", "the starting plates don't fit on a belt of 8 plates"),
    ("order: => TS*4 E", "the wanted plates don't fit on a belt of 8 plates"),
    ("order: => T*99999999999999999999", "the wanted plates don't fit"),
  )

  // The solution would fail the order before it, but that's only tried in a sound file.
  expect refusal(with_lines("order: RR => S\n{line}"))?.starts_with(on_line(8, reason)) == true
}

test "either side of an order may be empty, or fill the belt" {
  puzzle = parse("", with_lines("order:=>\norder: WW=>\nsolution: W ->\norder: egg*8 => EE*4"))
  expect puzzle.orders.map(order => (order.plates().size, order.wanted().size))
    == [(4, 2), (0, 0), (2, 0), (8, 8)]
}

test "a puzzle has up to 1,000 orders" {
  expect parse("", with_lines("order: =>\n".repeat(999))).orders.size == 1000
  expect refusal(with_lines("order: =>\n".repeat(1001)))
    == on_line(1006, "a puzzle has at most 1,000 orders")
}

test "the first order that the solution fails is named" {
  (lines, failure) = each(
    ("order: RR =>", "(RR => nothing): wrong dish: got T"),
    ("order: R*8 => T*4", "(R*8 => TTTT): out of time: still working after 3 steps"),
    (
      "order: SS => SS\nsolution: S -> SS",
      "(SS => SS): looping: after step 1 the belt is as it was at the start",
    ),
    (
      "order: SS => T\nsolution: S -> T*9",
      "(SS => T): overflowed: step 1 needs room for more than 8 plates",
    ),
  )
  expect refusal(with_lines("{lines}\norder: => T"))
    == "the puzzle's solution fails order 2 {failure}"
}

test "any text is read or refused" (text: Text) {
  _ = refusal(with_lines("{each("", "task:", "solution:", "order:", "order: =>")}{text}"))
}
