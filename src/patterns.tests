import ./chef { Chef }
import ./notation { parse_row, parse_rules }

// These runs would take the plain belt minutes or months.
fn ending(rules: Str, order: Str, handful: Handful, allowance: Size) -> Ending {
  chef = Chef { rules: parse_rules(rules), handful }
  run(Shift { chef, order: parse_row(order), capacity: 100_000_000, allowance })
}

const collatz = "A -> BC; B -> A; C -> AAA"

// Counts the steps by arithmetic: n avocados take n steps if n is even, and n + 1 if it's odd.
fn collatz_steps(start: Int) -> Int {
  var n = start, steps = 0
  while n > 1 {
    steps += n + n % 2
    n = if n % 2 == 0 { n / 2 } else { (3 * n + 1) / 2 }
  }

  steps
}

test "Collatz's runs take the steps that arithmetic says" {
  start = each(2, 3, 26623, 77031, 1 << 26)
  steps = collatz_steps(start)
  expect ending(collatz, "A*{start}", 2, steps) == :stopped(steps, parse_row("A"))
  expect ending(collatz, "A*{start}", 2, steps - 1) == :out_of_time
}

test "a short run of many laps is left to the packed belt" {
  steps = collatz_steps(27)
  chef = Chef { rules: parse_rules(collatz), handful: 2 }
  order = parse_row("A*27")
  shift = Shift { chef, order, capacity: 100_000_000, allowance: steps }
  expect run(shift) fails TooIrregular {}
  expect shift.run() == :stopped(steps, parse_row("A"))
  expect Shift { ..shift, allowance: steps - 1 }.run() == :out_of_time
}

test "a loop as long as the belt is found at its exact step" {
  rules = "R -> R; T -> T; S -> R"
  expect ending(rules, "R*99999999 T", 1, 100_000_000) == :looping(0, 100_000_000)
  expect ending(rules, "R*99999999 T", 1, 99_999_999) == :out_of_time
  expect ending(rules, "R*7000000 S R*999999 T", 1, 15_000_002) == :looping(7_000_001, 15_000_002)
}

test "a loop isn't taken for a multiple of itself" {
  rules = "R -> R; T -> T"
  expect ending(rules, "R*9999999 T R*9999999 T R*9999999 T", 1, 1 << 40) == :looping(0, 10_000_000)
  expect ending(rules, "RRT*9999999", 1, 1 << 40) == :looping(0, 3)
}

test "the largest belt fills exactly, and then overflows" {
  expect ending("R -> RR", "R", 1, 1 << 40) == :overflowed(99_999_999)
}

test "it gives up on an irregular belt, and on long words" {
  expect ending("R -> RR; T -> TTRT", "TRR*110", 3, 1 << 40) fails TooIrregular {}
  expect ending("R -> R*257", "R", 257, 9) fails TooIrregular {}
  expect ending("R -> R", "R".repeat(257), 1, 9) fails TooIrregular {}
}
