import ./chef { Chef }
import ./notation { parse_row, parse_rules }
import ./packed { Pace }
import ./shift { Shift }

const first_spacing = Pace {}.first_spacing

fn longest_loop_after(rules: Str, order: Str, handful: Size, steps: Size) -> Size {
  chef = Chef { rules: parse_rules(rules), handful }
  plates = parse_row(order)
  var cookbook = Cookbook.new(Shift { chef, order: plates, capacity: 9_000_000, allowance: steps })
  cookbook.prepare_leaps(14)
  var tape = cookbook.start(), trail = Trail.new(proof_only(cookbook), tape, first_spacing)
  while tape.steps < steps {
    expect cookbook.advance(edit tape, min(trail.next_step(), steps) - tape.steps) is :worked
    if tape.steps == trail.next_step() { trail.add(proof_only(cookbook), tape) }
  }

  trail.longest_loop(cookbook, tape)
}

// The plates are too irregular for any two steps of the loop to look alike.
fn scrambled(size: Size) -> Text {
  List.filled_by(size, i => ["R", "T"][Int(mixed(0, u64(i * i * i)) >> 63)]).join("")
}

test "a loop that closes at the very last step is found, whatever its length" {
  period = each(100, first_spacing - 1, first_spacing, first_spacing + 1, 3 * first_spacing + 7)
  first = each(0, 1, 99)
  order = "S*{first} {scrambled(period - first)}"
  expect longest_loop_after("R -> R; T -> T; S -> R", order, 1, first + period) >= period
}

test "a loop is still found after the marks have been thinned" {
  order = "{scrambled(1000)}*8400 T"
  expect longest_loop_after("R -> R; T -> T", order, 1, 8_400_001) == 8_400_001
}

test "a run that hasn't repeated itself is ruled out" {
  expect longest_loop_after("R -> RR; T -> TTRT", "TRR*110", 3, 500_000) == 0
}
