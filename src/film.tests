import ./belt { Capacity }
import ./chef { Chef, Handful }
import ./notation { parse_row, parse_rules }

const whole = Window { from: 0, lines: Int.max_value() }

// The chef is allowed five steps.
fn film(
  rules: Str,
  plates: Str,
  handful: Handful,
  capacity: Capacity,
  window: Window = whole,
) -> Text {
  chef = Chef { rules: parse_rules(rules), handful }
  order = parse_row(plates)
  shift = Shift { chef, order, capacity, allowance: 5 }
  var lines = List<Text>()
  show(shift, shift.run(), window, line => lines.push(line))
  lines.join("\n")
}

test "a run that stops" {
  expect film("R -> T", "R*5", 2, 6) == """
    step  plates  belt      chef
       0       5  [RR]RRR.  R -> T
       1       4  [RR]RT..  R -> T
       2       3  [RT]T...  R -> T
       3       2   TT....   stops: no rule for tuna
    """
  expect film("R ->", "RRR", 2, 3) == """
    step  plates  belt   chef
       0       3  [RR]R  R ->
       1       1   R..   stops: less than a handful
    """
}

test "a loop is shown up to its first repeat" {
  expect film("R -> S; S -> T; T -> S", "R", 1, 2) == """
    step  plates  belt  chef
       0       1  [R].  R -> S
       1       1  [S].  S -> T  (the loop starts here)
       2       1  [T].  T -> S
       3       1  [S].  S -> T  (same as step 1)
    """
}

test "the step that can't be made is marked" {
  expect film("R -> RR", "R", 1, 1).ends_with("\n   0       1  [R]   R -> RR  (no room!)")
  expect film("R -> RR", "R", 1, 2).ends_with("\n   1       2  [R]R  R -> RR  (no room!)")
  expect film("R -> RR", "R", 1, 7).ends_with("\n   5       6  [R]RRRRR.  R -> RR  (no time!)")
}

test "a window shows part of the run" {
  expect film("R -> T", "RRRR", 1, 4, Window { from: 1, lines: 2 }) == """
    step  plates  belt    chef
       1       4  [R]RRT  R -> T
       2       4  [R]RTT  R -> T
    ... and 2 steps more. To go on: --from 3
    """
  expect film("R -> T", "RRRR", 1, 4, Window { from: 99, lines: 2 }).lines()[1..]
    == ["   4       4   TTTT   stops: no rule for tuna"]
}

test "a long belt is drawn without its middle" {
  expect film("R -> T", "R*99 G", 2, 100).lines()[2]
    == "   1      99  [RR]{"R".repeat(25)} ~ {"R".repeat(12)}GT  R -> T"
}

test "every belt is drawn as wide as its heading, with both brackets or neither" {
  lines = film("R -> T", "R*{each(0, 43, 44, 45, 60)}", each(1..=61), 60).lines()
  for line in lines[1..] {
    expect line[lines[0].size - "chef".size - 2..].starts_with(
      if line.has('[') { "  R ->" } else { "  stops" }
    )
    expect line.count("[") == line.count("]")
  }
}
