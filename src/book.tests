import ./chef { Chef }
import ./notation { parse_row, parse_rules }
import ./puzzle { Verdict }

fn verdicts(puzzle: Puzzle, rules: Str) -> List<Verdict> {
  chef = Chef { rules: parse_rules(rules), handful: puzzle.handful }
  puzzle.orders.map(order => puzzle.open(order).judge(chef).verdict)
}

test "every puzzle's solution serves all of its orders" {
  puzzle = puzzles()[each(0..puzzles().size)]
  results = verdicts(puzzle, puzzle.solution)
  expect results.size >= 12 and results.all(verdict => verdict is :served)
}

test "no puzzle is solved by doing nothing" {
  for puzzle in puzzles() {
    expect verdicts(puzzle, "").any(verdict => verdict is :wrong_dish(_))
  }
}

test "each puzzle is found by its name and by its number" {
  for index, puzzle in puzzles() {
    expect find(puzzle.name)?.task == puzzle.task
    expect find("{index + 1}")?.task == puzzle.task
  }

  expect find("0") is none and find("{puzzles().size + 1}") is none and find("") is none
}

test "too few plates, too many, or the right ones out of order are the wrong dish" {
  rules = each("R -> A; A -> T; S ->", "R -> A; A -> TT; S -> E", "R -> T; S -> E")
  expect verdicts(Puzzle { ..eggs(), capacity: 33 }, rules)
    .all(verdict => verdict is :wrong_dish(_))
}

test "the right plates aren't served until the chef stops" {
  expect verdicts(soup(), "R -> R; M -> M").all(verdict => verdict is :looping)
  expect verdicts(Puzzle { ..tuna(), allowance: 2 }, "R -> T")[..3]
    == [:served, :served, :out_of_time]
}

test "growing the row first overflows the squeeze" {
  results = verdicts(squeeze(), "R -> AAA; A -> T")
  expect results == List.filled(8, Verdict.served) + List.filled(4, Verdict.overflowed)
}

test "the orders ask for what the tasks say" {
  expect has_order(parity(), "R*7", "SSS") and has_order(special(), "R*5", "E*5")
  expect has_order(raffle(), "SSRRSSGW", "T") and has_order(raffle(), "RRSSGW", "E")
  expect has_order(hailstone(), "R*7", "T*11") and has_order(fold(), "R*24", "TTT")
  expect has_order(banquet(), "R*4", "T*9") and has_order(tally(), "R*8 GW", "EEE")
  expect has_order(bill(), "R*20 GW", "T*5 EE") and has_order(bill(), "RGW", "T")
}

fn has_order(puzzle: Puzzle, plates: Str, wanted: Str) -> Bool {
  puzzle.orders.any(order => {
    open = puzzle.open(order)
    open.plates == parse_row(plates) and open.first_difference(parse_row(wanted)) is none
  })
}
