// Orders that want `?`.
import server/scenarios { run_command }
import ../main {
  Few, Plates, letters, packing_rule, printed, puzzle_commands, refused, with_puzzle,
}

const folding = """
  task: Halve the rolls until there's an odd number, and serve that many tuna.
  take: 2
  belt: 100
  steps: 1000
  orders 5..7: R*n => ?
  order: R*12 => TTT
  orders 1..3: R*(5*2^n)=>?   # always five
  solution: roll -> avocado bonito
  solution: avocado -> roll; bonito -> tuna tuna
  """

test "show prints the plates that a ? stands for" with scenarios {
  expected = """
    Halve the rolls until there's an odd number, and serve that many tuna.

    The chef takes 2 plates at a time, and the belt holds 100.
    There are 7 orders, with 1,000 steps allowed for each. Some of them:

     #  order   wanted
     1  RRRRR   TTTTT
     2  RRRRRR  TTT
     3  R*7     T*7
     4  R*12    TTT
     5  R*10    TTTTT
     6  R*20    TTTTT
     7  R*40    TTTTT

    Write your rules in a file, and try them: sushi check fold.puzzle FILE
    """
  with_puzzle("fold.puzzle", folding, () => {
    expect run_command("show fold.puzzle") == printed(0, expected)
  })
}

test "check holds the player to the plates that a ? stands for" with scenarios {
  expected = """
     #  order   wanted  verdict
     1  RRRRR   TTTTT   wrong dish: got TT
     2  RRRRRR  TTT     served in 3 steps
     3  R*7     T*7     wrong dish: got TTT
     4  R*12    TTT     wrong dish: got TTTTTT
     5  R*10    TTTTT   served in 5 steps
     6  R*20    TTTTT   wrong dish: got T*10
     7  R*40    TTTTT   wrong dish: got T*20

    Served 2 of 7 orders. Not solved yet.
    To see the first that went wrong: sushi watch fold.puzzle FILE
    For a nudge: sushi hint fold.puzzle
    """
  with_puzzle("fold.puzzle", folding, () => {
    expect run_command("check fold.puzzle -", input: "roll -> tuna\n") == printed(1, expected)
  })
}

const solution_first = """
  solution: roll -> tuna
  task: Serve a tuna for every two rolls.
  take: 2
  belt: 20
  steps: 50
  order:  => ?
  orders 1..4: R*(2*n) => ?
  """

test "rules that are unlike the solution can serve a ?" with scenarios {
  expected = """
     #  order    wanted   verdict
     1  nothing  nothing  served in 0 steps
     2  RR       T        served in 2 steps
     3  RRRR     TT       served in 4 steps
     4  RRRRRR   TTT      served in 6 steps
     5  R*8      TTTT     served in 8 steps

    Served 5 of 5 orders. Solved!
    """
  with_puzzle("halves.puzzle", solution_first, () => {
    expect run_command("check halves.puzzle -", input: "roll -> egg egg; egg -> tuna\n")
      == printed(0, expected)
  })
}

test "watch says what a ? wants" with scenarios {
  expected = """
    Order 2 of 5 wants T.

    step  plates  belt                    chef
       0       2  [RR]..................  R -> E
       1       1   E...................   stops: less than a handful
    wrong dish: got E
    """
  with_puzzle("halves.puzzle", solution_first, () => {
    expect run_command("watch halves.puzzle -", input: "roll -> egg\n") == printed(1, expected)
  })
}

test "a ? may want nothing, or be settled on the last allowed step" with scenarios {
  text = "task: Clear the rolls in front of the ginger.\r\ntake: 1\r\nbelt: 10\r\nsteps: 3\r\n"
    + "order: RRR => ?\r\norder: roll ginger roll => ?\r\nsolution: roll ->\r\n"
  expected = """
     #  order  wanted   verdict
     1  RRR    nothing  served in 3 steps
     2  RGR    GR       served in 1 step

    Served 2 of 2 orders. Solved!
    """
  with_puzzle("clear.puzzle", text, () => {
    expect run_command("check clear.puzzle -", input: "roll ->\n") == printed(0, expected)
  })
}

test "a ? wants all of its plates, and not just those that are shown" with scenarios {
  text = "task:\ntake: 1\nbelt: 1000\nsteps: 100\norder: R*50 S => ?\n"
    + "solution: R -> TE; S -> G; {each("", packing_rule)}"
  shown = "{"TE".repeat(15)} ..."
  with_puzzle("long.puzzle", text, () => {
    expect run_command("check long.puzzle -", input: "R -> TE; S -> G").exit_code == 0
    for (last, difference) in [
      ("", "101: got nothing, wanted G"),
      ("W", "101: got W, wanted G"),
      ("GG", "102: got G, wanted nothing"),
    ] {
      marks = run_command("check long.puzzle -", input: "R -> TE; S -> {last}").stdout
      expect marks.lines()[1] == " 1  R*50 S  {shown}  wrong dish: got {shown} (plate {difference})"
    }
  })
}

test "every command refuses a misplaced ?, and one that the solution doesn't stop on"
    with scenarios {
  (command, rules) = puzzle_commands[each(0..puzzle_commands.size)]
  misplaced = "\" isn't on the menu. Write a name such as tuna, or capitals such as TTE"
  (lines, message) = each(
    ("order: RRRR => T ?", "line 8 of the puzzle: \"?{misplaced}"),
    ("order: ? => T", "line 8 of the puzzle: \"?{misplaced}"),
    ("orders 1..2: RR*n => ?*n", "line 8 of the puzzle: \"?*n{misplaced}"),
    (
      "order: SS => ?\nsolution: S -> SS",
      "the puzzle's solution fails order 6 (SS => ?): "
        + "looping: after step 1 the belt is as it was at the start",
    ),
  )

  with_puzzle("bad.puzzle", "{solution_first}\n{lines}\n", () => {
    expect run_command("{command} bad.puzzle {rules}", input: "no arrow") == refused(message)
  })
}

// Works rules for R and S on plain text. They only append later dishes, so the chef has to stop.
fn plainly_left(order: Str, for_roll: Str, for_salmon: Str, handful: Few) -> Text {
  var belt: Text = order
  while belt.size >= handful and not belt.starts_with("T") {
    belt = "{belt[handful..]}{if belt.starts_with("R") { for_roll } else { for_salmon }}"
  }

  belt
}

test "a puzzle with ? plays as it does with the plates spelled out" (
  word: Plates,
  for_roll: Plates,
  tuna_count: Few,
  players_roll: Plates,
  handful: Few,
  is_packed: Bool,
) with scenarios {
  (roll, salmon) = (letters(for_roll).replace("R", "S"), "T".repeat(tuna_count))
  solution = "R -> {roll}; S -> {salmon}; {if is_packed { packing_rule } else { "" }}"
  head = "task:\ntake: {handful}\nbelt: 1000\nsteps: 1000\nsolution: {solution}"
  var spelled = ""
  for n in 0..=2 {
    order = "R{letters(word)}".repeat(n * n * n)
    spelled.add("\norder: {order} => {plainly_left(order, roll, salmon, handful)}")
  }

  rules = "R -> {letters(players_roll)}; S -> {salmon}"
  with_puzzle("my.puzzle", "{head}{spelled}", () => {
    plays = [
      ("show my.puzzle", ""),
      ("check my.puzzle -", solution),
      ("check my.puzzle -", rules),
      ("watch my.puzzle - --lines 2", rules),
    ]

    expected = plays.map(((command, input)) => run_command(command, input: input))
    expect expected.all(result => result.exit_code < 2)
    scenarios.write_file("my.puzzle", "{head}\norders 0..2: R{letters(word)}*(n^3) => ?")
    expect plays.map(((command, input)) => run_command(command, input: input)) == expected
  })
}
