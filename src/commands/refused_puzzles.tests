// Puzzle files that no command accepts.
import server/scenarios { run_command }
import ../main { halving, printed, puzzle_commands, refused, with_puzzle }

test "every command refuses a bad puzzle, before it reads the rules" with scenarios {
  (command, rules) = puzzle_commands[each(0..puzzle_commands.size)]
  (text, message) = each(
    ("{halving}\nbelt: 4", "line 10 of the puzzle: the puzzle already has a line for belt"),
    (halving.replace("belt", "# belt"), "the puzzle has no belt"),
    (
      halving.replace("RRRR", "RR"),
      "the puzzle's solution fails order 2 (RR => TT): wrong dish: got T",
    ),
  )

  with_puzzle("bad.puzzle", text, () => {
    expect run_command("{command} bad.puzzle {rules}", input: "no arrow") == refused(message)
    expect run_command("{command} lost.puzzle {rules}", input: "no arrow")
      == refused("\"lost.puzzle\": no such file or folder")
  })
}

test "a puzzle's file has up to 1,000,000 bytes" with scenarios {
  (size, expected) = each(
    (1_000_000, printed(0, "roll -> tuna")),
    (1_000_001, refused("the puzzle is over 1,000,000 bytes")),
  )

  with_puzzle("big.puzzle", halving.pad_end(size), () => {
    expect run_command("solution big.puzzle") == expected
  })
}

test "a solution has to serve its orders within the file's steps" with scenarios {
  text = """
    task: Serve a tuna for every roll.
    hint: One rule will do.
    take: 1
    belt: 20
    steps: 9
    order: RR => TT
    orders 5..12: R*n => T*n
    solution: R -> T
    """
  message =
    "the puzzle's solution fails order 7 (R*10 => T*10): out of time: still working after 9 steps"
  with_puzzle("tight.puzzle", text, () => {
    expect run_command("hint tight.puzzle") == refused(message)
  })
}

test "a range that outgrows the belt is refused, though the belt comes later" with scenarios {
  text = """
    task: Serve two tuna for every roll.
    take: 1

    orders 1..30: R*n => T*(2*n)
    belt: 40
    steps: 100
    solution: R -> TT
    """
  message = "line 4 of the puzzle: when n is 21, the wanted plates don't fit on a belt of 40 plates"
  with_puzzle("big.puzzle", text, () => {
    expect run_command("check big.puzzle -", input: "no arrow\n") == refused(message)
  })
}
