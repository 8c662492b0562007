// Playing a puzzle from a file.
import server/scenarios { run_command }
import ../main { Few, Plates, halving, letters, printed, refused, with_puzzle }

const triples: [u8] = embed "../../examples/triples.puzzle"

test "a name that ends in .puzzle is a file, and is played like any other puzzle" with scenarios {
  with_puzzle("halves.puzzle", halving, () => {
    expect run_command("hint halves.puzzle") == printed(0, "One rule will do.\nIt's for the roll.")
    expect run_command("solution halves.puzzle") == printed(0, "roll -> tuna")
    expect run_command("show ./halves.puzzle").stdout.ends_with("check ./halves.puzzle FILE\n")
    solved = run_command("check halves.puzzle -", input: "R -> T")
    expect solved.exit_code == 0 and solved.stdout.ends_with("Served 2 of 2 orders. Solved!\n")
    watched = run_command("watch halves.puzzle -", input: "R -> T")
    expect watched.exit_code == 0 and watched.stdout.starts_with("Order 1 of 2 wants T.\n")
    expect run_command("watch halves.puzzle - --order 3")
      == refused("halves.puzzle has orders 1 to 2")
  })
}

test "a file with any other name isn't a puzzle" with scenarios {
  with_puzzle("mine.txt", halving, () => {
    expect run_command("show mine.txt")
      == refused("there's no puzzle \"mine.txt\". Try: sushi list")
  })
}

test "the example and the guide's own puzzle can be solved, and the help mentions such files"
    with scenarios {
  with_puzzle("triples.puzzle", triples.utf8_lossy(), () => {
    expect run_command("check triples.puzzle -", input: "R -> TTT").stdout
      .ends_with("Served 14 of 14 orders. Solved!\n")
    sample = run_command("").stdout.split_text("\n\n").first_where(text => text.contains("task:"))
    scenarios.write_file("guide.puzzle", sample else "")
    expect run_command("solution guide.puzzle") == printed(0, "roll -> tuna")
    expect run_command("--help").stdout.contains(".puzzle")
    expect run_command("").stdout.contains("a lone ?")
  })
}

test "a puzzle's file needs no hint" with scenarios {
  text =
    "task: Clear the belt.\ntake: 1\nbelt: 1\nsteps: 1\norder: wasabi =>\nsolution: wasabi ->\n"
  with_puzzle("one.puzzle", text, () => {
    expect run_command("hint one.puzzle") == printed(0, "This puzzle has no hint.")
  })
}

test "a file's solution is printed without its comments" with scenarios {
  text = """
    task: Make one hailstone step.
    take: 2
    belt: 600
    steps: 1000
    orders 2..31: R*n => T*(n%2*(3*n+1)/2+(1-n%2)*n/2)
    orders 0..0: R*(2^3^2) => T*(300-40-4*n^n)
    solution: roll -> avocado bonito
    solution:   A -> T; B -> T*3   # odd
    """
  expected = """
    roll -> avocado bonito
    A -> T; B -> T*3
    """
  with_puzzle("hail.puzzle", text, () => {
    expect run_command("solution hail.puzzle") == printed(0, expected)
  })
}

test "a single order is spoken of as one" with scenarios {
  with_puzzle("one.puzzle", halving.replace("order: RRRR", "#"), () => {
    expect run_command("show one.puzzle").stdout.contains("\nThere is 1 order, with 2 steps")
    expect run_command("check one.puzzle -", input: "R -> T").stdout
      .ends_with("\nServed 1 of 1 order. Solved!\n")
    expect run_command("check one.puzzle -").stdout.contains("\nServed 0 of 1 order. Not solved")
  })
}

test "the column of numbers widens from 100 orders on" with scenarios {
  (count, indent) = each((99, " "), (100, "  "), (999, "  "), (1000, "   "))
  with_puzzle("many.puzzle", halving + "\norder: RR => T".repeat(count - 2), () => {
    shown = run_command("show many.puzzle").stdout
    expect shown.contains("There are {count} orders")
    expect shown.contains("\n{indent}#  order  wanted\n{indent}1  RR     T\n")
    expect shown.contains("\n{count}  RR     T\n")
    marks = run_command("check many.puzzle -", input: "R -> T").stdout
    expect marks.starts_with("{indent}#  order  wanted  verdict\n{indent}1  RR     T       served")
    expect marks.ends_with(
      "\n{count}  RR     T       served in 1 step\n\nServed {count} of {count} orders. Solved!\n"
    )
  })
}

test "a file's plain orders and ranges are numbered as they come" with scenarios {
  text = """
    task: Serve a tuna for every three rolls.
    take: 3
    belt: 40
    steps: 13
    order: roll*39 => tuna*13
    orders 5..7: RRR*(n/2) => T*(n/2)   # three more
    order: =>
    solution: roll -> tuna
    """
  expected = """
     #  order    wanted   verdict
     1  R*39     T*13     served in 13 steps
     2  RRRRRR   TT       served in 2 steps
     3  R*9      TTT      served in 3 steps
     4  R*9      TTT      served in 3 steps
     5  nothing  nothing  served in 0 steps

    Served 5 of 5 orders. Solved!
    """
  with_puzzle("thirds.puzzle", text, () => {
    expect run_command("check thirds.puzzle -", input: "R -> T\n") == printed(0, expected)
  })
}

test "a file with mixed line endings shows some of its 120 orders" with scenarios {
  text = "# by me\rsolution: R -> TT\r\ntask: Double up: two tuna for a roll.\n\n"
    + "orders 0..119: R*n W => TT*n\r  steps : 2000\rtask: Hold the wasabi. # hot\r"
    + "solution: W ->\nbelt: 1200\ntake: 1"
  expected = """
    Double up: two tuna for a roll.
    Hold the wasabi.

    The chef takes 1 plate at a time, and the belt holds 1,200.
    There are 120 orders, with 2,000 steps allowed for each. Some of them:

      #  order    wanted
      1  W        nothing
      2  RW       TT
      3  RRW      TTTT
      4  RRRW     TTTTTT
      5  RRRRW    T*8
      6  RRRRRW   T*10
     61  R*60 W   T*120
    120  R*119 W  T*238

    Write your rules in a file, and try them: sushi check mine/double.puzzle FILE
    """
  with_puzzle("mine/double.puzzle", text, () => {
    expect run_command("show mine/double.puzzle") == printed(0, expected)
  })
}

test "a file's orders get all five verdicts" with scenarios {
  text = """
    task: Serve a tuna for every plate.
    take: 1
    belt: 6
    steps: 4
    orders 2..3: R*n => T*n
    order: S => T
    order: E => T
    order: GG => TT
    solution: R -> T; S -> T
    solution: E -> T; G -> T
    """
  expected = """
     #  order  wanted  verdict
     1  RR     TT      served in 4 steps
     2  RRR    TTT     out of time: still working after 4 steps
     3  S      T       looping: after step 1 the belt is as it was at the start
     4  E      T       wrong dish: got M
     5  GG     TT      overflowed: step 2 needs room for more than 6 plates

    Served 1 of 5 orders. Not solved yet.
    To see the first that went wrong: sushi watch mix.puzzle FILE
    For a nudge: sushi hint mix.puzzle
    """
  with_puzzle("mix.puzzle", text, () => {
    expect run_command("check mix.puzzle -", input: "R -> A; A -> T; S -> S; E -> M; G -> T*4\n")
      == printed(1, expected)
  })
}

test "watch shows the first of a file's orders that isn't served" with scenarios {
  text = """
    task: Halve the rolls into tuna.
    take: 2
    belt: 8
    steps: 4
    orders 1..3: R*(2^n) => T*(2^(n-1))
    solution: R -> T
    """
  expected = """
    Order 3 of 3 wants TTTT.

    step  plates  belt        chef
       0       8  [RR]RRRRRR  R -> AA
       1       8  [RR]RRRRAA  R -> AA
       2       8  [RR]RRAAAA  R -> AA
       3       8  [RR]AAAAAA  R -> AA
       4       8  [AA]AAAAAA  A -> T  (no time!)
    out of time: still working after 4 steps
    """
  with_puzzle("powers.puzzle", text, () => {
    expect run_command("watch powers.puzzle -", input: "R -> AA; A -> T\n") == printed(1, expected)
  })
}

type Spare = Int where 0 <= it <= 12

// With no rules, the solution serves each order as it came. Only the player's rules are generated.
test "a file's order ends as it would in free play" (
  word: Plates,
  for_roll: Plates,
  for_salmon: Plates,
  handful: Few,
  room: Spare,
  steps: Spare,
) with scenarios {
  belt = 3 * (word.size + 1) + room
  row = "R{letters(word)}*n"
  limits = "take: {handful}\nbelt: {belt}\nsteps: {steps}"
  rules = "R -> {letters(for_roll)}; S -> {letters(for_salmon)}"
  with_puzzle("my.puzzle", "task:\nsolution:\n{limits}\norders 1..3: {row} => {row}", () => {
    for n in 1..=3 {
      options = "--take {handful} --belt {belt} --steps {steps} --watch"
      free = run_command("run - R{letters(word)}*{n} {options}", input: rules).stdout
      watched = run_command("watch my.puzzle - --order {n}", input: rules).stdout

      // Only a stop is put into other words, and the last belt that's drawn shows it.
      expect watched.contains(free.cut_text("stopped after").0) and free.starts_with("step")
    }
  })
}
