// These tests run the real main on a simulated machine.
import shlex
import server/scenarios { CommandResult, run_command }
import ./menu { Dish }

const collatz: [u8] = embed "../examples/collatz.rules"
const triples: [u8] = embed "../examples/triples.puzzle"

fn with_tool(scene: fn()) {
  scenarios.run(main, autostart: false, files: [("collatz", collatz.utf8_lossy())], scene)
}

fn with_puzzle(name: Str, text: Str, scene: fn()) {
  with_tool(() => {
    scenarios.write_file(name, text)
    scene()
  })
}

// This rule is never used, but it's too long for patterns. So rules that have it are run on a
// packed belt.
const packing_rule = "Z -> Z*300"

fn printed(exit_code: u8, lines: Str) -> CommandResult {
  CommandResult { exit_code, stdout: "{lines}\n" }
}

fn refused(message: Str) -> CommandResult {
  CommandResult { exit_code: 2, stderr: "sushi: {message}\n" }
}

test "free play reports each ending" with scenarios {
  with_tool(() => {
    expect run_command("run collatz AAA") == printed(0, "stopped after 24 steps with A")
    expect run_command("run - RR", input: "R ->") == printed(0, "stopped after 1 step with nothing")
    expect run_command("run collatz AAA --belt 7")
      == printed(1, "overflowed: step 10 needs room for more than 7 plates")
    expect run_command("run collatz AAA --steps 23")
      == printed(1, "out of time: still working after 23 steps")
    expect run_command("run - RT --take 1", input: "R -> R; T -> T")
      == printed(1, "looping: after step 2 the belt is as it was at the start")
    expect run_command("run - RT --take 1", input: "R -> T; T -> T")
      == printed(1, "looping: after step 2 the belt is as it was after step 1")
  })
}

test "input that can't be played is refused" with scenarios {
  with_tool(() => {
    expect run_command("run lost R") == refused("\"lost\": no such file or folder")
    expect run_command("run - R", input: "R -> T\nR -> S")
      == refused("line 2 of the rules: roll already has a rule")
    expect run_command("run collatz A*x")
      == refused("the order: \"A*x\" needs a whole number after its *")
    expect run_command("run collatz A*100000001")
      == refused("the order: no belt holds more than 100,000,000 plates")
    expect run_command("run collatz AAA --belt 2")
      == refused("the order has 3 plates, and --belt is 2")
    for option in ["--take 0", "--belt 0", "--belt 100000001", "--steps -1"] {
      expect run_command("run collatz A {option}").exit_code == 2
    }
  })
}

test "a lone carriage return ends a line of rules" with scenarios {
  with_tool(() => {
    expect run_command("run - RRRR", input: "# halves\rroll -> tuna\r")
      == printed(0, "stopped after 2 steps with TT")
    expect run_command("run - RRSS", input: "R -> T\r\nS -> E # hot\r\rX\n")
      == refused("line 4 of the rules: a rule needs an arrow, as in: roll -> tuna tuna")
  })
}

test "a rule of more than 100,000 plates is refused, even if it would never be used"
    with scenarios {
  command = each("check halves -", "watch halves -", "run - RR --belt 50")
  message = "a rule may append at most 100,000 plates"
  with_tool(() => {
    expect run_command(command, input: "roll -> tuna\nZ -> TE*50000 S\n")
      == refused("line 2 of the rules: {message}")
    expect run_command(command, input: "R -> T*99999999999999999999999\n")
      == refused("line 1 of the rules: {message}")
  })
}

test "a rule of 100,000 plates is played, and overflows if it doesn't fit" with scenarios {
  with_tool(() => {
    expect run_command("run - R --take 1", input: "R -> T*99999 E\n")
      == printed(0, "stopped after 1 step with T*99999 E")
    expect run_command("run - RR --belt 50", input: "R -> T*100000\n")
      == printed(1, "overflowed: step 1 needs room for more than 50 plates")
  })
}

test "the guide's first moves work" with scenarios {
  with_tool(() => {
    guide = run_command("")
    expect guide.exit_code == 0 and Dish.all.all(dish => guide.stdout.contains(dish.name))
    expect run_command("list").stdout.lines()[0].words().list().join(" ")
      == "1 tuna Serve a tuna for every roll."
    expect run_command("hint tuna") == printed(0, book.puzzles()[0].hint)
    expect run_command("show 0") == refused("there's no puzzle \"0\". Try: sushi list")
  })
}

test "a puzzle shows its limits and some of its orders" with scenarios {
  expected = """
    Serve a tuna for every two rolls, rounding down.

    The chef takes 2 plates at a time, and the belt holds 32.
    There are 30 orders, with 1,000 steps allowed for each. Some of them:

     #  order   wanted
     1  RR      T
     2  RRR     T
     3  RRRR    TT
     4  RRRRR   TT
     5  RRRRRR  TTT
     6  R*7     TTT
    16  R*17    T*8
    30  R*31    T*15

    Write your rules in a file, and try them: sushi check halves FILE
    """
  with_tool(() => { expect run_command("show halves") == printed(0, expected) })
}

test "each printed solution solves its puzzle, and leads to the next" with scenarios {
  puzzles = book.puzzles()
  index = each(0..puzzles.size)
  ending = if puzzles.get(index + 1) is some(next) {
    "sushi show {next.name}"
  } else {
    "Gochisousama!"
  }

  with_tool(() => {
    solution = run_command("solution {puzzles[index].name}").stdout
    result = run_command("check {puzzles[index].name} -", input: solution)
    expect result.exit_code == 0 and result.stdout.ends_with("{ending}\n")
  })
}

test "check gives a verdict on each order, and fails unless all are served" with scenarios {
  with_tool(() => {
    result = run_command("check squeeze -", input: "R -> AAA; A -> T")
    lines = result.stdout.lines()
    expect result.exit_code == 1 and lines.size == 17
    expect lines[8] == " 8  R*32   T*24    served in 40 steps"
    expect lines[9] == " 9  R*36   T*27    overflowed: step 13 needs room for more than 48 plates"
    expect lines[14] == "Served 8 of 12 orders. Not solved yet."
    expect lines[16] == "For a nudge: sushi hint squeeze"
    expect run_command("check squeeze -", input: "R -> T").stdout.lines()[1]
      == " 1  RRRR   TTT     wrong dish: got TT"
    expect run_command("check squeeze -", input: "R -> RR").stdout.lines()[1]
      == " 1  RRRR   TTT     looping: after step 1 the belt is as it was at the start"
  })
}

test "watch shows the first order that isn't served, or the one that's asked for" with scenarios {
  rules = "R -> AAA; A -> T"
  with_tool(() => {
    failed = run_command("watch squeeze -", input: rules)
    expect failed.exit_code == 1 and failed.stdout.starts_with("Order 9 of 12 wants T*27.\n")
    expect failed.stdout.ends_with(
      "(no room!)\noverflowed: step 13 needs room for more than 48 plates\n"
    )
    served = run_command("watch squeeze - --order 2 --from 3 --lines 2", input: rules)
    expect served.exit_code == 0 and served.stdout.ends_with("--from 5\nserved in 10 steps\n")
    expect run_command("watch tuna -", input: "R -> T").stdout.starts_with("Order 1 of 20")
    for number in [0, 13, Int.min_value()] {
      expect run_command("watch squeeze - --order {number}")
        == refused("squeeze has orders 1 to 12")
    }
  })
}

test "free play can be watched" with scenarios {
  expected = """
    step  plates  belt    chef
       0       2  [AA]..  A -> BC
       1       2  [BC]..  B -> A
       2       1   A...   stops: less than a handful
    stopped after 2 steps with A
    """
  with_tool(() => {
    expect run_command("run collatz AA --belt 4 --watch") == printed(0, expected)
  })
}

test "--whole prints every plate that the chef stopped with" with scenarios {
  with_tool(() => {
    expect run_command("run - R*30 --take 1", input: "R -> TE")
      == printed(0, "stopped after 30 steps with {"TE".repeat(15)} ...")
    expect run_command("run - R*30 --take 1 --whole", input: "R -> TE")
      == printed(0, "stopped after 30 steps with {"TE".repeat(30)}")
    expect run_command("run - RRRR --take 1 --whole", input: "R -> T*7 E*6 S\n")
      == printed(0, "stopped after 4 steps with{" T*7 EEEEEES".repeat(4)}")
    expect run_command("run - RR --whole", input: "R ->")
      == printed(0, "stopped after 1 step with nothing")
    expect run_command("run - RR --belt 50 --whole", input: "R -> T*100000\n")
      == printed(1, "overflowed: step 1 needs room for more than 50 plates")
  })
}

test "--whole prints its plates after the belts that are watched" with scenarios {
  expected = """
    step   plates  belt                                            chef
      30       60   TETETETETETETETETETETETETET ~ TETETETETETETE   stops: no rule for tuna
    stopped after 30 steps with TETETETETETETETETETETETETETETETETETETETETETETETETETETETETETE
    """
  with_tool(() => {
    expect run_command("run - R*30 --take 1 --watch --from 30 --whole", input: "R -> TE\n")
      == printed(0, expected)
  })
}

// The longer rule is too long for patterns, so its run is made on a packed belt.
test "--whole changes nothing but a row that was cut short" with scenarios {
  copies = each(5, 200)
  (rules, limit) = each(
    ("R -> TE*{copies}", ""),
    ("R -> TE*{copies}", "--steps 3"),
    ("R -> TE*{copies}", "--belt 20"),
    ("R -> RR; T -> TE*{copies}", ""),
  )
  command = "run - R*10 {limit} {each("", "--watch", "--watch --lines 2")}"
  with_tool(() => {
    usual = run_command(command, input: rules)
    stdout = usual.stdout.replace("{"TE".repeat(15)} ...", "TE".repeat(5 * copies))
    expect run_command("{command} --whole", input: rules) == CommandResult { ..usual, stdout }
  })
}

test "plates have colors on a terminal, unless NO_COLOR is set" with scenarios {
  command = "run collatz AA --watch"
  with_tool(() => {
    expect run_command(command, has_terminal: true).stdout.contains("\u{1b}[38;5;70mA\u{1b}[0m")
    expect not run_command("NO_COLOR=1 {command}", has_terminal: true).stdout.contains("\u{1b}")
  })
}

const puzzle_commands: List<(Text, Text)> = [
  ("show", ""),
  ("check", "-"),
  ("watch", "-"),
  ("hint", ""),
  ("solution", ""),
]

const halving = """
  task: Halve the rolls.
  take: 2
  belt: 4
  steps: 2
  order: RR => T
  order: RRRR => TT
  hint: One rule will do.
  hint: It's for the roll.
  solution: roll -> tuna  # as promised
  """

test "a name that ends in .puzzle is a file, and is played like any other puzzle" with scenarios {
  with_puzzle("halves.puzzle", halving, () => {
    expect run_command("hint halves.puzzle") == printed(0, "One rule will do.\nIt's for the roll.")
    expect run_command("solution halves.puzzle") == printed(0, "roll -> tuna")
    expect run_command("show ./halves.puzzle").stdout.ends_with("check ./halves.puzzle FILE\n")
    solved = run_command("check halves.puzzle -", input: "R -> T")
    expect solved.exit_code == 0 and solved.stdout.ends_with("Served 2 of 2 orders. Solved!\n")
    watched = run_command("watch halves.puzzle -", input: "R -> T")
    expect watched.exit_code == 0 and watched.stdout.starts_with("Order 1 of 2 wants T.\n")
    expect run_command("watch halves.puzzle - --order 3")
      == refused("halves.puzzle has orders 1 to 2")
  })
}

test "a file with any other name isn't a puzzle" with scenarios {
  with_puzzle("mine.txt", halving, () => {
    expect run_command("show mine.txt")
      == refused("there's no puzzle \"mine.txt\". Try: sushi list")
  })
}

test "a puzzle's file needs no hint" with scenarios {
  text =
    "task: Clear the belt.\ntake: 1\nbelt: 1\nsteps: 1\norder: wasabi =>\nsolution: wasabi ->\n"
  with_puzzle("one.puzzle", text, () => {
    expect run_command("hint one.puzzle") == printed(0, "This puzzle has no hint.")
  })
}

test "every command refuses a bad puzzle, before it reads the rules" with scenarios {
  (command, rules) = puzzle_commands[each(0..puzzle_commands.size)]
  (text, message) = each(
    ("{halving}\nbelt: 4", "line 10 of the puzzle: the puzzle already has a line for belt"),
    (halving.replace("belt", "# belt"), "the puzzle has no belt"),
    (
      halving.replace("RRRR", "RR"),
      "the puzzle's solution fails order 2 (RR => TT): wrong dish: got T",
    ),
  )

  with_puzzle("bad.puzzle", text, () => {
    expect run_command("{command} bad.puzzle {rules}", input: "no arrow") == refused(message)
    expect run_command("{command} lost.puzzle {rules}", input: "no arrow")
      == refused("\"lost.puzzle\": no such file or folder")
  })
}

test "a puzzle's file has up to 1,000,000 bytes" with scenarios {
  (size, expected) = each(
    (1_000_000, printed(0, "roll -> tuna")),
    (1_000_001, refused("the puzzle is over 1,000,000 bytes")),
  )

  with_puzzle("big.puzzle", halving.pad_end(size), () => {
    expect run_command("solution big.puzzle") == expected
  })
}

test "a single order is spoken of as one" with scenarios {
  with_puzzle("one.puzzle", halving.replace("order: RRRR", "#"), () => {
    expect run_command("show one.puzzle").stdout.contains("\nThere is 1 order, with 2 steps")
    expect run_command("check one.puzzle -", input: "R -> T").stdout
      .ends_with("\nServed 1 of 1 order. Solved!\n")
    expect run_command("check one.puzzle -").stdout.contains("\nServed 0 of 1 order. Not solved")
  })
}

test "the column of numbers widens from 100 orders on" with scenarios {
  (count, indent) = each((99, " "), (100, "  "), (999, "  "), (1000, "   "))
  with_puzzle("many.puzzle", halving + "\norder: RR => T".repeat(count - 2), () => {
    shown = run_command("show many.puzzle").stdout
    expect shown.contains("There are {count} orders")
    expect shown.contains("\n{indent}#  order  wanted\n{indent}1  RR     T\n")
    expect shown.contains("\n{count}  RR     T\n")
    marks = run_command("check many.puzzle -", input: "R -> T").stdout
    expect marks.starts_with("{indent}#  order  wanted  verdict\n{indent}1  RR     T       served")
    expect marks.ends_with(
      "\n{count}  RR     T       served in 1 step\n\nServed {count} of {count} orders. Solved!\n"
    )
  })
}

test "a file's plain orders and ranges are numbered as they come" with scenarios {
  text = """
    task: Serve a tuna for every three rolls.
    take: 3
    belt: 40
    steps: 13
    order: roll*39 => tuna*13
    orders 5..7: RRR*(n/2) => T*(n/2)   # three more
    order: =>
    solution: roll -> tuna
    """
  expected = """
     #  order    wanted   verdict
     1  R*39     T*13     served in 13 steps
     2  RRRRRR   TT       served in 2 steps
     3  R*9      TTT      served in 3 steps
     4  R*9      TTT      served in 3 steps
     5  nothing  nothing  served in 0 steps

    Served 5 of 5 orders. Solved!
    """
  with_puzzle("thirds.puzzle", text, () => {
    expect run_command("check thirds.puzzle -", input: "R -> T\n") == printed(0, expected)
  })
}

test "a file with mixed line endings shows some of its 120 orders" with scenarios {
  text = "# by me\rsolution: R -> TT\r\ntask: Double up: two tuna for a roll.\n\n"
    + "orders 0..119: R*n W => TT*n\r  steps : 2000\rtask: Hold the wasabi. # hot\r"
    + "solution: W ->\nbelt: 1200\ntake: 1"
  expected = """
    Double up: two tuna for a roll.
    Hold the wasabi.

    The chef takes 1 plate at a time, and the belt holds 1,200.
    There are 120 orders, with 2,000 steps allowed for each. Some of them:

      #  order    wanted
      1  W        nothing
      2  RW       TT
      3  RRW      TTTT
      4  RRRW     TTTTTT
      5  RRRRW    T*8
      6  RRRRRW   T*10
     61  R*60 W   T*120
    120  R*119 W  T*238

    Write your rules in a file, and try them: sushi check mine/double.puzzle FILE
    """
  with_puzzle("mine/double.puzzle", text, () => {
    expect run_command("show mine/double.puzzle") == printed(0, expected)
  })
}

test "a file's orders get all five verdicts" with scenarios {
  text = """
    task: Serve a tuna for every plate.
    take: 1
    belt: 6
    steps: 4
    orders 2..3: R*n => T*n
    order: S => T
    order: E => T
    order: GG => TT
    solution: R -> T; S -> T
    solution: E -> T; G -> T
    """
  expected = """
     #  order  wanted  verdict
     1  RR     TT      served in 4 steps
     2  RRR    TTT     out of time: still working after 4 steps
     3  S      T       looping: after step 1 the belt is as it was at the start
     4  E      T       wrong dish: got M
     5  GG     TT      overflowed: step 2 needs room for more than 6 plates

    Served 1 of 5 orders. Not solved yet.
    To see the first that went wrong: sushi watch mix.puzzle FILE
    For a nudge: sushi hint mix.puzzle
    """
  with_puzzle("mix.puzzle", text, () => {
    expect run_command("check mix.puzzle -", input: "R -> A; A -> T; S -> S; E -> M; G -> T*4\n")
      == printed(1, expected)
  })
}

test "watch shows the first of a file's orders that isn't served" with scenarios {
  text = """
    task: Halve the rolls into tuna.
    take: 2
    belt: 8
    steps: 4
    orders 1..3: R*(2^n) => T*(2^(n-1))
    solution: R -> T
    """
  expected = """
    Order 3 of 3 wants TTTT.

    step  plates  belt        chef
       0       8  [RR]RRRRRR  R -> AA
       1       8  [RR]RRRRAA  R -> AA
       2       8  [RR]RRAAAA  R -> AA
       3       8  [RR]AAAAAA  R -> AA
       4       8  [AA]AAAAAA  A -> T  (no time!)
    out of time: still working after 4 steps
    """
  with_puzzle("powers.puzzle", text, () => {
    expect run_command("watch powers.puzzle -", input: "R -> AA; A -> T\n") == printed(1, expected)
  })
}

test "a file's solution is printed without its comments" with scenarios {
  text = """
    task: Make one hailstone step.
    take: 2
    belt: 600
    steps: 1000
    orders 2..31: R*n => T*(n%2*(3*n+1)/2+(1-n%2)*n/2)
    orders 0..0: R*(2^3^2) => T*(300-40-4*n^n)
    solution: roll -> avocado bonito
    solution:   A -> T; B -> T*3   # odd
    """
  expected = """
    roll -> avocado bonito
    A -> T; B -> T*3
    """
  with_puzzle("hail.puzzle", text, () => {
    expect run_command("solution hail.puzzle") == printed(0, expected)
  })
}

test "a solution has to serve its orders within the file's steps" with scenarios {
  text = """
    task: Serve a tuna for every roll.
    hint: One rule will do.
    take: 1
    belt: 20
    steps: 9
    order: RR => TT
    orders 5..12: R*n => T*n
    solution: R -> T
    """
  message =
    "the puzzle's solution fails order 7 (R*10 => T*10): out of time: still working after 9 steps"
  with_puzzle("tight.puzzle", text, () => {
    expect run_command("hint tight.puzzle") == refused(message)
  })
}

test "a range that outgrows the belt is refused, though the belt comes later" with scenarios {
  text = """
    task: Serve two tuna for every roll.
    take: 1

    orders 1..30: R*n => T*(2*n)
    belt: 40
    steps: 100
    solution: R -> TT
    """
  message = "line 4 of the puzzle: when n is 21, the wanted plates don't fit on a belt of 40 plates"
  with_puzzle("big.puzzle", text, () => {
    expect run_command("check big.puzzle -", input: "no arrow\n") == refused(message)
  })
}

type Few = Int where 1 <= it <= 3
type Plates = List<Few> where it.size <= 4
type Spare = Int where 0 <= it <= 12

fn letters(plates: Plates) -> Text { plates.map(dish => ["R", "S", "T"][dish - 1]).join("") }

// With no rules, the solution serves each order as it came. Only the player's rules are generated.
test "a file's order ends as it would in free play" (
  word: Plates,
  for_roll: Plates,
  for_salmon: Plates,
  handful: Few,
  room: Spare,
  steps: Spare,
) with scenarios {
  belt = 3 * (word.size + 1) + room
  row = "R{letters(word)}*n"
  limits = "take: {handful}\nbelt: {belt}\nsteps: {steps}"
  rules = "R -> {letters(for_roll)}; S -> {letters(for_salmon)}"
  with_puzzle("my.puzzle", "task:\nsolution:\n{limits}\norders 1..3: {row} => {row}", () => {
    for n in 1..=3 {
      options = "--take {handful} --belt {belt} --steps {steps} --watch"
      free = run_command("run - R{letters(word)}*{n} {options}", input: rules).stdout
      watched = run_command("watch my.puzzle - --order {n}", input: rules).stdout

      // Only a stop is put into other words, and the last belt that's drawn shows it.
      expect watched.contains(free.cut_text("stopped after").0) and free.starts_with("step")
    }
  })
}

test "the example and the guide's own puzzle can be solved, and the help mentions such files"
    with scenarios {
  with_puzzle("triples.puzzle", triples.utf8_lossy(), () => {
    expect run_command("check triples.puzzle -", input: "R -> TTT").stdout
      .ends_with("Served 14 of 14 orders. Solved!\n")
    sample = run_command("").stdout.split_text("\n\n").first_where(text => text.contains("task:"))
    scenarios.write_file("guide.puzzle", sample else "")
    expect run_command("solution guide.puzzle") == printed(0, "roll -> tuna")
    expect run_command("--help").stdout.contains(".puzzle")
    expect run_command("").stdout.contains("a lone ?")
  })
}

test "a file's control characters don't reach a terminal" with scenarios {
  line = "寿司\t\u{1b}[2J"
  command = each("show odd.puzzle", "hint odd.puzzle")
  with_puzzle("odd.puzzle", "task: {line}\nhint: {line}\n{halving}", () => {
    piped = run_command(command).stdout
    expect piped.starts_with("{line}\n")
    expect run_command(command, has_terminal: true).stdout == piped.replace("\u{1b}", "\u{fffd}")
  })
}

const folding = """
  task: Halve the rolls until there's an odd number, and serve that many tuna.
  take: 2
  belt: 100
  steps: 1000
  orders 5..7: R*n => ?
  order: R*12 => TTT
  orders 1..3: R*(5*2^n)=>?   # always five
  solution: roll -> avocado bonito
  solution: avocado -> roll; bonito -> tuna tuna
  """

test "show prints the plates that a ? stands for" with scenarios {
  expected = """
    Halve the rolls until there's an odd number, and serve that many tuna.

    The chef takes 2 plates at a time, and the belt holds 100.
    There are 7 orders, with 1,000 steps allowed for each. Some of them:

     #  order   wanted
     1  RRRRR   TTTTT
     2  RRRRRR  TTT
     3  R*7     T*7
     4  R*12    TTT
     5  R*10    TTTTT
     6  R*20    TTTTT
     7  R*40    TTTTT

    Write your rules in a file, and try them: sushi check fold.puzzle FILE
    """
  with_puzzle("fold.puzzle", folding, () => {
    expect run_command("show fold.puzzle") == printed(0, expected)
  })
}

test "check holds the player to the plates that a ? stands for" with scenarios {
  expected = """
     #  order   wanted  verdict
     1  RRRRR   TTTTT   wrong dish: got TT
     2  RRRRRR  TTT     served in 3 steps
     3  R*7     T*7     wrong dish: got TTT
     4  R*12    TTT     wrong dish: got TTTTTT
     5  R*10    TTTTT   served in 5 steps
     6  R*20    TTTTT   wrong dish: got T*10
     7  R*40    TTTTT   wrong dish: got T*20

    Served 2 of 7 orders. Not solved yet.
    To see the first that went wrong: sushi watch fold.puzzle FILE
    For a nudge: sushi hint fold.puzzle
    """
  with_puzzle("fold.puzzle", folding, () => {
    expect run_command("check fold.puzzle -", input: "roll -> tuna\n") == printed(1, expected)
  })
}

const solution_first = """
  solution: roll -> tuna
  task: Serve a tuna for every two rolls.
  take: 2
  belt: 20
  steps: 50
  order:  => ?
  orders 1..4: R*(2*n) => ?
  """

test "rules that are unlike the solution can serve a ?" with scenarios {
  expected = """
     #  order    wanted   verdict
     1  nothing  nothing  served in 0 steps
     2  RR       T        served in 2 steps
     3  RRRR     TT       served in 4 steps
     4  RRRRRR   TTT      served in 6 steps
     5  R*8      TTTT     served in 8 steps

    Served 5 of 5 orders. Solved!
    """
  with_puzzle("halves.puzzle", solution_first, () => {
    expect run_command("check halves.puzzle -", input: "roll -> egg egg; egg -> tuna\n")
      == printed(0, expected)
  })
}

test "watch says what a ? wants" with scenarios {
  expected = """
    Order 2 of 5 wants T.

    step  plates  belt                    chef
       0       2  [RR]..................  R -> E
       1       1   E...................   stops: less than a handful
    wrong dish: got E
    """
  with_puzzle("halves.puzzle", solution_first, () => {
    expect run_command("watch halves.puzzle -", input: "roll -> egg\n") == printed(1, expected)
  })
}

test "a ? may want nothing, or be settled on the last allowed step" with scenarios {
  text = "task: Clear the rolls in front of the ginger.\r\ntake: 1\r\nbelt: 10\r\nsteps: 3\r\n"
    + "order: RRR => ?\r\norder: roll ginger roll => ?\r\nsolution: roll ->\r\n"
  expected = """
     #  order  wanted   verdict
     1  RRR    nothing  served in 3 steps
     2  RGR    GR       served in 1 step

    Served 2 of 2 orders. Solved!
    """
  with_puzzle("clear.puzzle", text, () => {
    expect run_command("check clear.puzzle -", input: "roll ->\n") == printed(0, expected)
  })
}

test "every command refuses a misplaced ?, and one that the solution doesn't stop on"
    with scenarios {
  (command, rules) = puzzle_commands[each(0..puzzle_commands.size)]
  misplaced = "\" isn't on the menu. Write a name such as tuna, or capitals such as TTE"
  (lines, message) = each(
    ("order: RRRR => T ?", "line 8 of the puzzle: \"?{misplaced}"),
    ("order: ? => T", "line 8 of the puzzle: \"?{misplaced}"),
    ("orders 1..2: RR*n => ?*n", "line 8 of the puzzle: \"?*n{misplaced}"),
    (
      "order: SS => ?\nsolution: S -> SS",
      "the puzzle's solution fails order 6 (SS => ?): "
        + "looping: after step 1 the belt is as it was at the start",
    ),
  )

  with_puzzle("bad.puzzle", "{solution_first}\n{lines}\n", () => {
    expect run_command("{command} bad.puzzle {rules}", input: "no arrow") == refused(message)
  })
}

// Works rules for R and S on plain text. They only append later dishes, so the chef has to stop.
fn plainly_left(order: Str, for_roll: Str, for_salmon: Str, handful: Few) -> Text {
  var belt: Text = order
  while belt.size >= handful and not belt.starts_with("T") {
    belt = "{belt[handful..]}{if belt.starts_with("R") { for_roll } else { for_salmon }}"
  }

  belt
}

test "a puzzle with ? plays as it does with the plates spelled out" (
  word: Plates,
  for_roll: Plates,
  tuna_count: Few,
  players_roll: Plates,
  handful: Few,
  is_packed: Bool,
) with scenarios {
  (roll, salmon) = (letters(for_roll).replace("R", "S"), "T".repeat(tuna_count))
  solution = "R -> {roll}; S -> {salmon}; {if is_packed { packing_rule } else { "" }}"
  head = "task:\ntake: {handful}\nbelt: 1000\nsteps: 1000\nsolution: {solution}"
  var spelled = ""
  for n in 0..=2 {
    order = "R{letters(word)}".repeat(n * n * n)
    spelled.add("\norder: {order} => {plainly_left(order, roll, salmon, handful)}")
  }

  rules = "R -> {letters(players_roll)}; S -> {salmon}"
  with_puzzle("my.puzzle", "{head}{spelled}", () => {
    plays = [
      ("show my.puzzle", ""),
      ("check my.puzzle -", solution),
      ("check my.puzzle -", rules),
      ("watch my.puzzle - --lines 2", rules),
    ]

    expected = plays.map(((command, input)) => run_command(command, input: input))
    expect expected.all(result => result.exit_code < 2)
    scenarios.write_file("my.puzzle", "{head}\norders 0..2: R{letters(word)}*(n^3) => ?")
    expect plays.map(((command, input)) => run_command(command, input: input)) == expected
  })
}

test "a ? wants all of its plates, and not just those that are shown" with scenarios {
  text = "task:\ntake: 1\nbelt: 1000\nsteps: 100\norder: R*50 S => ?\n"
    + "solution: R -> TE; S -> G; {each("", packing_rule)}"
  shown = "{"TE".repeat(15)} ..."
  with_puzzle("long.puzzle", text, () => {
    expect run_command("check long.puzzle -", input: "R -> TE; S -> G").exit_code == 0
    for (last, difference) in [
      ("", "101: got nothing, wanted G"),
      ("W", "101: got W, wanted G"),
      ("GG", "102: got G, wanted nothing"),
    ] {
      marks = run_command("check long.puzzle -", input: "R -> TE; S -> {last}").stdout
      expect marks.lines()[1] == " 1  R*50 S  {shown}  wrong dish: got {shown} (plate {difference})"
    }
  })
}

const miso = """
  task: Serve a tuna and an egg for each roll, and finish with miso.
  take: 1
  belt: 2000
  steps: 1000
  order: RR W => ?
  order: R*20 W => ?
  order: R*20 S => ?
  order: R*600 G => ?
  order: R*20 => ?
  order: K => M
  solution: R -> TE; W -> M; S -> M; G -> M; K -> M
  """

const miso_slips = "R -> TE; W -> F; S ->; G -> MM; K -> MF*20\n"

test "check names the first wrong plate, if a row is cut short" with scenarios {
  cut = "TETETETETETETETETETETETETETETE ..."
  expected = """
     #  order    wanted                              verdict
     1  RRW      TETEM                               wrong dish: got TETEF
     2  R*20 W   {cut}  wrong dish: got {cut} (plate 41: got F, wanted M)
     3  R*20 S   {cut}  wrong dish: got {cut} (plate 41: got nothing, wanted M)
     4  R*600 G  {cut}  wrong dish: got {cut} (plate 1,202: got M, wanted nothing)
     5  R*20     {cut}  served in 20 steps
     6  K        M                                   wrong dish: got {"MF".repeat(15)} ... (plate 2: got F, wanted nothing)

    Served 1 of 6 orders. Not solved yet.
    To see the first that went wrong: sushi watch miso.puzzle FILE
    For a nudge: sushi hint miso.puzzle
    """
  with_puzzle("miso.puzzle", miso, () => {
    expect run_command("check miso.puzzle -", input: miso_slips) == printed(1, expected)
  })
}

test "watch names the first wrong plate, if a row is cut short" with scenarios {
  expected = """
    Order 2 of 6 wants TETETETETETETETETETETETETETETE ....

    step  plates  belt                                            chef
      21      41   TETETETETETETETETETETETETETETETETETETETEF...   stops: no rule for tuna
    wrong dish: got TETETETETETETETETETETETETETETE ... (plate 41: got F, wanted M)
    """
  with_puzzle("miso.puzzle", miso, () => {
    expect run_command("watch miso.puzzle - --order 2 --from 21", input: miso_slips)
      == printed(1, expected)
  })
}

test "a refused solution's first wrong plate is named, if a row is cut short" with scenarios {
  text = "task: Tuna and egg.\ntake: 1\nbelt: 90\nsteps: 100\norder: R*20 W => TE*20 G\n"
    + "solution: R -> TE; W -> M\n"
  cut = "TETETETETETETETETETETETETETETE ..."
  message = "the puzzle's solution fails order 1 (R*20 W => {cut}): "
    + "wrong dish: got {cut} (plate 41: got M, wanted G)"
  with_puzzle("slip.puzzle", text, () => {
    expect run_command("hint slip.puzzle") == refused(message)
  })
}

// The first plate that differs, worked out on plain text.
fn plain_difference(got: Str, wanted: Str) -> Text {
  var at: Size = 0
  while got.get(at) == wanted.get(at) { at += 1 }
  names = [got, wanted].map(row => if at < row.size { row[at..at + 1] } else { "nothing" })
  "(plate {(at + 1).with_commas()}: got {names[0]}, wanted {names[1]})"
}

type Copies = Int where 0 <= it <= 20

// Both rows begin with the copies of a word.
test "a wrong dish can always be told from the wanted one" (
  word: Plates,
  copies: Copies,
  got_end: Plates,
  wanted_end: Plates,
) with scenarios {
  front = "ET{letters(word)}".repeat(copies)
  (got, wanted) = ("{front}{letters(got_end)}", "{front}{letters(wanted_end)}")
  (side, unused) = each((wanted[..], ""), ("?", ""), ("?", packing_rule))
  text =
    "task:\ntake: 1\nbelt: 200\nsteps: 1\norder: W => {side}\nsolution: W -> {wanted}; {unused}"
  with_puzzle("my.puzzle", text, () => {
    lines = run_command("watch my.puzzle -", input: "W -> {got}").stdout.lines()
    verdict = lines[lines.size - 1]
    if got == wanted {
      expect verdict == "served in 1 step"
    } else if lines[0].contains("...") or verdict.contains("...") {
      expect verdict.ends_with(" {plain_difference(got, wanted)}")
    } else {
      shown = verdict.trim_prefix("wrong dish: got ").trim_prefix("nothing")
      expect notation.parse_row(shown) == notation.parse_row(got)
    }
  })
}

const tuna_for_rolls = "task: Serve a tuna for each roll.\ntake: 1\nbelt: 10\nsteps: 10\n"
  + "order: RR => TT\nsolution: R -> T\n"

test "check's advice quotes a name that has a space" with scenarios {
  expected = """
     #  order  wanted  verdict
     1  RR     TT      wrong dish: got EE

    Served 0 of 1 order. Not solved yet.
    To see the first that went wrong: sushi watch 'my first.puzzle' FILE
    For a nudge: sushi hint 'my first.puzzle'
    """
  with_puzzle("my first.puzzle", tuna_for_rolls, () => {
    expect run_command("check 'my first.puzzle' -", input: "R -> E\n") == printed(1, expected)
  })
}

test "show's advice spells a single quote for the shell" with scenarios {
  expected = """
    Serve a tuna for each roll.

    The chef takes 1 plate at a time, and the belt holds 10.
    There is 1 order, with 10 steps allowed for each. Some of them:

     #  order  wanted
     1  RR     TT

    Write your rules in a file, and try them: sushi check 'chef'\\''s.puzzle' FILE
    """
  with_puzzle("chef's.puzzle", tuna_for_rolls, () => {
    expect run_command(`show "chef's.puzzle"`) == printed(0, expected)
  })
}

test "check keeps an escape sequence in a name from a terminal" with scenarios {
  with_puzzle("\u{1b}[2J.puzzle", tuna_for_rolls, () => {
    command = "check '\u{1b}[2J.puzzle' -"
    expect run_command(command, has_terminal: true).stdout.ends_with(" '\u{fffd}[2J.puzzle'\n")
    expect run_command(command).stdout.ends_with(" '\u{1b}[2J.puzzle'\n")
  })
}

// Each ASCII character that a name can have, and some others.
const name_chars: List<Char> = List
    .filled_by(127, index => Char(u8(index + 1)))
    .filter(char => char != '/')
  + "é寿\u{9b}\u{202e}".char_list()

// Runs a command on a puzzle of any name, which may begin with a dash.
fn run_on(name: Str, command: Str, rest: Str, has_terminal: Bool) -> CommandResult {
  run_command("{command} {shlex.quote("./{name}")} {rest}", has_terminal: has_terminal)
}

// Advice has to read back in a shell, and has quotes just if the name needs them.
fn expect_sound_advice(name: Str) {
  path = "./{name}"
  is_plain = path.bytes.all(byte => byte.is_letter() or byte.is_digit() or "._-/".has(byte))
  shown = run_on(name, "show", "", false).stdout.cut_text("try them: ").1 else ""
  expect shlex.split(shown) == ["sushi", "check", path, "FILE"]
  expect shown.starts_with("sushi check '") == not is_plain
  marks = run_on(name, "check", "-", false).stdout.cut_text("went wrong: ").1 else ""
  (to_watch, to_hint) = marks.cut_text("For a nudge: ")
  expect shlex.split(to_watch) == ["sushi", "watch", path, "FILE"]
  expect shlex.split(to_hint else "") == ["sushi", "hint", path]
  expect marks.count("'") == 2 * shown.count("'")
}

// No command may print a control character that it was given, other than a tab or a line break.
fn expect_safe_terminal(name: Str) {
  for (command, rest) in puzzle_commands + [("watch", "- --order 2")] {
    result = run_on(name, "NO_COLOR=1 {command}", rest, true)
    expect "{result.stdout}{result.stderr}".char_list()
      .all(char => char is '\t' | '\n' or not char.is_unsafe_to_print())
  }
}

test "any character in a name gives advice that can be run, and is safe on a terminal"
    with scenarios {
  name = "a{name_chars[each(0..name_chars.size)]}b.puzzle"
  with_puzzle(name, tuna_for_rolls, () => {
    expect_sound_advice(name)
    expect_safe_terminal(name)
  })
}

test "any mix of awkward characters gives advice that can be run, and is safe on a terminal" (
  picks: List<u8>,
) with scenarios {
  awkward = "'' \\\"$\n\u{1b}-a".char_list()
  name = "{picks.first_items(8).map(pick => "{awkward[pick % 10]}").join("")}.puzzle"
  with_puzzle(name, tuna_for_rolls, () => {
    expect_sound_advice(name)
    expect_safe_terminal(name)
  })
}
