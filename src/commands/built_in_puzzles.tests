// The guide, and the puzzles that come with the game.
import server/scenarios { run_command }
import ../book
import ../main { printed, refused, with_tool }
import ../menu { Dish }

test "the guide's first moves work" with scenarios {
  with_tool(() => {
    guide = run_command("")
    expect guide.exit_code == 0 and Dish.all.all(dish => guide.stdout.contains(dish.name))
    expect run_command("list").stdout.lines()[0].words().list().join(" ")
      == "1 tuna Serve a tuna for every roll."
    expect run_command("hint tuna") == printed(0, book.puzzles()[0].hint)
    expect run_command("show 0") == refused("there's no puzzle \"0\". Try: sushi list")
  })
}

test "list numbers the puzzles, with the first line of each task" with scenarios {
  expected = """
     1  tuna       Serve a tuna for every roll.
     2  wasabi     Serve two tuna for every roll, and hold the wasabi.
     3  soup       The miso came last. Serve it first, with the rolls behind it.
     4  eggs       Serve an egg for every salmon, and then a tuna for every roll.
     5  halves     Serve a tuna for every two rolls, rounding down.
     6  leftovers  Share the rolls among three guests, and serve what's left over.
     7  squeeze    Serve three tuna for every four rolls, on a very short belt.
     8  parity     Halve an even row of rolls into tuna, and an odd one into salmon.
     9  special    Swap every roll for the dish of the day.
    10  raffle     Say whether the number of salmon pairs is even or odd.
    11  hailstone  For n rolls, serve n/2 tuna if n is even, or else (3n + 1)/2.
    12  fold       Halve the rolls again and again, until there's an odd number.
    13  banquet    Keep adding half as many rolls again, until there's an odd number.
    14  tally      Serve an egg for each time that the rolls can be halved.
    15  bill       Fold the rolls, and keep a tally as you go.
    """
  with_tool(() => { expect run_command("list") == printed(0, expected) })
}

test "a puzzle shows its limits and some of its orders" with scenarios {
  expected = """
    Serve a tuna for every two rolls, rounding down.

    The chef takes 2 plates at a time, and the belt holds 32.
    There are 30 orders, with 1,000 steps allowed for each. Some of them:

     #  order   wanted
     1  RR      T
     2  RRR     T
     3  RRRR    TT
     4  RRRRR   TT
     5  RRRRRR  TTT
     6  R*7     TTT
    16  R*17    T*8
    30  R*31    T*15

    Write your rules in a file, and try them: sushi check halves FILE
    """
  with_tool(() => { expect run_command("show halves") == printed(0, expected) })
}

test "a puzzle may be named by its number" with scenarios {
  expected = """
    Halve an even row of rolls into tuna, and an odd one into salmon.
    Round down.

    The chef takes 2 plates at a time, and the belt holds 40.
    There are 30 orders, with 1,000 steps allowed for each. Some of them:

     #  order   wanted
     1  RR      T
     2  RRR     S
     3  RRRR    TT
     4  RRRRR   SS
     5  RRRRRR  TTT
     6  R*7     SSS
    16  R*17    S*8
    30  R*31    S*15

    Write your rules in a file, and try them: sushi check parity FILE
    """
  with_tool(() => { expect run_command("show 8") == printed(0, expected) })
}

test "a solution is printed with its comments" with scenarios {
  expected = """
    roll -> avocado bonito
    avocado -> tuna    # the chef is still in step
    bonito -> salmon   # an odd roll put the chef out of step
    """
  with_tool(() => {
    expect run_command("solution parity") == printed(0, expected)
  })
}

test "each printed solution solves its puzzle, and leads to the next" with scenarios {
  puzzles = book.puzzles()
  index = each(0..puzzles.size)
  ending = if puzzles.get(index + 1) is some(next) {
    "sushi show {next.name}"
  } else {
    "Gochisousama!"
  }

  with_tool(() => {
    solution = run_command("solution {puzzles[index].name}").stdout
    result = run_command("check {puzzles[index].name} -", input: solution)
    expect result.exit_code == 0 and result.stdout.ends_with("{ending}\n")
  })
}

test "check shows the steps that each served order took" with scenarios {
  expected = """
     #  order  wanted  verdict
     1  RRRR   TTT     served in 3 steps
     2  R*8    TTTTTT  served in 6 steps
     3  R*12   T*9     served in 9 steps
     4  R*16   T*12    served in 12 steps
     5  R*20   T*15    served in 15 steps
     6  R*24   T*18    served in 18 steps
     7  R*28   T*21    served in 21 steps
     8  R*32   T*24    served in 24 steps
     9  R*36   T*27    served in 27 steps
    10  R*40   T*30    served in 30 steps
    11  R*44   T*33    served in 33 steps
    12  R*48   T*36    served in 36 steps

    Served 12 of 12 orders. Solved! Next: sushi show parity
    """
  with_tool(() => {
    expect run_command("check squeeze -", input: "R -> E; E -> TTT\n") == printed(0, expected)
  })
}

test "check gives a verdict on each order, and fails unless all are served" with scenarios {
  with_tool(() => {
    result = run_command("check squeeze -", input: "R -> AAA; A -> T")
    lines = result.stdout.lines()
    expect result.exit_code == 1 and lines.size == 17
    expect lines[8] == " 8  R*32   T*24    served in 40 steps"
    expect lines[9] == " 9  R*36   T*27    overflowed: step 13 needs room for more than 48 plates"
    expect lines[14] == "Served 8 of 12 orders. Not solved yet."
    expect lines[16] == "For a nudge: sushi hint squeeze"
    expect run_command("check squeeze -", input: "R -> T").stdout.lines()[1]
      == " 1  RRRR   TTT     wrong dish: got TT"
    expect run_command("check squeeze -", input: "R -> RR").stdout.lines()[1]
      == " 1  RRRR   TTT     looping: after step 1 the belt is as it was at the start"
  })
}

test "watch shows the first order that isn't served, or the one that's asked for" with scenarios {
  rules = "R -> AAA; A -> T"
  with_tool(() => {
    failed = run_command("watch squeeze -", input: rules)
    expect failed.exit_code == 1 and failed.stdout.starts_with("Order 9 of 12 wants T*27.\n")
    expect failed.stdout.ends_with(
      "(no room!)\noverflowed: step 13 needs room for more than 48 plates\n"
    )
    served = run_command("watch squeeze - --order 2 --from 3 --lines 2", input: rules)
    expect served.exit_code == 0 and served.stdout.ends_with("--from 5\nserved in 10 steps\n")
    expect run_command("watch tuna -", input: "R -> T").stdout.starts_with("Order 1 of 20")
    for number in [0, 13, Int.min_value()] {
      expect run_command("watch squeeze - --order {number}", input: "R -> T\n")
        == refused("squeeze has orders 1 to 12")
    }
  })
}

test "watch shows part of a run, and then its verdict" with scenarios {
  expected = """
    Order 2 of 30 wants S.

    step  plates  belt                                        chef
       1       3  [RA]B.....................................  R -> AB
       2       3  [BA]B.....................................  B -> E
    ... and 2 steps more. To go on: --from 3
    wrong dish: got E
    """
  with_tool(() => {
    expect run_command("watch parity - --from 1 --lines 2", input: "R -> AB; A -> T; B -> E\n")
      == printed(1, expected)
  })
}
