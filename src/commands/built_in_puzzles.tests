// The guide, and the puzzles that come with the game.
import server/scenarios { run_command }
import ../book
import ../main { printed, refused, with_tool }
import ../menu { Dish }

test "the guide's first moves work" with scenarios {
  with_tool(() => {
    guide = run_command("")
    expect guide.exit_code == 0 and Dish.all.all(dish => guide.stdout.contains(dish.name))
    expect run_command("list").stdout.lines()[0].words().list().join(" ")
      == "1 tuna Serve a tuna for every roll."
    expect run_command("hint tuna") == printed(0, book.puzzles()[0].hint)
    expect run_command("show 0") == refused("there's no puzzle \"0\". Try: sushi list")
  })
}

test "a puzzle shows its limits and some of its orders" with scenarios {
  expected = """
    Serve a tuna for every two rolls, rounding down.

    The chef takes 2 plates at a time, and the belt holds 32.
    There are 30 orders, with 1,000 steps allowed for each. Some of them:

     #  order   wanted
     1  RR      T
     2  RRR     T
     3  RRRR    TT
     4  RRRRR   TT
     5  RRRRRR  TTT
     6  R*7     TTT
    16  R*17    T*8
    30  R*31    T*15

    Write your rules in a file, and try them: sushi check halves FILE
    """
  with_tool(() => { expect run_command("show halves") == printed(0, expected) })
}

test "each printed solution solves its puzzle, and leads to the next" with scenarios {
  puzzles = book.puzzles()
  index = each(0..puzzles.size)
  ending = if puzzles.get(index + 1) is some(next) {
    "sushi show {next.name}"
  } else {
    "Gochisousama!"
  }

  with_tool(() => {
    solution = run_command("solution {puzzles[index].name}").stdout
    result = run_command("check {puzzles[index].name} -", input: solution)
    expect result.exit_code == 0 and result.stdout.ends_with("{ending}\n")
  })
}

test "check gives a verdict on each order, and fails unless all are served" with scenarios {
  with_tool(() => {
    result = run_command("check squeeze -", input: "R -> AAA; A -> T")
    lines = result.stdout.lines()
    expect result.exit_code == 1 and lines.size == 17
    expect lines[8] == " 8  R*32   T*24    served in 40 steps"
    expect lines[9] == " 9  R*36   T*27    overflowed: step 13 needs room for more than 48 plates"
    expect lines[14] == "Served 8 of 12 orders. Not solved yet."
    expect lines[16] == "For a nudge: sushi hint squeeze"
    expect run_command("check squeeze -", input: "R -> T").stdout.lines()[1]
      == " 1  RRRR   TTT     wrong dish: got TT"
    expect run_command("check squeeze -", input: "R -> RR").stdout.lines()[1]
      == " 1  RRRR   TTT     looping: after step 1 the belt is as it was at the start"
  })
}

test "watch shows the first order that isn't served, or the one that's asked for" with scenarios {
  rules = "R -> AAA; A -> T"
  with_tool(() => {
    failed = run_command("watch squeeze -", input: rules)
    expect failed.exit_code == 1 and failed.stdout.starts_with("Order 9 of 12 wants T*27.\n")
    expect failed.stdout.ends_with(
      "(no room!)\noverflowed: step 13 needs room for more than 48 plates\n"
    )
    served = run_command("watch squeeze - --order 2 --from 3 --lines 2", input: rules)
    expect served.exit_code == 0 and served.stdout.ends_with("--from 5\nserved in 10 steps\n")
    expect run_command("watch tuna -", input: "R -> T").stdout.starts_with("Order 1 of 20")
    for number in [0, 13, Int.min_value()] {
      expect run_command("watch squeeze - --order {number}")
        == refused("squeeze has orders 1 to 12")
    }
  })
}
