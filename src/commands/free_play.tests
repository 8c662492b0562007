// `sushi run`, and its options.
import server/scenarios { CommandResult, run_command }
import ../main { printed, refused, with_tool }

test "free play reports each ending" with scenarios {
  with_tool(() => {
    expect run_command("run collatz AAA") == printed(0, "stopped after 24 steps with A")
    expect run_command("run - RR", input: "R ->") == printed(0, "stopped after 1 step with nothing")
    expect run_command("run collatz AAA --belt 7")
      == printed(1, "overflowed: step 10 needs room for more than 7 plates")
    expect run_command("run collatz AAA --steps 23")
      == printed(1, "out of time: still working after 23 steps")
    expect run_command("run - RT --take 1", input: "R -> R; T -> T")
      == printed(1, "looping: after step 2 the belt is as it was at the start")
    expect run_command("run - RT --take 1", input: "R -> T; T -> T")
      == printed(1, "looping: after step 2 the belt is as it was after step 1")
  })
}

test "input that can't be played is refused" with scenarios {
  with_tool(() => {
    expect run_command("run lost R") == refused("\"lost\": no such file or folder")
    expect run_command("run - R", input: "R -> T\nR -> S")
      == refused("line 2 of the rules: roll already has a rule")
    expect run_command("run collatz A*x")
      == refused("the order: \"A*x\" needs a whole number after its *")
    expect run_command("run collatz A*100000001")
      == refused("the order: no belt holds more than 100,000,000 plates")
    expect run_command("run collatz AAA --belt 2")
      == refused("the order has 3 plates, and --belt is 2")
    for option in ["--take 0", "--belt 0", "--belt 100000001", "--steps -1"] {
      expect run_command("run collatz A {option}").exit_code == 2
    }
  })
}

test "free play can be watched" with scenarios {
  expected = """
    step  plates  belt    chef
       0       2  [AA]..  A -> BC
       1       2  [BC]..  B -> A
       2       1   A...   stops: less than a handful
    stopped after 2 steps with A
    """
  with_tool(() => {
    expect run_command("run collatz AA --belt 4 --watch") == printed(0, expected)
  })
}

test "a loop is watched up to its first repeat" with scenarios {
  expected = """
    step  plates  belt    chef
       0       2  [R]E..  R -> T
       1       2  [E]T..  E -> E  (the loop starts here)
       2       2  [T]E..  T -> T
       3       2  [E]T..  E -> E  (same as step 1)
    looping: after step 3 the belt is as it was after step 1
    """
  with_tool(() => {
    expect run_command("run - RE --take 1 --belt 4 --watch", input: "R -> T; E -> E; T -> T\n")
      == printed(1, expected)
  })
}

test "--whole prints every plate that the chef stopped with" with scenarios {
  with_tool(() => {
    expect run_command("run - R*30 --take 1", input: "R -> TE")
      == printed(0, "stopped after 30 steps with {"TE".repeat(15)} ...")
    expect run_command("run - R*30 --take 1 --whole", input: "R -> TE")
      == printed(0, "stopped after 30 steps with {"TE".repeat(30)}")
    expect run_command("run - RRRR --take 1 --whole", input: "R -> T*7 E*6 S\n")
      == printed(0, "stopped after 4 steps with{" T*7 EEEEEES".repeat(4)}")
    expect run_command("run - RR --whole", input: "R ->")
      == printed(0, "stopped after 1 step with nothing")
    expect run_command("run - RR --belt 50 --whole", input: "R -> T*100000\n")
      == printed(1, "overflowed: step 1 needs room for more than 50 plates")
  })
}

test "--whole prints its plates after the belts that are watched" with scenarios {
  expected = """
    step   plates  belt                                            chef
      30       60   TETETETETETETETETETETETETET ~ TETETETETETETE   stops: no rule for tuna
    stopped after 30 steps with TETETETETETETETETETETETETETETETETETETETETETETETETETETETETETE
    """
  with_tool(() => {
    expect run_command("run - R*30 --take 1 --watch --from 30 --whole", input: "R -> TE\n")
      == printed(0, expected)
  })
}

// The longer rule is too long for patterns, so its run is made on a packed belt.
test "--whole changes nothing but a row that was cut short" with scenarios {
  copies = each(5, 200)
  (rules, limit) = each(
    ("R -> TE*{copies}", ""),
    ("R -> TE*{copies}", "--steps 3"),
    ("R -> TE*{copies}", "--belt 20"),
    ("R -> RR; T -> TE*{copies}", ""),
  )
  command = "run - R*10 {limit} {each("", "--watch", "--watch --lines 2")}"
  with_tool(() => {
    usual = run_command(command, input: rules)
    stdout = usual.stdout.replace("{"TE".repeat(15)} ...", "TE".repeat(5 * copies))
    expect run_command("{command} --whole", input: rules) == CommandResult { ..usual, stdout }
  })
}
