// How the commands read a player's rules.
import server/scenarios { run_command }
import ../main { printed, refused, with_tool }

test "a lone carriage return ends a line of rules" with scenarios {
  with_tool(() => {
    expect run_command("run - RRRR", input: "# halves\rroll -> tuna\r")
      == printed(0, "stopped after 2 steps with TT")
    expect run_command("run - RRSS", input: "R -> T\r\nS -> E # hot\r\rX\n")
      == refused("line 4 of the rules: a rule needs an arrow, as in: roll -> tuna tuna")
  })
}

test "a rule of more than 100,000 plates is refused, even if it would never be used"
    with scenarios {
  command = each("check halves -", "watch halves -", "run - RR --belt 50")
  message = "a rule may append at most 100,000 plates"
  with_tool(() => {
    expect run_command(command, input: "roll -> tuna\nZ -> TE*50000 S\n")
      == refused("line 2 of the rules: {message}")
    expect run_command(command, input: "R -> T*99999999999999999999999\n")
      == refused("line 1 of the rules: {message}")
  })
}

test "a rule of 100,000 plates is played, and overflows if it doesn't fit" with scenarios {
  with_tool(() => {
    expect run_command("run - R --take 1", input: "R -> T*99999 E\n")
      == printed(0, "stopped after 1 step with T*99999 E")
    expect run_command("run - RR --belt 50", input: "R -> T*100000\n")
      == printed(1, "overflowed: step 1 needs room for more than 50 plates")
  })
}
