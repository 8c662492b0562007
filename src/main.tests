// These tests run the real main on a simulated machine.
import server/scenarios { CommandResult, run_command }

const collatz: [u8] = embed "../examples/collatz.rules"

fn with_tool(scene: fn()) {
  scenarios.run(main, autostart: false, files: [("collatz", collatz.utf8_lossy())], scene)
}

fn printed(exit_code: u8, lines: Str) -> CommandResult {
  CommandResult { exit_code, stdout: "{lines}\n" }
}

fn refused(message: Str) -> CommandResult {
  CommandResult { exit_code: 2, stderr: "sushi: {message}\n" }
}

test "free play reports each ending" with scenarios {
  with_tool(() => {
    expect run_command("run collatz AAA") == printed(0, "stopped after 24 steps with A")
    expect run_command("run - RR", input: "R ->") == printed(0, "stopped after 1 step with nothing")
    expect run_command("run collatz AAA --belt 7")
      == printed(1, "overflowed: step 10 needs room for more than 7 plates")
    expect run_command("run collatz AAA --steps 23")
      == printed(1, "out of time: still working after 23 steps")
    expect run_command("run - RT --take 1", input: "R -> R; T -> T")
      == printed(1, "looping: after step 2 the belt is as it was at the start")
    expect run_command("run - RT --take 1", input: "R -> T; T -> T")
      == printed(1, "looping: after step 2 the belt is as it was after step 1")
  })
}

test "input that can't be played is refused" with scenarios {
  with_tool(() => {
    expect run_command("run lost R") == refused("\"lost\": no such file or folder")
    expect run_command("run - R", input: "R -> T\nR -> S")
      == refused("line 2 of the rules: roll already has a rule")
    expect run_command("run collatz A*x")
      == refused("the order: \"A*x\" needs a whole number after its *")
    expect run_command("run collatz AAA --belt 2")
      == refused("the order has 3 plates, and --belt is 2")
    for option in ["--take 0", "--belt 0", "--belt 100000001", "--steps -1"] {
      expect run_command("run collatz A {option}").exit_code == 2
    }
  })
}
