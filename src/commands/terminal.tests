// Colors and control characters, when the output is a terminal.
import server/scenarios { run_command }
import ../main { halving, puzzle_commands, tuna_for_rolls, with_puzzle, with_tool }
import ./advice { awkward_name, name_chars, run_on }

test "plates have colors on a terminal, unless NO_COLOR is set" with scenarios {
  command = "run collatz AA --watch"
  with_tool(() => {
    expect run_command(command, has_terminal: true).stdout.contains("\u{1b}[38;5;70mA\u{1b}[0m")
    expect not run_command("NO_COLOR=1 {command}", has_terminal: true).stdout.contains("\u{1b}")
  })
}

test "a file's control characters don't reach a terminal" with scenarios {
  line = "寿司\t\u{1b}[2J"
  command = each("show odd.puzzle", "hint odd.puzzle")
  with_puzzle("odd.puzzle", "task: {line}\nhint: {line}\n{halving}", () => {
    piped = run_command(command).stdout
    expect piped.starts_with("{line}\n")
    expect run_command(command, has_terminal: true).stdout == piped.replace("\u{1b}", "\u{fffd}")
  })
}

test "check keeps an escape sequence in a name from a terminal" with scenarios {
  with_puzzle("\u{1b}[2J.puzzle", tuna_for_rolls, () => {
    command = "check '\u{1b}[2J.puzzle' -"
    expect run_command(command, has_terminal: true).stdout.ends_with(" '\u{fffd}[2J.puzzle'\n")
    expect run_command(command).stdout.ends_with(" '\u{1b}[2J.puzzle'\n")
  })
}

// No command may print a control character that it was given, other than a tab or a line break.
fn expect_safe_terminal(name: Str) {
  for (command, rest) in puzzle_commands + [("watch", "- --order 2")] {
    result = run_on(name, "NO_COLOR=1 {command}", rest, true)
    expect "{result.stdout}{result.stderr}".char_list()
      .all(char => char is '\t' | '\n' or not char.is_unsafe_to_print())
  }
}

test "any character in a name is safe on a terminal" with scenarios {
  name = "a{name_chars[each(0..name_chars.size)]}b.puzzle"
  with_puzzle(name, tuna_for_rolls, () => expect_safe_terminal(name))
}

test "any mix of awkward characters is safe on a terminal" (picks: List<u8>) with scenarios {
  name = awkward_name(picks)
  with_puzzle(name, tuna_for_rolls, () => expect_safe_terminal(name))
}
