// How a puzzle's name is spelled in the commands that are suggested.
import shlex
import server/scenarios { CommandResult, run_command }
import ../main { printed, tuna_for_rolls, with_puzzle }

test "check's advice quotes a name that has a space" with scenarios {
  expected = """
     #  order  wanted  verdict
     1  RR     TT      wrong dish: got EE

    Served 0 of 1 order. Not solved yet.
    To see the first that went wrong: sushi watch 'my first.puzzle' FILE
    For a nudge: sushi hint 'my first.puzzle'
    """
  with_puzzle("my first.puzzle", tuna_for_rolls, () => {
    expect run_command("check 'my first.puzzle' -", input: "R -> E\n") == printed(1, expected)
  })
}

test "show's advice spells a single quote for the shell" with scenarios {
  expected = """
    Serve a tuna for each roll.

    The chef takes 1 plate at a time, and the belt holds 10.
    There is 1 order, with 10 steps allowed for each. Some of them:

     #  order  wanted
     1  RR     TT

    Write your rules in a file, and try them: sushi check 'chef'\\''s.puzzle' FILE
    """
  with_puzzle("chef's.puzzle", tuna_for_rolls, () => {
    expect run_command(`show "chef's.puzzle"`) == printed(0, expected)
  })
}

test "advice gives a name as it was typed" with scenarios {
  expected = """
     #  order  wanted  verdict
     1  RR     TT      wrong dish: got nothing

    Served 0 of 1 order. Not solved yet.
    To see the first that went wrong: sushi watch ./-x.puzzle FILE
    For a nudge: sushi hint ./-x.puzzle
    """
  text = tuna_for_rolls.replace("=> TT", "=> ?")
  with_puzzle("-x.puzzle", text, () => {
    expect run_command("check ./-x.puzzle -", input: "R ->\n") == printed(1, expected)
  })
}

// Each ASCII character that a name can have, and some others.
pub const name_chars: List<Char> = List
    .filled_by(127, index => Char(u8(index + 1)))
    .filter(char => char != '/')
  + "é寿\u{9b}\u{202e}".char_list()

// Returns a mix of the characters that a shell or a terminal is likeliest to misread.
pub fn awkward_name(picks: [u8]) -> Text {
  awkward = "'' \\\"$\n\u{1b}-a".char_list()
  "{picks.first_items(8).map(pick => "{awkward[pick % 10]}").join("")}.puzzle"
}

// Runs a command on a puzzle of any name, which may begin with a dash.
pub fn run_on(name: Str, command: Str, rest: Str, has_terminal: Bool) -> CommandResult {
  run_command("{command} {shlex.quote("./{name}")} {rest}", has_terminal: has_terminal)
}

// Advice has to read back in a shell, and has quotes just if the name needs them.
fn expect_sound_advice(name: Str) {
  path = "./{name}"
  is_plain = path.bytes.all(byte => byte.is_letter() or byte.is_digit() or "._-/".has(byte))
  shown = run_on(name, "show", "", false).stdout.cut_text("try them: ").1 else ""
  expect shlex.split(shown) == ["sushi", "check", path, "FILE"]
  expect shown.starts_with("sushi check '") == not is_plain
  marks = run_on(name, "check", "-", false).stdout.cut_text("went wrong: ").1 else ""
  (to_watch, to_hint) = marks.cut_text("For a nudge: ")
  expect shlex.split(to_watch) == ["sushi", "watch", path, "FILE"]
  expect shlex.split(to_hint else "") == ["sushi", "hint", path]
  expect marks.count("'") == 2 * shown.count("'")
}

test "any character in a name gives advice that can be run" with scenarios {
  name = "a{name_chars[each(0..name_chars.size)]}b.puzzle"
  with_puzzle(name, tuna_for_rolls, () => expect_sound_advice(name))
}

test "any mix of awkward characters gives advice that can be run" (picks: List<u8>) with scenarios {
  name = awkward_name(picks)
  with_puzzle(name, tuna_for_rolls, () => expect_sound_advice(name))
}
