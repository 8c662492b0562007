// What the tests in commands/ share. They run the real main on a simulated machine.
import server/scenarios { CommandResult }

const collatz: [u8] = embed "../examples/collatz.rules"

// The machine has the Collatz rules, in a file named collatz.
pub fn with_tool(scene: fn()) {
  scenarios.run(main, autostart: false, files: [("collatz", collatz.utf8_lossy())], scene)
}

pub fn with_puzzle(name: Str, text: Str, scene: fn()) {
  with_tool(() => {
    scenarios.write_file(name, text)
    scene()
  })
}

pub fn printed(exit_code: u8, lines: Str) -> CommandResult {
  CommandResult { exit_code, stdout: "{lines}\n" }
}

pub fn refused(message: Str) -> CommandResult {
  CommandResult { exit_code: 2, stderr: "sushi: {message}\n" }
}

// Each command that takes a puzzle, with its operand for the rules.
pub const puzzle_commands: List<(Text, Text)> = [
  ("show", ""),
  ("check", "-"),
  ("watch", "-"),
  ("hint", ""),
  ("solution", ""),
]

pub const halving = """
  task: Halve the rolls.
  take: 2
  belt: 4
  steps: 2
  order: RR => T
  order: RRRR => TT
  hint: One rule will do.
  hint: It's for the roll.
  solution: roll -> tuna  # as promised
  """

pub const tuna_for_rolls = "task: Serve a tuna for each roll.\ntake: 1\nbelt: 10\nsteps: 10\n"
  + "order: RR => TT\nsolution: R -> T\n"

// This rule is never used, but it's too long for patterns. So rules that have it are run on a
// packed belt.
pub const packing_rule = "Z -> Z*300"

// These are for generated rows, of a few rolls, salmon and tuna.
pub type Few = Int where 1 <= it <= 3
pub type Plates = List<Few> where it.size <= 4

pub fn letters(plates: Plates) -> Text { plates.map(dish => ["R", "S", "T"][dish - 1]).join("") }
