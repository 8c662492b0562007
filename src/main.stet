// The command. It exits with 0 if all went well, 1 if the rules didn't do their job, and 2 if the
// command line or the rules couldn't be read.
import cli
import io
import system
import ./belt { Batch, Capacity }
import ./chef { Chef, Handful, Rules }
import ./notation
import ./report
import ./shift { Allowance, Shift }

// Sushi Belt Puzzles: write the chef's rules, and fill every order.
type Command =
  | run(rules: cli.FileOrDash, order: Text, FreePlay)  // try any rules on an order of your own

data FreePlay {
  handful: Handful = 2,            // how many plates the chef takes in each step
  belt: Capacity = 1_000_000,      // how many plates the belt holds
  steps: Allowance = 100_000_000,  // how many steps are allowed
}

Command is cli.Cli
FreePlay is cli.Cli { handful as "--take" }

type BadInput { message: Text }

fn read_rules(file: cli.FileOrDash) -> Rules {
  bytes = io.reader_or_stdin(file.path()).read_all() catch e { fail BadInput { message: "{e}" } }
  notation.parse_rules(bytes.utf8_lossy()) catch e {
    fail BadInput { message: "line {e.line_number} of the rules: {e.mistake.message()}" }
  }
}

fn free_play(take rules: Rules, order_text: Str, options: FreePlay) -> u8 {
  plates = notation.parse_row(order_text) catch mistake {
    fail BadInput { message: "the order: {mistake.message()}" }
  }

  if plates.size > options.belt {
    size = report.count_text(plates.size, "plate")
    fail BadInput { message: "the order has {size}, and --belt is {options.belt.with_commas()}" }
  }

  chef = Chef { rules, handful: options.handful }
  order = Batch.new(plates)
  shift = Shift { chef, order, capacity: options.belt, allowance: options.steps }
  ending = shift.run()
  Console.print(report.ending_text(shift, ending))
  if ending is :stopped(_, _) { 0 } else { 1 }
}

fn perform(command: Command) -> u8 {
  match command {
    :run(rules, order, options) => free_play(read_rules(rules), order, options)
  }
}

fn main() -> u8 {
  command = cli.read<Command>("sushi") catch e { return cli.report(e) }
  perform(command) catch e { io.report(2, "sushi: {system.unquoted_line(e.message)}") }
}
