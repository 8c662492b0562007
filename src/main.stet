// The command. It exits with 0 if all went well, 1 if the rules didn't do their job, and 2 if the
// command line, the puzzle or the rules couldn't be read.
import cli
import io
import printf
import system { Stdout }
import ./belt { Capacity }
import ./book
import ./chef { Chef, Handful, Rules }
import ./film { Lines, Window }
import ./notation
import ./pages
import ./puzzle { Puzzle }
import ./puzzle_file
import ./report
import ./row { Row }
import ./shift { Allowance, Ending, Shift }

// Sushi Belt Puzzles: write the chef's rules, and fill every order. With no command, it explains
// how to play, and how to write a puzzle. PUZZLE is a name or a number from the list, or a file
// whose name ends in .puzzle. RULES is a file, or - for standard input.
data Options { command: Command? }

type Command =
  | list  // list the puzzles
  | show(puzzle: cli.Setting)  // read a puzzle
  | check(puzzle: cli.Setting, rules: cli.FileOrDash)  // try your rules on all of its orders
  | watch(puzzle: cli.Setting, rules: cli.FileOrDash, Watch)  // see one order step by step
  | hint(puzzle: cli.Setting)  // get a nudge
  | solution(puzzle: cli.Setting)  // print rules that solve it
  | run(rules: cli.FileOrDash, order: Text, FreePlay)  // try any rules on an order of your own

const default_lines = 100

data Watch {
  order: Int?,                   // which order, by default the first that isn't served
  from: Size = 0,                // the first step to show
  lines: Lines = default_lines,  // how many steps to show
}

data FreePlay {
  handful: Handful = 2,            // how many plates the chef takes in each step
  belt: Capacity = 1_000_000,      // how many plates the belt holds
  steps: Allowance = 100_000_000,  // how many steps are allowed
  watch: Bool,                     // show the belt step by step
  from: Size = 0,                  // with --watch, the first step to show
  lines: Lines = default_lines,    // with --watch, how many steps to show
  whole: Bool,                     // if the chef stops, print all of the plates
}

Options is cli.Cli { command as "COMMAND" }
Watch is cli.Cli
FreePlay is cli.Cli { handful as "--take" }

type BadInput { message: Text }

// `what` begins the refusal of input that's too large.
fn read_input(file: Path?, max_bytes: Size, what: Str) -> List<u8> {
  io.reader_or_stdin(file).read_all(max_bytes) catch e {
    if e.reason is not :too_large { fail BadInput { message: "{e}" } }
    fail BadInput { message: "{what} over {max_bytes.with_commas()} bytes" }
  }
}

const max_rules_bytes = 32_000_000

fn read_rules(file: cli.FileOrDash) -> Rules {
  bytes = read_input(file.path(), max_rules_bytes, "the rules are")
  notation.parse_rules(bytes.utf8_lossy()) catch e {
    fail BadInput { message: "line {e.line_number} of the rules: {e.mistake.message()}" }
  }
}

fn show_film(shift: Shift, take ending: Ending, from: Size, lines: Lines) {
  has_color = Terminal.is_terminal(:output) and Env.get("NO_COLOR") is none
  film.show(shift, ending, Window { from, lines, has_color }, line => Console.print(line))
}

fn print_whole_stop(steps: Size, plates: Row) {
  report.write_whole_stop(steps, plates, text => Stdout.write(text))
}

fn free_play(take rules: Rules, order_text: Str, options: FreePlay) -> u8 {
  plates = notation.parse_row(order_text) catch mistake {
    fail BadInput { message: "the order: {mistake.message()}" }
  }

  if plates.size > options.belt {
    size = report.count_text(plates.size, "plate")
    fail BadInput { message: "the order has {size}, and --belt is {options.belt.with_commas()}" }
  }

  chef = Chef { rules, handful: options.handful }
  shift = Shift { chef, order: plates, capacity: options.belt, allowance: options.steps }
  ending = shift.run()
  if options.whole and ending is :stopped(steps, served) {
    if options.watch {
      // Keeping the plates through the film would take a third belt, so they're worked out again.
      show_film(shift, ending, options.from, options.lines)
      print_whole_stop(steps, shift.row_after(steps))
    } else {
      print_whole_stop(steps, served)
    }

    return 0
  }

  verdict = report.ending_text(shift, ending)
  has_stopped = ending is :stopped(_, _)

  // This is the ending's last use, so its plates are freed before the film's belt is made.
  if options.watch { show_film(shift, ending, options.from, options.lines) }

  Console.print(verdict)
  if has_stopped { 0 } else { 1 }
}

const max_puzzle_bytes = 1_000_000

fn read_puzzle(file: cli.Setting) -> Puzzle {
  path: Path = "{file.setting()}"
  bytes = read_input(path, max_puzzle_bytes, "the puzzle is")
  puzzle_file.parse(file.text(), bytes.utf8_lossy()) catch refusal {
    fail BadInput { message: refusal.message() }
  }
}

fn find_puzzle(operand: cli.Setting) -> Puzzle {
  name = operand.text()
  if name.ends_with(".puzzle") { return read_puzzle(operand) }
  book.find(name) else fail BadInput { message: "there's no puzzle \"{name}\". Try: sushi list" }
}

fn check(puzzle: Puzzle, take rules: Rules) -> u8 {
  marks = pages.marks(puzzle, Chef { rules, handful: puzzle.handful })
  print_prose(marks.text)
  if marks.is_solved { 0 } else { 1 }
}

fn watch(puzzle: Puzzle, take rules: Rules, options: Watch) -> u8 {
  chef = Chef { rules, handful: puzzle.handful }
  orders = puzzle.orders
  number = options.order else ((puzzle.first_unserved(chef) else 0) + 1)
  if not (1 <= number <= orders.size) {
    fail BadInput { message: "{puzzle.name} has orders 1 to {orders.size}" }
  }

  order = puzzle.open(orders[number - 1])
  outcome = order.judge(chef)
  wanted = report.wanted_excerpt(order.wanted)
  Console.print("Order {number} of {orders.size} wants {wanted.text}.\n")
  verdict = report.outcome_text(order.wanted, outcome)
  is_served = outcome.verdict is :served

  // As in free play, the ending's plates are freed before the film's belt is made.
  show_film(outcome.shift, take outcome.ending, options.from, options.lines)
  Console.print(verdict)
  if is_served { 0 } else { 1 }
}

// A task, a hint or a puzzle's name may come from a stranger, who mustn't be able to drive the
// terminal.
fn print_prose(text: Str) {
  if not Terminal.is_terminal(:output) { return Console.print(text) }
  for line in text.split('\n') {
    Console.print(line.split('\t').map(part => printf.replace_control_chars(part)).join("\t"))
  }
}

fn perform(command: Command?) -> u8 {
  match command {
    none => Console.print(pages.guide())
    :list => Console.print(pages.contents())
    :show(name) => print_prose(pages.statement(find_puzzle(name)))
    :hint(name) => print_prose(find_puzzle(name).hint)
    :solution(name) => Console.print(find_puzzle(name).solution)
    :check(name, rules) => return check(find_puzzle(name), read_rules(rules))
    :watch(name, rules, options) => return watch(find_puzzle(name), read_rules(rules), options)
    :run(rules, order, options) => return free_play(read_rules(rules), order, options)
  }

  0
}

fn main() -> u8 {
  options = cli.read<Options>("sushi") catch e { return cli.report(e) }
  perform(options.command) catch e { io.report(2, "sushi: {system.unquoted_line(e.message)}") }
}
