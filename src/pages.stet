// The pages that the player reads: the guide, the puzzles and the marks for an attempt.
import unicode
import ./book
import ./chef { Chef }
import ./menu { Dish }
import ./puzzle { OpenOrder, Puzzle }
import ./report { count_text, outcome_text, plates_excerpt, steps_text, wanted_excerpt }

const how_to_play = """
  SUSHI BELT PUZZLES

  An order arrives as a row of plates on the belt. At each step your chef looks at
  the front plate, takes a handful of plates off the front, and appends whatever
  your rule for that dish says. With a handful of 2 and the rule  roll -> tuna egg :

      RRRRRR  >  RRRRTE  >  RRTETE  >  TETETE

  The chef stops when the front dish has no rule, or less than a handful is left.
  What's on the belt then goes to the table, and has to be exactly what was wanted.
  Don't overflow the belt, don't loop, and don't run out of steps.

  Write one rule on each line, or put ; between them. Any dish may be used.

      roll -> tuna tuna egg    # dishes by name
      S -> TTE                 # or by their capitals
      G -> RT*3                # RTRTRT
      wasabi ->                # append nothing
  """

const own_puzzles = """
  To write a puzzle of your own, put it in a file whose name ends in .puzzle, and
  give that name to show, check, watch, hint or solution:

      task: Serve a tuna for every three rolls.
      take: 3                        # the handful
      belt: 40                       # how many plates fit
      steps: 1000                    # allowed for each order
      order: R*39 => T*13            # the starting plates, and the wanted ones
      orders 1..12: R*(3*n) => T*n   # an order for each n
      hint: One rule will do.
      solution: roll -> tuna

  Only the hint is optional. Repeat task, hint or solution to add a line to it.
  There may be up to 1,000 orders, and the solution has to serve them all.
  To want whatever plates the solution stops with, write a lone ? after the =>.
  In orders, a count may be n, or a formula in parentheses with no spaces, made of
  whole numbers, n and ^ * / % + -. The game comes with examples/triples.puzzle.
  """

const first_moves = """
  To begin:

      sushi list
      sushi show tuna
      echo 'roll -> egg' | sushi check tuna -
      echo 'roll -> egg' | sushi watch tuna - --order 4
  """

pub fn guide() -> Text {
  var menu = List<List<Text>>()
  for dishes in Dish.all.chunks(6) {
    menu.push(dishes.map(dish => "{Char(dish.letter())} {dish.name}"))
  }

  "{how_to_play}\n\nThe menu:\n\n{columns(menu, "    ")}\n\n{own_puzzles}\n\n{first_moves}"
}

pub fn contents() -> Text {
  puzzles = book.puzzles()
  var rows = List<List<Text>>()
  for index, puzzle in puzzles {
    rows.push([number_cell("{index + 1}", puzzles.size), puzzle.name, first_line(puzzle.task)])
  }

  columns(rows, "")
}

pub fn statement(puzzle: Puzzle) -> Text {
  orders = puzzle.orders
  var rows: List<List<Text>> = [[number_cell("#", orders.size), "order", "wanted"]]
  for index, order in orders {
    if index < 6 or index == orders.size / 2 or index == orders.size - 1 {
      rows.push(order_cells(index, puzzle.open(order)))
    }
  }

  handful = count_text(puzzle.handful, "plate")
  there_are = "There {if orders.size == 1 { "is" } else { "are" }} {orders_text(orders.size)}"
  """
    {puzzle.task}

    The chef takes {handful} at a time, and the belt holds {puzzle.capacity.with_commas()}.
    {there_are}, with {steps_text(puzzle.allowance)} allowed for each. Some of them:

    {columns(rows, "")}

    Write your rules in a file, and try them: sushi check {shell_word(puzzle.name)} FILE
    """
}

pub data Marks { text: Text, is_solved: Bool }

// Tries the chef on every order of the puzzle.
pub fn marks(puzzle: Puzzle, chef: Chef) -> Marks {
  orders = puzzle.orders
  var rows: List<List<Text>> = [[number_cell("#", orders.size), "order", "wanted", "verdict"]]
  var served = 0
  for index, order in orders {
    open = puzzle.open(order)
    outcome = open.judge(chef)
    if outcome.verdict is :served { served += 1 }
    rows.push(order_cells(index, open) + [outcome_text(open.wanted, outcome)])
  }

  is_solved = served == orders.size
  advice = if is_solved { what_next(puzzle) } else { what_to_try(puzzle) }
  text = "{columns(rows, "")}\n\nServed {served} of {orders_text(orders.size)}. {advice}"
  Marks { text, is_solved }
}

fn what_to_try(unsolved: Puzzle) -> Text {
  """
    Not solved yet.
    To see the first that went wrong: sushi watch {shell_word(unsolved.name)} FILE
    For a nudge: sushi hint {shell_word(unsolved.name)}
    """
}

fn what_next(solved: Puzzle) -> Text {
  puzzles = book.puzzles()
  index = puzzles.find_where(puzzle => puzzle.name == solved.name) else return "Solved!"
  next = puzzles.get(index + 1) else return "Solved! That was the last puzzle. Gochisousama!"
  "Solved! Next: sushi show {shell_word(next.name)}"
}

const unquoted =
  ascii_set_where(c => c is 'a'..='z' | 'A'..='Z' | '0'..='9' | '.' | '_' | '-' | '/')

// Spells a puzzle's name for a command that the player may paste into a shell. `shlex.quote` leaves
// a few more characters bare than README.md allows, such as + and @.
fn shell_word(name: Str) -> Text {
  if name.bytes.all(byte => unquoted.has(byte)) { name } else { "'{name.replace("'", `'\''`)}'" }
}

fn order_cells(index: Size, order: OpenOrder) -> List<Text> {
  number = number_cell("{index + 1}", order.puzzle.orders.size)
  [number, plates_excerpt(order.plates).text, wanted_excerpt(order.wanted).text]
}

// Aligns a cell of the column that numbers `count` rows.
fn number_cell(text: Str, count: Size) -> Text { text.pad_start(max("{count}".size, 2)) }

fn orders_text(count: Size) -> Text {
  if count == 1 { "1 order" } else { "{count} orders" }
}

fn first_line(text: Str) -> Str { text.cut('\n').0 }

fn columns(rows: List<List<Text>>, indent: Str) -> Text {
  unicode.format_table(rows, []).lines().map(line => "{indent}{line}").join("\n")
}
