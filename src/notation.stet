// Reads and writes rules and rows of plates.
//
//   # A comment runs to the end of its line.
//   roll -> tuna tuna egg     dishes by name
//   S -> TTE; W ->            or by their capitals, and a rule may append nothing
//   G -> RT*3                 a word with a count is repeated: RTRTRT
import ./belt { max_capacity }
import ./chef { Rules, max_rule_size }
import ./formula { BadValue, Value }
import ./menu { Dish }
import ./row { Piece, Row }

pub type Mistake =
  | unknown_dish(Text)
  | bad_count(Text)
  | bad_formula(Text)
  | bad_value(Text, BadValue)
  | too_long
  | rule_too_long
  | no_arrow
  | not_one_dish
  | second_rule(Dish)

pub fn Mistake.message(self) -> Text {
  match self {
    :unknown_dish(word) =>
      "\"{word}\" isn't on the menu. Write a name such as tuna, or capitals such as TTE"
    :bad_count(word) => "\"{word}\" needs a whole number after its *"
    :bad_formula(word) =>
      "\"{word}\" needs a whole number, n or a formula after its *, such as (2*n+1), with no spaces"
    :bad_value(word, problem) => "the count in \"{word}\" {problem.message}"
    :too_long => "no belt holds more than {max_capacity.with_commas()} plates"
    :rule_too_long => "a rule may append at most {max_rule_size.with_commas()} plates"
    :no_arrow => "a rule needs an arrow, as in: roll -> tuna tuna"
    :not_one_dish => "a rule has exactly one dish before its arrow"
    :second_rule(dish) => "{dish.name} already has a rule"
  }
}

pub data BadRule { line_number: Int, mistake: Mistake }

// Some editors start a file with this.
const byte_order_mark = "\u{feff}"

pub fn parse_rules(text: Str) -> Rules {
  var rules = Rules.new()
  each_line(text, (line_number, line) => {
    add_rules(edit rules, line) catch mistake { fail BadRule { line_number, mistake } }
  })

  rules
}

// Passes each line of a file to `visit`, with its number, and without its comment. A line ends at
// LF, at CR LF or at a lone CR. Blank ones are skipped.
pub fn each_line<E>(text: Str, visit: fn(Size, Str) fails E) {
  var line_number: Size = 0
  for up_to_lf in text.trim_prefix(byte_order_mark).split('\n') {
    for line in up_to_lf.trim_suffix("\r").split('\r') {
      line_number += 1
      content = line.cut('#').0
      if not content.is_blank() { visit(line_number, content) }
    }
  }
}

pub fn add_rules(edit rules: Rules, line: Str) {
  for rule in line.split(';') {
    if not rule.is_blank() { add_rule(edit rules, rule) }
  }
}

// No row is built here, since it would take 56 bytes for each of the rule's words.
fn add_rule(edit rules: Rules, rule: Str) {
  (front, some(appended)) = rule.cut_text("->") else fail Mistake.no_arrow
  dish = parse_front(front)
  if rules.get(dish) is not none { fail Mistake.second_rule(dish) }
  var plates = List<Dish>()
  for word in appended.words() {
    piece = parse_word(word, max_rule_size - plates.size) catch :too_long {
      fail Mistake.rule_too_long
    }

    if piece is some(found) {
      plates.extend(found.word.repeat(found.size / found.word.size))
    }
  }

  rules.set(dish, plates)
}

fn parse_front(text: Str) -> Dish {
  var dish: Dish? = none, size: Size = 0
  for word in text.words() {
    piece = parse_word(word, max_capacity - size) else continue
    (dish, size) = (piece.at(0), size + piece.size)
  }

  if size == 1 and dish is some(only) { only } else { fail Mistake.not_one_dish }
}

// If there's an `n`, a count may also be n or a formula.
pub fn parse_row(text: Str, max_size: Size = max_capacity, n: Value? = none) -> Row {
  claim if succeeds { result.size <= max_size }

  var plates = Row.with_room(text.words().count())
  for word in text.words() {
    piece = parse_word(word, max_size - plates.size, n) else continue
    plates.append(piece.word, piece.size)
  }

  plates
}

// Returns none for a word of no plates.
fn parse_word(word: Str, room: Size, n: Value? = none) -> Piece? {
  claim if succeeds and result is some(piece) { piece.size <= room }

  (spelling, count_text) = word.cut('*')
  dishes = parse_dishes(spelling) else fail Mistake.unknown_dish(word)
  count = parse_count(count_text else "1", word, n)
  if count > room / dishes.size { fail Mistake.too_long }
  if count == 0 { return none }
  Piece { size: count * dishes.size, word: dishes }
}

// Names are in lower case, so that a misspelled one is never read as a row of capitals.
fn parse_dishes(spelling: Str) -> List<Dish>? {
  claim if result is some(dishes) { not dishes.is_empty() }

  if spelling.is_empty() { return none }
  if Dish.from_name(spelling) is some(dish) { return [dish] }
  var dishes = List<Dish>()
  for letter in spelling.bytes { dishes.push(try Dish.from_letter(letter)) }
  dishes
}

fn parse_count(text: Str, word: Str, n: Value?) -> Int {
  if not text.is_empty() and text.bytes.all(byte => byte.is_digit()) {
    return text.to_int() else fail Mistake.too_long
  }

  formula.evaluate(text, n else fail Mistake.bad_count(word)) catch e {
    fail match e {
      formula.Malformed(_) => Mistake.bad_formula(word)
      BadValue(problem) => Mistake.bad_value(word, problem)
    }
  }
}

// Shorter runs of one dish are easier to read written out.
const shortest_counted_run = 7

// A row that's being written out. `last_run` is the length of its latest run, or 0 at its start.
type Spelling { text: Text = "", last_run: Size = 0 }

fn Spelling.add(edit self, dish: Dish, run: Size) {
  if @last_run > 0 and max(@last_run, run) >= shortest_counted_run { @text.add(" ") }
  if run >= shortest_counted_run {
    @text.add("{Char(dish.letter())}*{run}")
  } else {
    for _ in 0..run { @text.push(dish.letter()) }
  }

  @last_run = run
}

// A row as it's shown. If it's cut short, its text ends in "...".
pub data Excerpt { text: Text, is_cut: Bool }

// Writes plates as `parse_row` reads them, such as "R*12 GW". It's cut short if it has run past
// `width` characters.
pub fn excerpt(plates: Row, width: Size) -> Excerpt {
  var spelling = Spelling {}, is_cut = false
  plates.each_run((dish, run) => {
    is_cut = spelling.text.size >= width
    if is_cut { spelling.text.add(" ...") } else { spelling.add(dish, run) }
    not is_cut
  })

  Excerpt { text: spelling.text, is_cut }
}

// This is `excerpt` with no limit. The text may be as large as the belt, so it's passed to `write`
// in parts of about `part_size` characters.
pub fn write_row(plates: Row, write: fn(Str), part_size: Size = 65_536) {
  var spelling = Spelling {}
  plates.each_run((dish, run) => {
    if spelling.text.size >= part_size {
      write(spelling.text)
      spelling.text.clear()
    }

    spelling.add(dish, run)
    true
  })

  write(spelling.text)
}
