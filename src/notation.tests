fn rule_for(rules: Rules, dish: Dish) -> List<Dish>? { rules.get(dish)?.plates }

test "names, capitals and counts" {
  expect parse_row("tuna  egg\troll").to_list() == [:tuna, :egg, :roll]
  expect parse_row("TE R").to_list() == [:tuna, :egg, :roll]
  expect parse_row("TE*2 miso*0 roll*1").to_list() == [:tuna, :egg, :tuna, :egg, :roll]
  expect parse_row(" ").to_list().is_empty()
}

test "a word that isn't a dish is refused" {
  word = each("tunna", "Tuna", "t", "T2", "*2", "tuna,", "寿司")
  expect parse_row("R {word}") fails Mistake.unknown_dish(word)
}

test "a count is a whole number" {
  word = each("R*", "R*-1", "R*+1", "R*1.5", "R*2*2", "R*T")
  expect parse_row(word) fails Mistake.bad_count(word)
}

test "a row that no belt could hold is refused before it's built" {
  row = each("R*100000001", "RT*50000001", "T R*100000000", "R*99999999999999999999")
  expect parse_row(row) fails :too_long
}

data Repeat { letters: Int where 1 <= it <= 3, count: Int where 0 <= it <= 40_000 }

// The rule is topped up to within a plate of the limit, unless its words are already past that.
test "a rule is read if all its words come to at most 100,000 plates" (repeats: List<Repeat>) {
  words = repeats.map(repeat => "{"TES"[..repeat.letters]}*{repeat.count}").join(" ")
  size = repeats.sum(repeat => repeat.letters * repeat.count)
  top_up = max(each(99_999, 100_000, 100_001) - size, 0)
  text = "A -> T*100000\nR -> {words} egg*{top_up}"
  if size + top_up <= 100_000 {
    expect rule_for(parse_rules(text), :roll)?.size == size + top_up
  } else {
    expect parse_rules(text) fails BadRule { line_number: 2, mistake: :rule_too_long }
  }
}

test "rules are split at lines and semicolons, and comments are skipped" {
  rules = parse_rules("# Lunch; no -> rule\r\nroll -> tuna egg  # hot\r\n\nS->T*2; W ->;")
  expect rule_for(rules, :roll) == [:tuna, :egg]
  expect rule_for(rules, :salmon) == [:tuna, :tuna]
  expect rule_for(rules, :wasabi) == []
  expect Dish.all.count(dish => rules.get(dish) is not none) == 3
}

table LineEnd | text: Str {
  lf          | "\n"
  cr_lf       | "\r\n"
  cr          | "\r"
}

data Line { has_rule: Bool, has_comment: Bool, end: LineEnd }

// Each line may have a rule for the dish at its own position in the menu.
type Lines = List<Line> where it.size <= 8

fn file_of(lines: Lines) -> Text {
  var text = ""
  for index, line in lines {
    if line.has_rule { text.add("{Dish.all[index].name} -> T*{index}") }
    if line.has_comment { text.add("# no; rule") }

    // An LF straight after a CR would be part of the same ending.
    if text.ends_with("\r") and line.end is :lf { text.add(" ") }
    text.add(line.end.text)
  }

  text
}

test "every line is read and counted, however the lines end" (lines: Lines) {
  rules = parse_rules(file_of(lines))
  for index, dish in Dish.all {
    has_rule = lines.get(index)?.has_rule else false
    expect rule_for(rules, dish) == if has_rule { List.filled(index, Dish.tuna) } else { none }
  }

  expect parse_rules("{file_of(lines)}X") fails BadRule {
    line_number: lines.size + 1,
    mistake: :no_arrow,
  }
}

test "a byte-order mark is skipped" {
  expect rule_for(parse_rules("\u{feff}R -> T"), :roll) == [:tuna]
}

test "a bad rule is reported with its line" {
  expect parse_rules("\nR T") fails BadRule { line_number: 2, mistake: :no_arrow }
  expect parse_rules("RT -> T") fails BadRule { line_number: 1, mistake: :not_one_dish }
  expect parse_rules("-> T") fails BadRule { line_number: 1, mistake: :not_one_dish }
  expect parse_rules("R ->\nroll -> T") fails BadRule {
    line_number: 2,
    mistake: :second_rule(:roll),
  }

  expect parse_rules("R -> T -> S") fails BadRule { line_number: 1, mistake: :unknown_dish("->") }
}

test "long runs are written with a count, and long rows are cut" {
  expect excerpt(parse_row("R*6 G T*7 E*8 W"), 80).text == "RRRRRRG T*7 E*8 W"
  expect excerpt(parse_row("RT*3"), 6) == Excerpt { text: "RTRTRT", is_cut: false }
  expect excerpt(parse_row("RT*4"), 6) == Excerpt { text: "RTRTRT ...", is_cut: true }
}

test "a row reads back as it was written" (runs: List<(Dish, u8)>) {
  plates = runs.flat_map(((dish, count)) => List.filled(count % 12, dish))
  expect parse_row(excerpt(Row.of(plates), 2 * plates.size).text).to_list() == plates
}

// With so few dishes, runs often go on from one word into the next.
data Word { is_roll: List<Bool> where 1 <= it.size <= 3, count: Int where 0 <= it <= 9 }

fn Word.text(self) -> Text {
  "{@is_roll.map(is_roll => if is_roll { "R" } else { "T" }).join("")}*{@count}"
}

// Seven or more of one dish in a row are counted, and stand apart from the rest.
fn spell_plainly(plates: [Dish]) -> Text {
  var text = ""
  for run in plates.chunks_by(dish => dish) {
    letter = run[0].name[..1].upper_ascii()
    text.add(if run.size >= 7 { " {letter}*{run.size} " } else { letter.repeat(run.size) })
  }

  text.words().list().join(" ")
}

test "a whole row is spelled exactly, wherever its parts end" (words: List<Word>) {
  row = parse_row(words.map(word => word.text()).join(" "))
  part_size = each(1, 5, 100)
  var text = ""
  write_row(row, part => {
    expect part.size <= part_size + " T*100000000".size
    text.add(part)
  }, part_size)

  expect text == spell_plainly(row.to_list()) and text == excerpt(row, row.size).text
  expect parse_row(text) == row
}

test "any text is read or refused" (text: Text) {
  _ = parse_rules(text) catch _ { Rules.new() }
}
