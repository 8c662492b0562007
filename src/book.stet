// The puzzles, from the easiest to the hardest.
import ./belt { Batch }
import ./notation { parse_row }
import ./puzzle { Order, Puzzle }

pub fn puzzles() -> List<Puzzle> {
  [tuna(), wasabi(), soup(), eggs(), halves(), leftovers(), squeeze()]
}

// Finds a puzzle by its name, or by its number in the list.
pub fn find(name: Str) -> Puzzle? {
  for index, puzzle in puzzles() {
    if name == puzzle.name or name == "{index + 1}" { return puzzle }
  }

  none
}

fn order(plates: Str, wanted: Str) -> Order {
  Order { plates: Batch.new(parse_row(plates)), wanted: parse_row(wanted) } catch mistake {
    panic("a puzzle's order is misspelled: {mistake.message()}")
  }
}

fn numbers(first: Int, last: Int) -> List<Int> { List.filled_by(last - first + 1, i => first + i) }

// Spells a number in binary, without its leading 1. Counting up from 2 gives every mixed row.
fn mixed_row(number: Int, zero: Str, one: Str) -> Text {
  number.to_radix(2, 0)[1..].replace("0", zero).replace("1", one)
}

fn tuna() -> Puzzle {
  Puzzle {
    name: "tuna",
    task: "Serve a tuna for every roll.",
    hint: "Tuna needs no rule. The chef stops when the first one comes round.",
    solution: "roll -> tuna",
    handful: 1,
    capacity: 24,
    allowance: 1000,
    orders: tuna_orders,
  }
}

fn tuna_orders() -> List<Order> { numbers(1, 20).map(n => order("R*{n}", "T*{n}")) }

fn wasabi() -> Puzzle {
  Puzzle {
    name: "wasabi",
    task: "Serve two tuna for every roll, and hold the wasabi.",
    hint: "A rule can append several plates, or none at all.",
    solution: "roll -> tuna tuna\nwasabi ->",
    handful: 1,
    capacity: 24,
    allowance: 1000,
    orders: wasabi_orders,
  }
}

fn wasabi_orders() -> List<Order> {
  (numbers(2, 31) + [1234, 4321]).map(n => {
    row = mixed_row(n, "R", "W")
    order(row, "TT*{row.count("R")}")
  })
}

fn soup() -> Puzzle {
  Puzzle {
    name: "soup",
    task: "The miso came last. Serve it first, with the rolls behind it.",
    hint: "A plate can go round unchanged. Just make sure that something stops the chef.",
    solution: "roll -> roll",
    handful: 1,
    capacity: 24,
    allowance: 1000,
    orders: soup_orders,
  }
}

fn soup_orders() -> List<Order> { numbers(1, 20).map(n => order("R*{n} M", "M R*{n}")) }

fn eggs() -> Puzzle {
  Puzzle {
    name: "eggs",
    task: "Serve an egg for every salmon, and then a tuna for every roll.",
    hint: "The rolls are ahead. Send them on an extra lap, as some other dish.",
    solution: "roll -> avocado\navocado -> tuna\nsalmon -> egg",
    handful: 1,
    capacity: 24,
    allowance: 1000,
    orders: eggs_orders,
  }
}

fn eggs_orders() -> List<Order> {
  sizes = [1, 2, 3, 5, 11]
  sizes.flat_map(
    rolls => sizes.map(salmon => order("R*{rolls} S*{salmon}", "E*{salmon} T*{rolls}"))
  )
}

fn halves() -> Puzzle {
  Puzzle {
    name: "halves",
    task: "Serve a tuna for every two rolls, rounding down.",
    hint: "This chef takes two plates at a time, and only looks at the first.",
    solution: "roll -> tuna",
    handful: 2,
    capacity: 32,
    allowance: 1000,
    orders: halves_orders,
  }
}

fn halves_orders() -> List<Order> { numbers(2, 31).map(n => order("R*{n}", "T*{n / 2}")) }

fn leftovers() -> Puzzle {
  Puzzle {
    name: "leftovers",
    task: "Three guests share the rolls equally. Serve only those that are left over.",
    hint: "The chef also stops when there's less than a handful on the belt.",
    solution: "roll ->",
    handful: 3,
    capacity: 32,
    allowance: 1000,
    orders: leftovers_orders,
  }
}

fn leftovers_orders() -> List<Order> { numbers(3, 32).map(n => order("R*{n}", "R*{n % 3}")) }

fn squeeze() -> Puzzle {
  Puzzle {
    name: "squeeze",
    task: "Serve three tuna for every four rolls. The largest order fills the belt.",
    hint: "It takes two laps. Shrink the row before you grow it.",
    solution: "roll -> avocado\navocado -> tuna*3",
    handful: 2,
    capacity: 48,
    allowance: 1000,
    orders: squeeze_orders,
  }
}

fn squeeze_orders() -> List<Order> { numbers(1, 12).map(n => order("RRRR*{n}", "TTT*{n}")) }
