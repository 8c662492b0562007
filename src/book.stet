// The puzzles, from the easiest to the hardest.
import ./puzzle { Order, Puzzle }

pub fn puzzles() -> List<Puzzle> {
  [
    tuna(),
    wasabi(),
    soup(),
    eggs(),
    halves(),
    leftovers(),
    squeeze(),
    parity(),
    special(),
    raffle(),
    hailstone(),
    fold(),
    banquet(),
    tally(),
    bill(),
  ]
}

// Finds a puzzle by its name, or by its number in the list.
pub fn find(name: Str) -> Puzzle? {
  for index, puzzle in puzzles() {
    if name == puzzle.name or name == "{index + 1}" { return puzzle }
  }

  none
}

fn order(plates: Str, wanted: Str) -> Order { Order(plates, wanted) }

fn numbers(first: Int, last: Int) -> List<Int> { List.filled_by(last - first + 1, i => first + i) }

// Spells a number in binary, without its leading 1. Counting up from 2 gives every mixed row.
fn mixed_row(number: Int, zero: Str, one: Str) -> Text {
  number.to_radix(2, 0)[1..].replace("0", zero).replace("1", one)
}

fn tuna() -> Puzzle {
  Puzzle {
    name: "tuna",
    task: "Serve a tuna for every roll.",
    hint: "Tuna needs no rule. The chef stops when the first one comes round.",
    solution: "roll -> tuna",
    handful: 1,
    capacity: 24,
    allowance: 1000,
    orders: tuna_orders(),
  }
}

fn tuna_orders() -> List<Order> { numbers(1, 20).map(n => order("R*{n}", "T*{n}")) }

fn wasabi() -> Puzzle {
  Puzzle {
    name: "wasabi",
    task: "Serve two tuna for every roll, and hold the wasabi.",
    hint: "A rule can append several plates, or none at all.",
    solution: "roll -> tuna tuna\nwasabi ->",
    handful: 1,
    capacity: 24,
    allowance: 1000,
    orders: wasabi_orders(),
  }
}

fn wasabi_orders() -> List<Order> {
  (numbers(2, 31) + [1234, 4321]).map(n => {
    row = mixed_row(n, "R", "W")
    order(row, "TT*{row.count("R")}")
  })
}

fn soup() -> Puzzle {
  Puzzle {
    name: "soup",
    task: "The miso came last. Serve it first, with the rolls behind it.",
    hint: "A plate can go round unchanged. Just make sure that something stops the chef.",
    solution: "roll -> roll",
    handful: 1,
    capacity: 24,
    allowance: 1000,
    orders: soup_orders(),
  }
}

fn soup_orders() -> List<Order> { numbers(1, 20).map(n => order("R*{n} M", "M R*{n}")) }

fn eggs() -> Puzzle {
  Puzzle {
    name: "eggs",
    task: "Serve an egg for every salmon, and then a tuna for every roll.",
    hint: "The rolls are ahead. Send them on an extra lap, as some other dish.",
    solution: "roll -> avocado\navocado -> tuna\nsalmon -> egg",
    handful: 1,
    capacity: 24,
    allowance: 1000,
    orders: eggs_orders(),
  }
}

fn eggs_orders() -> List<Order> {
  sizes = [1, 2, 3, 5, 11]
  sizes.flat_map(
    rolls => sizes.map(salmon => order("R*{rolls} S*{salmon}", "E*{salmon} T*{rolls}"))
  )
}

fn halves() -> Puzzle {
  Puzzle {
    name: "halves",
    task: "Serve a tuna for every two rolls, rounding down.",
    hint: "This chef takes two plates at a time, and only looks at the first.",
    solution: "roll -> tuna",
    handful: 2,
    capacity: 32,
    allowance: 1000,
    orders: halves_orders(),
  }
}

fn halves_orders() -> List<Order> { numbers(2, 31).map(n => order("R*{n}", "T*{n / 2}")) }

fn leftovers() -> Puzzle {
  Puzzle {
    name: "leftovers",
    task: "Share the rolls among three guests, and serve what's left over.",
    hint: "The chef also stops when there's less than a handful on the belt.",
    solution: "roll ->",
    handful: 3,
    capacity: 32,
    allowance: 1000,
    orders: leftovers_orders(),
  }
}

fn leftovers_orders() -> List<Order> { numbers(3, 32).map(n => order("R*{n}", "R*{n % 3}")) }

fn squeeze() -> Puzzle {
  Puzzle {
    name: "squeeze",
    task: "Serve three tuna for every four rolls, on a very short belt.",
    hint: "It takes two laps. Shrink the row before you grow it.",
    solution: "roll -> avocado\navocado -> tuna*3",
    handful: 2,
    capacity: 48,
    allowance: 1000,
    orders: squeeze_orders(),
  }
}

fn squeeze_orders() -> List<Order> { numbers(1, 12).map(n => order("RRRR*{n}", "TTT*{n}")) }

fn parity() -> Puzzle {
  Puzzle {
    name: "parity",
    task: """
      Halve an even row of rolls into tuna, and an odd one into salmon.
      Round down.
      """,
    hint: """
      Append two different dishes for each pair of rolls. An odd roll drags one extra
      plate off the belt, so on the next lap the chef sees the second of each pair.
      """,
    solution: """
      roll -> avocado bonito
      avocado -> tuna    # the chef is still in step
      bonito -> salmon   # an odd roll put the chef out of step
      """,
    handful: 2,
    capacity: 40,
    allowance: 1000,
    orders: parity_orders(),
  }
}

fn parity_orders() -> List<Order> {
  numbers(2, 31).map(n => order("R*{n}", "{["T", "S"][n % 2]}*{n / 2}"))
}

fn special() -> Puzzle {
  Puzzle {
    name: "special",
    task: """
      Swap every roll for the dish of the day.
      Count the rolls off in threes. The dish is tuna if none is left over, salmon
      if one is, and egg if two are.
      """,
    hint: "A chef who takes three can be out of step in two different ways.",
    solution: """
      roll -> avocado bonito crab
      avocado -> tuna*3
      bonito -> egg*3    # two rolls over drag one plate with them
      crab -> salmon*3   # one roll over drags two
      """,
    handful: 3,
    capacity: 40,
    allowance: 1000,
    orders: special_orders(),
  }
}

fn special_orders() -> List<Order> {
  numbers(3, 32).map(n => order("R*{n}", "{["T", "S", "E"][n % 3]}*{n}"))
}

fn raffle() -> Puzzle {
  Puzzle {
    name: "raffle",
    task: """
      Say whether the number of salmon pairs is even or odd.
      Serve one tuna if it's even, and one egg if it's odd.
      Rolls and salmon come in pairs, and the order ends with ginger and wasabi.
      """,
    hint: """
      Leave one plate for each pair of salmon, and have the ginger put two more behind
      them. Which of those two does the chef get to see?
      """,
    solution: """
      roll ->
      salmon -> avocado
      ginger -> crab egg
      avocado ->         # an odd one drags the crab off, and leaves the egg
      crab -> tuna
      """,
    handful: 2,
    capacity: 40,
    allowance: 1000,
    orders: raffle_orders(),
  }
}

fn raffle_orders() -> List<Order> {
  (numbers(2, 31) + [1234, 4321, 8191]).map(n => {
    row = mixed_row(n, "RR", "SS")
    order("{row}GW", ["T", "E"][row.count("S") / 2 % 2])
  })
}

fn hailstone() -> Puzzle {
  Puzzle {
    name: "hailstone",
    task: "For n rolls, serve n/2 tuna if n is even, or else (3n + 1)/2.",
    hint: "Start as you did for parity. Then count how often the second dish is seen.",
    solution: """
      roll -> avocado bonito
      avocado -> tuna
      bonito -> tuna*3   # seen (n + 1)/2 times, and the last drags a tuna off
      """,
    handful: 2,
    capacity: 48,
    allowance: 1000,
    orders: hailstone_orders(),
  }
}

fn hailstone_orders() -> List<Order> {
  numbers(2, 31).map(n => order("R*{n}", "T*{if n % 2 == 0 { n / 2 } else { (3 * n + 1) / 2 }}"))
}

// Splits a positive number into how often it can be halved, and the odd number that's left.
fn halvings(number: Int) -> (Int, Int) {
  twos = u64(number).trailing_zeros()
  (twos, number >> twos)
}

fn fold() -> Puzzle {
  Puzzle {
    name: "fold",
    task: """
      Halve the rolls again and again, until there's an odd number.
      Serve that many tuna. It never comes down to a single roll.
      """,
    hint: "If the count was even, make rolls again, and let the chef start over.",
    solution: """
      roll -> avocado bonito
      avocado -> roll       # even: go round again with half
      bonito -> tuna tuna   # odd: serve
      """,
    handful: 2,
    capacity: 1000,
    allowance: 100_000,
    orders: fold_orders(),
  }
}

fn fold_orders() -> List<Order> {
  sizes = (numbers(3, 30) + [40, 96, 360, 768, 896]).filter(n => not n.is_power_of_two())
  sizes.map(n => order("R*{n}", "T*{halvings(n).1}"))
}

fn banquet() -> Puzzle {
  Puzzle {
    name: "banquet",
    task: """
      Keep adding half as many rolls again, until there's an odd number.
      Serve that many tuna. So 4 rolls become 6, and then 9.
      """,
    hint: "It's the fold with one rule changed. Then wait for the last order.",
    solution: """
      roll -> avocado bonito
      avocado -> roll*3     # even: three rolls for every two
      bonito -> tuna tuna   # odd: serve
      """,
    handful: 2,
    capacity: 600_000,
    allowance: 10_000_000,
    orders: banquet_orders(),
  }
}

fn banquet_orders() -> List<Order> {
  (numbers(2, 20) + [48, 64, 1000, 4096]).map(n => {
    (twos, odd) = halvings(n)
    order("R*{n}", "T*{odd * 3.pow(twos)}")
  })
}

fn tally() -> Puzzle {
  Puzzle {
    name: "tally",
    task: """
      Serve an egg for each time that the rolls can be halved.
      They're always a power of two, and are followed by ginger and wasabi.
      """,
    hint: """
      The ginger comes round once a lap, and can add a pair of plates to a tally each
      time. When just one roll is left, the chef slips out of step.
      """,
    solution: """
      roll -> roll
      ginger -> ginger wasabi crab dumpling   # each halving adds a pair to the tally
      crab -> crab dumpling                   # which goes round unchanged
      wasabi ->                               # until the last roll drags the ginger off
      dumpling -> egg
      """,
    handful: 2,
    capacity: 5000,
    allowance: 100_000,
    orders: tally_orders(),
  }
}

fn tally_orders() -> List<Order> { numbers(1, 12).map(n => order("R*{1 << n} GW", "E*{n}")) }

fn bill() -> Puzzle {
  Puzzle {
    name: "bill",
    task: """
      Fold the rolls, and keep a tally as you go.
      Halve them until there's an odd number. Serve that many tuna, and then an egg
      for each halving.
      Any number of rolls may come, followed by ginger and wasabi.
      """,
    hint: """
      The fold takes two laps for each halving, so the tally has to mark time for a lap.
      So do the eggs, or they'll be served ahead of the tuna.
      """,
    solution: """
      # The first lap pairs the rolls up, while the ginger and the tally mark time.
      R -> AB; G -> HH; C -> KK
      # If they were even, the second lap halves them and adds a pair to the tally.
      A -> R; H -> GW CD; K -> CD
      # If they were odd, the chef is out of step for the rest of the first lap,
      W -> XX; D -> YY
      # and the second serves.
      B -> TT; X -> ; Y -> E
      """,
    handful: 2,
    capacity: 1100,
    allowance: 100_000,
    orders: bill_orders(),
  }
}

fn bill_orders() -> List<Order> {
  (numbers(1, 24) + [40, 96, 360, 768, 999, 1024]).map(n => {
    (twos, odd) = halvings(n)
    order("R*{n} GW", "T*{odd} E*{twos}")
  })
}
