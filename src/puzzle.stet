// A puzzle, and the verdict on each of its orders.
import ./belt { Capacity }
import ./chef { Chef, Handful, Rules }
import ./formula { Value }
import ./notation { parse_row, parse_rules }
import ./row { Row }
import ./shift { Allowance, Ending, Shift }

// The plates that are on the belt at the start, and those that have to be there at the end.
// They're kept as text, and only made into rows while the order is played or shown, so that many
// long orders take no more room than one. The orders of a range share their text, and differ in
// `n`.
pub data Order { plates_text: Frozen<Text>, wanted_text: Frozen<Text>, n: Value? }

pub fn Order.new(plates: Str, wanted: Str) -> Order {
  Order { plates_text: Frozen.of(plates), wanted_text: Frozen.of(wanted), n: none }
}

pub fn Order.plates(self) -> Row { sound_row(@plates_text.value, @n) }

pub fn Order.wanted(self) -> Row { sound_row(@wanted_text.value, @n) }

fn sound_row(text: Str, n: Value?) -> Row {
  parse_row(text, n: n) catch mistake {
    panic("a puzzle's order is misspelled: {mistake.message()}")
  }
}

pub data Puzzle {
  name: Text,
  task: Text,
  hint: Text,
  solution: Text,
  handful: Handful,
  capacity: Capacity,
  allowance: Allowance,
  orders: List<Order>,
}

pub type Verdict = served | wrong_dish | overflowed | looping | out_of_time

pub data Outcome { verdict: Verdict, ending: Ending }

pub fn Puzzle.shift(self, chef: Chef, plates: Row) -> Shift {
  require plates.size <= @capacity

  Shift { chef, order: plates, capacity: @capacity, allowance: @allowance }
}

// The rules are read from the text, so that what's tried is what `sushi solution` prints.
pub fn Puzzle.solution_rules(self) -> Rules {
  parse_rules(@solution) catch e {
    panic("a puzzle's solution is misspelled: {e.mistake.message()}")
  }
}

// Whether the rules, within the puzzle's limits, stop with exactly the wanted plates.
pub spec fn Puzzle.serves(self, rules: Rules, plates: Row, wanted: Row) -> Bool {
  if plates.size > @capacity { return false }
  chef = Chef { rules, handful: @handful }
  shift = Shift { chef, order: plates, capacity: @capacity, allowance: @allowance }
  any steps in 0..=@allowance {
    shift.lasts(steps)
      and shift.plates_after(steps) == wanted.plates()
      and chef.stops_at(wanted.plates())
  }
}

// Returns the index of the first order that the chef doesn't serve.
pub fn Puzzle.first_unserved(self, chef: Chef) -> Size? {
  @orders.find_where(order => {
    judge(@shift(chef, order.plates()), order.wanted()).verdict is not :served
  })
}

pub fn judge(shift: Shift, wanted: Row) -> Outcome {
  claim shift.ends_with(result.ending)

  // Only the exact plates will do, and the chef has to have stopped.
  claim match result.verdict {
    :served => result.ending is :stopped(_, plates) and plates.plates() == wanted.plates()
    :wrong_dish => result.ending is :stopped(_, plates) and plates.plates() != wanted.plates()
    :overflowed => result.ending is :overflowed(_)
    :looping => result.ending is :looping(_, _)
    :out_of_time => result.ending is :out_of_time
  }

  ending = shift.run()
  verdict: Verdict = match ending {
    :stopped(_, plates) => if plates == wanted { :served } else { :wrong_dish }
    :overflowed(_) => :overflowed
    :looping(_, _) => :looping
    :out_of_time => :out_of_time
  }

  Outcome { verdict, ending }
}
