// A puzzle, and the verdict on each of its orders.
import ./belt { Capacity }
import ./chef { Chef, Handful, Rules }
import ./formula { Value }
import ./menu { Dish }
import ./notation { Excerpt, parse_row, parse_rules }
import ./row { Difference, Row, is_first_difference }
import ./shift { Allowance, Ending, Shift }

// The plates that are on the belt at the start, and those that have to be there at the end.
// They're kept as text, and only made into rows while the order is played or shown, so that many
// long orders take no more room than one. The orders of a range share their text, and differ in
// `n`. An order that wants `?` is given its `answer` when the puzzle's solution is tried.
pub data Order {
  plates_text: Frozen<Text>,
  wanted_text: Frozen<Text>,
  n: Value?,
  answer: Answer? = none,
}

// The plates that the solution left may fill a belt. So this only keeps what it takes to make them
// again, and what's shown of them.
pub data Answer { solution: Frozen<Chef>, steps: Size, excerpt: Excerpt }

// The plates that an order wants: a row, or those that a run has after some steps.
pub type Wanted = spelled(Row) | left_by(shift: Shift, steps: Size, excerpt: Excerpt)

pub spec fn Wanted.plates(self) -> [Dish] {
  match self {
    :spelled(row) => row.plates()
    :left_by(shift, steps, _) => shift.plates_after(steps)
  }
}

// Returns none if these are just the plates that are wanted.
pub fn Wanted.first_difference(self, got: Row) -> Difference? {
  claim is_first_difference(result, got.plates(), @plates())

  match self {
    :spelled(row) => got.first_difference(row)
    :left_by(shift, steps, _) => shift.difference_after(steps, got)
  }
}

pub fn Order.new(plates: Str, wanted: Str) -> Order {
  Order { plates_text: Frozen.of(plates), wanted_text: Frozen.of(wanted), n: none }
}

pub fn Order.plates(self) -> Row { sound_row(@plates_text.value, @n) }

// The wanted plates of an order that spells them out.
pub fn Order.spelled(self) -> Row { sound_row(@wanted_text.value, @n) }

fn sound_row(text: Str, n: Value?) -> Row {
  parse_row(text, n: n) catch mistake {
    panic("a puzzle's order is misspelled: {mistake.message()}")
  }
}

pub data Puzzle {
  name: Text,
  task: Text,
  hint: Text,
  solution: Text,
  handful: Handful,
  capacity: Capacity,
  allowance: Allowance,
  orders: List<Order>,
}

pub type Verdict = served | wrong_dish(Difference) | overflowed | looping | out_of_time

pub data Outcome { verdict: Verdict, ending: Ending }

pub fn Puzzle.shift(self, chef: Chef, plates: Row) -> Shift {
  require plates.size <= @capacity

  Shift { chef, order: plates, capacity: @capacity, allowance: @allowance }
}

// `plates` are the order's starting plates. They're borrowed, so that they're only held once.
pub fn Puzzle.wanted(self, order: Order, plates: Row) -> Wanted {
  claim if order.answer is none { result.plates() == order.spelled().plates() }

  answer = order.answer else return :spelled(order.spelled())
  :left_by(@shift(answer.solution.value, plates), answer.steps, answer.excerpt)
}

// The rules are read from the text, so that what's tried is what `sushi solution` prints.
pub fn Puzzle.solution_rules(self) -> Rules {
  parse_rules(@solution) catch e {
    panic("a puzzle's solution is misspelled: {e.mistake.message()}")
  }
}

// Whether the rules, within the puzzle's limits, stop with exactly the wanted plates.
pub spec fn Puzzle.serves(self, rules: Rules, plates: Row, wanted: Wanted) -> Bool {
  if plates.size > @capacity { return false }
  chef = Chef { rules, handful: @handful }
  shift = Shift { chef, order: plates, capacity: @capacity, allowance: @allowance }
  any steps in 0..=@allowance {
    shift.lasts(steps)
      and shift.plates_after(steps) == wanted.plates()
      and chef.stops_at(wanted.plates())
  }
}

// Returns the index of the first order that the chef doesn't serve.
pub fn Puzzle.first_unserved(self, chef: Chef) -> Size? {
  @orders.find_where(order => {
    plates = order.plates()
    judge(@shift(chef, plates), @wanted(order, plates)).verdict is not :served
  })
}

pub fn judge(shift: Shift, wanted: Wanted) -> Outcome {
  claim shift.ends_with(result.ending)

  // Only the exact plates will do, and the chef has to have stopped.
  claim match result.verdict {
    :served => result.ending is :stopped(_, plates) and plates.plates() == wanted.plates()
    :wrong_dish(difference) => result.ending is :stopped(_, plates)
      and plates.plates() != wanted.plates()
      and is_first_difference(difference, plates.plates(), wanted.plates())
    :overflowed => result.ending is :overflowed(_)
    :looping => result.ending is :looping(_, _)
    :out_of_time => result.ending is :out_of_time
  }

  ending = shift.run()
  verdict: Verdict = match ending {
    :stopped(_, plates) => match wanted.first_difference(plates) {
      some(difference) => :wrong_dish(difference)
      none => :served
    }
    :overflowed(_) => :overflowed
    :looping(_, _) => :looping
    :out_of_time => :out_of_time
  }

  Outcome { verdict, ending }
}
