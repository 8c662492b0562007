// A puzzle, and the verdict on each of its orders.
import ./belt { Capacity }
import ./chef { Chef, Handful, Rules }
import ./formula { Value }
import ./menu { Dish }
import ./notation { Excerpt, parse_row, parse_rules }
import ./row { Difference, Row, is_first_difference }
import ./shift { Allowance, Ending, Shift }

// A row that's kept as text. The orders of a range share their text, and differ in `n`.
pub data RowText { text: Frozen<Text>, n: Value? }

pub fn RowText.new(text: Str) -> RowText { RowText { text: Frozen.of(text), n: none } }

pub fn RowText.row(self) -> Row {
  parse_row(@text.value, n: @n) catch mistake {
    panic("a puzzle's order is misspelled: {mistake.message()}")
  }
}

// The plates that have to be on the belt at the end: those that are spelled out, or for a `?` those
// that the solution leaves.
pub type Wanted<Plates> = spelled(Plates) | left_by(Answer)

// The plates that the solution left may fill a belt. So this only keeps what it takes to make them
// again, and what's shown of them.
pub data Answer { solution: Frozen<Chef>, steps: Size, excerpt: Excerpt }

// An order's rows are only made while it's open, so that many long orders take no more room than
// one.
pub data Order { plates: RowText, wanted: Wanted<RowText> }

pub fn Order.new(plates: Str, wanted: Str) -> Order {
  Order { plates: RowText(plates), wanted: :spelled(RowText(wanted)) }
}

pub data Puzzle {
  name: Text,
  task: Text,
  hint: Text,
  solution: Text,
  handful: Handful,
  capacity: Capacity,
  allowance: Allowance,
  orders: List<Order>,
}

pub fn Puzzle.shift(self, chef: Chef, plates: Row) -> Shift {
  require plates.size <= @capacity

  Shift { chef, order: plates, capacity: @capacity, allowance: @allowance }
}

// The rules are read from the text, so that what's tried is what `sushi solution` prints.
pub fn Puzzle.solution_rules(self) -> Rules {
  parse_rules(@solution) catch e {
    panic("a puzzle's solution is misspelled: {e.mistake.message()}")
  }
}

// Returns the index of the first order that the chef doesn't serve.
pub fn Puzzle.first_unserved(self, chef: Chef) -> Size? {
  @orders.find_where(order => @open(order).judge(chef).verdict is not :served)
}

// An order that's being played or shown.
pub data OpenOrder { puzzle: read Puzzle, plates: Row, wanted: Wanted<Row> }
  where plates.size <= puzzle.capacity

pub fn Puzzle.open(self, order: Order) -> OpenOrder {
  claim identical(result.puzzle, self) and result.plates.plates() == order.plates.row().plates()
  claim if order.wanted is :spelled(text) { result.wanted_plates() == text.row().plates() }

  plates = order.plates.row()
  wanted: Wanted<Row> = match order.wanted {
    :spelled(text) => :spelled(text.row())
    :left_by(answer) => :left_by(answer)
  }

  OpenOrder { puzzle: self, plates, wanted }
}

pub fn OpenOrder.shift(self, chef: Chef) -> Shift { @puzzle.shift(chef, @plates) }

pub spec fn OpenOrder.wanted_plates(self) -> [Dish] {
  match @wanted {
    :spelled(row) => row.plates()
    :left_by(answer) => @shift(answer.solution.value).plates_after(answer.steps)
  }
}

// Whether the rules, within the puzzle's limits, stop with exactly the wanted plates.
pub spec fn OpenOrder.is_served_by(self, rules: Rules) -> Bool {
  chef = Chef { rules, handful: @puzzle.handful }
  shift = Shift { chef, order: @plates, capacity: @puzzle.capacity, allowance: @puzzle.allowance }
  any steps in 0..=@puzzle.allowance {
    shift.lasts(steps)
      and shift.plates_after(steps) == @wanted_plates()
      and chef.stops_at(@wanted_plates())
  }
}

// Returns none if these are just the plates that are wanted.
pub fn OpenOrder.first_difference(self, got: Row) -> Difference? {
  claim is_first_difference(result, got.plates(), @wanted_plates())

  match @wanted {
    :spelled(row) => got.first_difference(row)
    :left_by(answer) => @shift(answer.solution.value).difference_after(answer.steps, got)
  }
}

pub type Verdict = served | wrong_dish(Difference) | overflowed | looping | out_of_time

pub data Outcome { shift: Shift, ending: Ending, verdict: Verdict }

pub fn OpenOrder.judge(self, chef: Chef) -> Outcome {
  claim identical(result.shift, @shift(chef)) and result.shift.ends_with(result.ending)

  // Only the exact plates will do, and the chef has to have stopped.
  claim match result.verdict {
    :served => result.ending is :stopped(_, plates) and plates.plates() == @wanted_plates()
    :wrong_dish(difference) => result.ending is :stopped(_, plates)
      and plates.plates() != @wanted_plates()
      and is_first_difference(difference, plates.plates(), @wanted_plates())
    :overflowed => result.ending is :overflowed(_)
    :looping => result.ending is :looping(_, _)
    :out_of_time => result.ending is :out_of_time
  }

  shift = @shift(chef)
  ending = shift.run()
  verdict: Verdict = match ending {
    :stopped(_, plates) => match @first_difference(plates) {
      some(difference) => :wrong_dish(difference)
      none => :served
    }
    :overflowed(_) => :overflowed
    :looping(_, _) => :looping
    :out_of_time => :out_of_time
  }

  Outcome { shift, ending, verdict }
}
