// A puzzle, and the verdict on each of its orders.
import ./belt { Capacity }
import ./chef { Chef, Handful }
import ./row { Row }
import ./shift { Allowance, Ending, Shift }

// The plates that are on the belt at the start, and those that have to be there at the end.
pub data Order { plates: Row, wanted: Row }

pub data Puzzle {
  name: Text,
  task: Text,
  hint: Text,
  solution: Text,
  handful: Handful,
  capacity: Capacity,
  allowance: Allowance,
  orders: fn() -> List<Order>,
}

pub type Verdict = served | wrong_dish | overflowed | looping | out_of_time

pub data Outcome { verdict: Verdict, ending: Ending }

pub fn Puzzle.shift(self, chef: Chef, order: Order) -> Shift {
  require order.plates.size <= @capacity

  Shift { chef, order: order.plates, capacity: @capacity, allowance: @allowance }
}

// Returns the index of the first order that the chef doesn't serve.
pub fn Puzzle.first_unserved(self, chef: Chef) -> Size? {
  @orders().find_where(order => judge(@shift(chef, order), order.wanted).verdict is not :served)
}

pub fn judge(shift: Shift, wanted: Row) -> Outcome {
  claim shift.ends_with(result.ending)

  // Only the exact plates will do, and the chef has to have stopped.
  claim match result.verdict {
    :served => result.ending is :stopped(_, plates) and plates.plates() == wanted.plates()
    :wrong_dish => result.ending is :stopped(_, plates) and plates.plates() != wanted.plates()
    :overflowed => result.ending is :overflowed(_)
    :looping => result.ending is :looping(_, _)
    :out_of_time => result.ending is :out_of_time
  }

  ending = shift.run()
  verdict: Verdict = match ending {
    :stopped(_, plates) => if plates == wanted { :served } else { :wrong_dish }
    :overflowed(_) => :overflowed
    :looping(_, _) => :looping
    :out_of_time => :out_of_time
  }

  Outcome { verdict, ending }
}
