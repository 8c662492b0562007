// Runs the chef on one order, and finds out how that ends. It holds a few belts and no history.
import ./belt { Belt, Capacity }
import ./chef { Chef }
import ./menu { Dish }
import ./packed
import ./patterns
import ./rebuild
import ./row { Difference, Row, is_first_difference }

part proofs/shift, proofs/stretch

// This is over a month's work, and keeps step numbers in range.
pub const max_allowance = 1_000_000_000_000_000

// How many steps a run may take.
pub type Allowance = Int where 0 <= it <= max_allowance

pub data Shift { chef: read Chef, order: read Row, capacity: Capacity, allowance: Allowance }
  where order.size <= capacity

// Each number is a count of steps made. `again` is the first at which the belt repeated itself.
pub type Ending =
  | stopped(steps: Size, plates: Row)
  | overflowed(steps: Size)
  | looping(first: Size, again: Size)
  | out_of_time

// This is `==`, for proofs.
pub spec fn Ending.is_same_as(self, other: Ending) -> Bool {
  match self {
    :stopped(steps, plates) => other is :stopped(other_steps, served)
      and steps == other_steps
      and plates.plates() == served.plates()
    :overflowed(steps) => other is :overflowed(other_steps) and steps == other_steps
    :looping(first, again) =>
      other is :looping(other_first, other_again) and first == other_first and again == other_again
    :out_of_time => other is :out_of_time
  }
}

// The plates after some steps, on a plain list with no limit.
pub spec fn Shift.plates_after(self, steps: Int) -> [Dish] {
  if steps <= 0 { @order.plates() } else { @chef.next(@plates_after(steps - 1)) }
}

// Whether the chef gets through this many steps without stopping or overflowing the belt.
pub spec fn Shift.lasts(self, steps: Int) -> Bool {
  if steps <= 0 { return true }
  @lasts(steps - 1)
    and not @chef.stops_at(@plates_after(steps - 1))
    and @plates_after(steps).size <= @capacity
}

// Whether the belt hasn't repeated itself by this step.
pub spec fn Shift.is_fresh(self, steps: Int) -> Bool {
  every later in 0..=steps {
    every earlier in 0..later { @plates_after(earlier) != @plates_after(later) }
  }
}

// What has to be true of the run for an ending to be reported.
pub spec fn Shift.ends_with(self, ending: Ending) -> Bool {
  match ending {
    :stopped(steps, plates) => steps <= @allowance
      and @lasts(steps)
      and plates.plates() == @plates_after(steps)
      and @chef.stops_at(plates.plates())
    :overflowed(steps) =>
      steps < @allowance and @lasts(steps) and @plates_after(steps + 1).size > @capacity
    :looping(first, again) => first < again <= @allowance
      and @lasts(again)
      and @plates_after(first) == @plates_after(again)
      and @is_fresh(again - 1)
    :out_of_time =>
      @lasts(@allowance) and not @chef.stops_at(@plates_after(@allowance)) and @is_fresh(@allowance)
  }
}

// Nobody gives up on rules that would have worked: a run that's called a loop never ends.
pub proof fn a_loop_never_ends(shift: Shift, first: Size, again: Size, steps: Int) {
  require shift.ends_with(:looping(first, again))
  claim shift.lasts(steps)

  loops_forever(shift, first, again - first, steps)
}

// No run can be given two verdicts, or two different counts of its steps.
pub proof fn there_is_one_ending(shift: Shift, a: Ending, b: Ending) {
  require shift.ends_with(a) and shift.ends_with(b)
  claim a.is_same_as(b)

  ends_no_sooner(shift, a, b)
  ends_no_sooner(shift, b, a)
}

// Works on repeating patterns if the belt is regular, or else starts over on a packed belt.
pub fn Shift.run(self) -> Ending {
  claim @ends_with(result)
  claim terminates

  patterns.run(self) catch patterns.TooIrregular {} { packed.run(self) }
}

// Returns the plates after some of the run's steps, which are made as quickly as `run` makes them.
// It panics if the chef stops or overflows the belt before then.
pub fn Shift.row_after(self, steps: Size) -> Row {
  claim result.plates() == @plates_after(steps)

  patterns.row_after(self, steps) catch patterns.TooIrregular {} { rebuild.row_after(self, steps) }
}

// This is `row.first_difference(@row_after(steps))`, for when there's no room for a second row.
pub fn Shift.difference_after(self, steps: Size, row: Row) -> Difference? {
  claim is_first_difference(result, row.plates(), @plates_after(steps))

  theirs = patterns.row_after(self, steps) catch patterns.TooIrregular {} {
    return rebuild.difference_after(self, steps, row)
  }

  row.first_difference(theirs)
}

// This is `row_after`, on a ring.
pub fn Shift.belt_after(self, steps: Size) -> Belt {
  claim result.capacity == @capacity and result.plates() == @plates_after(steps)

  var belt = Belt.new(@capacity)
  belt.load(@list_after(steps))
  belt
}

// The row is freed when this returns, so it never takes room alongside the loaded belt.
fn Shift.list_after(self, steps: Size) -> List<Dish> {
  claim result == @plates_after(steps)

  @row_after(steps).to_list()
}

// The panic for a step that can't be made again.
pub const went_differently = "a replay went differently from its run"

// Makes a step that an earlier pass over the same order has already made.
pub inline fn Shift.replay_step(self, edit belt: Belt) {
  if @chef.step(edit belt) is not :worked { panic(went_differently) }
}
