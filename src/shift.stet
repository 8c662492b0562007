// Runs the chef on one order, and finds out how that ends. It holds a few belts and no history.
import ./belt { Batch, Belt, Capacity }
import ./chef { Chef }
import ./menu { Dish }
import ./packed
import ./patterns
import ./rebuild
import ./row { Difference, Row, is_first_difference }

part proofs/shift, proofs/stretch

// This is over a month's work, and keeps step numbers in range.
pub const max_allowance = 1_000_000_000_000_000

// How many steps a run may take.
pub type Allowance = Int where 0 <= it <= max_allowance

pub data Shift { chef: read Chef, order: read Row, capacity: Capacity, allowance: Allowance }
  where order.size <= capacity

// Each number is a count of steps made. `again` is the first at which the belt repeated itself.
pub type Ending =
  | stopped(steps: Size, plates: Row)
  | overflowed(steps: Size)
  | looping(first: Size, again: Size)
  | out_of_time

// This is `==`, for proofs.
pub spec fn Ending.is_same_as(self, other: Ending) -> Bool {
  match self {
    :stopped(steps, plates) => other is :stopped(other_steps, served)
      and steps == other_steps
      and plates.plates() == served.plates()
    :overflowed(steps) => other is :overflowed(other_steps) and steps == other_steps
    :looping(first, again) =>
      other is :looping(other_first, other_again) and first == other_first and again == other_again
    :out_of_time => other is :out_of_time
  }
}

// The plates after some steps, on a plain list with no limit.
pub spec fn Shift.plates_after(self, steps: Int) -> [Dish] {
  if steps <= 0 { @order.plates() } else { @chef.next(@plates_after(steps - 1)) }
}

// Whether the chef gets through this many steps without stopping or overflowing the belt.
pub spec fn Shift.lasts(self, steps: Int) -> Bool {
  if steps <= 0 { return true }
  @lasts(steps - 1)
    and not @chef.stops_at(@plates_after(steps - 1))
    and @plates_after(steps).size <= @capacity
}

// Whether the belt hasn't repeated itself by this step.
pub spec fn Shift.is_fresh(self, steps: Int) -> Bool {
  every later in 0..=steps {
    every earlier in 0..later { @plates_after(earlier) != @plates_after(later) }
  }
}

// What has to be true of the run for an ending to be reported.
pub spec fn Shift.ends_with(self, ending: Ending) -> Bool {
  match ending {
    :stopped(steps, plates) => steps <= @allowance
      and @lasts(steps)
      and plates.plates() == @plates_after(steps)
      and @chef.stops_at(plates.plates())
    :overflowed(steps) =>
      steps < @allowance and @lasts(steps) and @plates_after(steps + 1).size > @capacity
    :looping(first, again) => first < again <= @allowance
      and @lasts(again)
      and @plates_after(first) == @plates_after(again)
      and @is_fresh(again - 1)
    :out_of_time =>
      @lasts(@allowance) and not @chef.stops_at(@plates_after(@allowance)) and @is_fresh(@allowance)
  }
}

// Nobody gives up on rules that would have worked: a run that's called a loop never ends.
pub proof fn a_loop_never_ends(shift: Shift, first: Size, again: Size, steps: Int) {
  require shift.ends_with(:looping(first, again))
  claim shift.lasts(steps)

  loops_forever(shift, first, again - first, steps)
}

// No run can be given two verdicts, or two different counts of its steps.
pub proof fn there_is_one_ending(shift: Shift, a: Ending, b: Ending) {
  require shift.ends_with(a) and shift.ends_with(b)
  claim a.is_same_as(b)

  ends_no_sooner(shift, a, b)
  ends_no_sooner(shift, b, a)
}

spec fn Shift.is_at(self, belt: Belt, steps: Int) -> Bool {
  belt.capacity == @capacity and @lasts(steps) and belt.plates() == @plates_after(steps)
}

// Works on repeating patterns if the belt is regular, or else starts over on a packed belt.
pub fn Shift.run(self) -> Ending {
  claim @ends_with(result)
  claim terminates

  patterns.run(self) catch patterns.TooIrregular {} { packed.run(self) }
}

// Returns the plates after some of the run's steps, which are made as quickly as `run` makes them.
// It panics if the chef stops or overflows the belt before then.
pub fn Shift.row_after(self, steps: Size) -> Row {
  claim result.plates() == @plates_after(steps)

  patterns.row_after(self, steps) catch patterns.TooIrregular {} { rebuild.row_after(self, steps) }
}

// This is `row.first_difference(@row_after(steps))`, for when there's no room for a second row.
pub fn Shift.difference_after(self, steps: Size, row: Row) -> Difference? {
  claim is_first_difference(result, row.plates(), @plates_after(steps))

  theirs = patterns.row_after(self, steps) catch patterns.TooIrregular {} {
    return rebuild.difference_after(self, steps, row)
  }

  row.first_difference(theirs)
}

// This is `row_after`, on a ring.
pub fn Shift.belt_after(self, steps: Size) -> Belt {
  claim result.capacity == @capacity and result.plates() == @plates_after(steps)

  var belt = Belt.new(@capacity)
  belt.load(@batch_after(steps))
  belt
}

// The row is freed when this returns, so it never takes room alongside the loaded belt.
fn Shift.batch_after(self, steps: Size) -> Batch {
  claim result.plates == @plates_after(steps)

  Batch.new(@row_after(steps).to_list())
}

// The plain version of `run`, which has the same claims. Only the tests call it.
//
// This is Brent's method. The run is cut into legs that double in length, and each step is compared
// with a landmark, which is the belt as that leg began. A loop is caught once a leg begins inside
// it and is as long as it.
pub fn Shift.plain_run(self) -> Ending {
  claim @ends_with(result)
  claim terminates

  var belt = @start(), landmark = Belt.new(@capacity), steps: Size = 0
  while steps < @allowance {
    // The ring holds what a plain list would, after this many steps.
    invariant steps <= @allowance and @is_at(belt, steps) and landmark.capacity == @capacity
    decreases @allowance - steps

    landmark.copy_from(belt)
    leg = @walk(edit belt, landmark, steps, min(2 * steps + 1, @allowance))
    match leg.end {
      :stopped => return :stopped(leg.steps, Row.of(belt.to_list()))
      :overflowed => return :overflowed(leg.steps)
      :came_back => {
        return @first_repeat(leg.steps - steps, proof_only(steps), edit belt, edit landmark)
          else panic("the belt came back, so it has a first repeat")
      }
      :arrived => steps = leg.steps
    }
  }

  if @chef.is_done(belt) { return :stopped(steps, Row.of(belt.to_list())) }

  // A repeat can be too late or too long for any leg to have caught it. But then the belt is in its
  // loop by now, and one more leg brings it back. Nothing else that happens in that leg counts.
  landmark.copy_from(belt)
  leg = @walk(edit belt, landmark, steps, 2 * steps)
  if leg.end is not :came_back {
    proof is_fresh_if_it_stays_away(self, steps, leg.steps - steps)
    return :out_of_time
  }

  @first_repeat(leg.steps - steps, proof_only(steps), edit belt, edit landmark) else :out_of_time
}

pub fn Shift.start(self) -> Belt {
  claim result.capacity == @capacity and result.plates() == @order.plates()

  var belt = Belt.new(@capacity)
  belt.load(Batch.new(@order.to_list()))
  belt
}

type LegEnd = arrived | came_back | stopped | overflowed

// `steps` counts from the start of the run.
data Leg { end: LegEnd, steps: Size }

// Works from step `from` to step `to`, unless the run ends or the belt matches the landmark first.
fn Shift.walk(self, edit belt: Belt, landmark: Belt, from: Size, to: Size) -> Leg {
  proved require from <= to and @is_at(belt, from) and landmark.plates() == belt.plates()
  claim from <= result.steps <= to and @is_at(belt, result.steps)
  claim match result.end {
    :arrived => result.steps == to
    :came_back => @first_comes_back(from, result.steps - from)
    :stopped => @chef.stops_at(belt.plates())
    :overflowed => result.steps < to and @plates_after(result.steps + 1).size > @capacity
  }

  claim result.end is :came_back or @stays_away(from, result.steps - from)
  claim never allocates

  for steps in from..to {
    match @chef.step(edit belt) {
      :stopped => return Leg { end: :stopped, steps }
      :overflowed => return Leg { end: :overflowed, steps }
      :worked => if belt.matches(landmark) { return Leg { end: :came_back, steps: steps + 1 } }
    }
  }

  Leg { end: :arrived, steps: to }
}

// Finds where a loop of the given length begins, by running the order again on two belts that are
// that far apart. Returns none if they don't meet within the allowance. `inside` is any step of the
// loop.
fn Shift.first_repeat(
  self,
  period: Size,
  inside: ProofOnly<Size>,
  edit ahead: Belt,
  edit behind: Belt,
) -> Ending? {
  proved require period <= @allowance and @first_comes_back(inside, period)
  proved require ahead.capacity == @capacity and behind.capacity == @capacity
  claim @ends_with(result else :out_of_time)

  ahead.load(Batch.new(@order.to_list()))
  behind.load(Batch.new(@order.to_list()))
  for steps in 0..period {
    invariant @is_at(ahead, steps)

    @replay_step(edit ahead)
  }

  var first: Size = 0
  while not ahead.matches(behind) {
    invariant first + period <= @allowance and @is_at(behind, first)
    invariant @is_at(ahead, first + period)

    // The loop hasn't begun any sooner.
    invariant not @comes_back(first - 1, period)
    decreases @allowance - first

    proof loop_starts_late(self, inside, period, first + 1)
    if first + period == @allowance { return none }
    @replay_step(edit ahead)
    @replay_step(edit behind)
    first += 1
  }

  proof loop_starts_late(self, inside, period, first)
  :looping(first, first + period)
}

// The panic for a step that can't be made again.
pub const went_differently = "a replay went differently from its run"

// Makes a step that an earlier pass over the same order has already made.
pub inline fn Shift.replay_step(self, edit belt: Belt) {
  if @chef.step(edit belt) is not :worked { panic(went_differently) }
}
