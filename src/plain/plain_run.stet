// The plain version of `Shift.run`, which has the same claims, and makes one step at a time on a
// ring. The tests compare the fast runs with it, so it mustn't share their code. The command uses
// nothing in this folder.
import ../belt { Belt }
import ../row { Row }
import ../shift { Ending, Shift, is_fresh_if_it_stays_away, loop_starts_late, went_differently }
import ./hashed_belt { HashedBelt }

spec fn is_at(shift: Shift, belt: HashedBelt, steps: Int) -> Bool {
  belt.ring.capacity == shift.capacity
    and shift.lasts(steps)
    and belt.ring.plates() == shift.plates_after(steps)
}

// This is Brent's method. The run is cut into legs that double in length, and each step is compared
// with a landmark, which is the belt as that leg began. A loop is caught once a leg begins inside
// it and is as long as it.
pub fn plain_run(shift: Shift) -> Ending {
  claim shift.ends_with(result)
  claim terminates

  var belt = HashedBelt(first_belt(shift)), steps: Size = 0
  while steps < shift.allowance {
    // The ring holds what a plain list would, after this many steps.
    invariant steps <= shift.allowance and is_at(shift, belt, steps)
    decreases shift.allowance - steps

    landmark = copy belt
    leg = walk(shift, edit belt, landmark, steps, min(2 * steps + 1, shift.allowance))
    match leg.end {
      :stopped => return :stopped(leg.steps, Row.of(belt.ring.to_list()))
      :overflowed => return :overflowed(leg.steps)
      :came_back => {
        return first_repeat(shift, leg.steps - steps, proof_only(steps))
          else panic("the belt came back, so it has a first repeat")
      }
      :arrived => steps = leg.steps
    }
  }

  if shift.chef.is_done(belt.ring) { return :stopped(steps, Row.of(belt.ring.to_list())) }

  // A repeat can be too late or too long for any leg to have caught it. But then the belt is in its
  // loop by now, and one more leg brings it back. Nothing else that happens in that leg counts.
  landmark = copy belt
  leg = walk(shift, edit belt, landmark, steps, 2 * steps)
  if leg.end is not :came_back {
    proof is_fresh_if_it_stays_away(shift, steps, leg.steps - steps)
    return :out_of_time
  }

  first_repeat(shift, leg.steps - steps, proof_only(steps)) else :out_of_time
}

fn first_belt(shift: Shift) -> Belt {
  claim result.capacity == shift.capacity and result.plates() == shift.order.plates()

  var belt = Belt.new(shift.capacity)
  belt.load(shift.order.to_list())
  belt
}

type LegEnd = arrived | came_back | stopped | overflowed

// `steps` counts from the start of the run.
data Leg { end: LegEnd, steps: Size }

// Works from step `from` to step `to`, unless the run ends or the belt matches the landmark first.
fn walk(shift: Shift, edit belt: HashedBelt, landmark: HashedBelt, from: Size, to: Size) -> Leg {
  proved require from <= to and is_at(shift, belt, from)
  proved require landmark.ring.plates() == belt.ring.plates()
  claim from <= result.steps <= to and is_at(shift, belt, result.steps)
  claim match result.end {
    :arrived => result.steps == to
    :came_back => shift.first_comes_back(from, result.steps - from)
    :stopped => shift.chef.stops_at(belt.ring.plates())
    :overflowed => result.steps < to and shift.plates_after(result.steps + 1).size > shift.capacity
  }

  claim result.end is :came_back or shift.stays_away(from, result.steps - from)
  claim never allocates

  for steps in from..to {
    match belt.step(shift.chef) {
      :stopped => return Leg { end: :stopped, steps }
      :overflowed => return Leg { end: :overflowed, steps }
      :worked => if belt.matches(landmark) { return Leg { end: :came_back, steps: steps + 1 } }
    }
  }

  Leg { end: :arrived, steps: to }
}

// Finds where a loop of the given length begins, by running the order again on two belts that are
// that far apart. Returns none if they don't meet within the allowance. `inside` is any step of the
// loop.
fn first_repeat(shift: Shift, period: Size, inside: ProofOnly<Size>) -> Ending? {
  proved require period <= shift.allowance and shift.first_comes_back(inside, period)
  claim shift.ends_with(result else :out_of_time)

  var ahead = HashedBelt(first_belt(shift)), behind = HashedBelt(first_belt(shift))
  for steps in 0..period {
    invariant is_at(shift, ahead, steps)

    replay_step(shift, edit ahead)
  }

  var first: Size = 0
  while not ahead.matches(behind) {
    invariant first + period <= shift.allowance and is_at(shift, behind, first)
    invariant is_at(shift, ahead, first + period)

    // The loop hasn't begun any sooner.
    invariant not shift.comes_back(first - 1, period)
    decreases shift.allowance - first

    proof loop_starts_late(shift, inside, period, first + 1)
    if first + period == shift.allowance { return none }
    replay_step(shift, edit ahead)
    replay_step(shift, edit behind)
    first += 1
  }

  proof loop_starts_late(shift, inside, period, first)
  :looping(first, first + period)
}

inline fn replay_step(shift: Shift, edit belt: HashedBelt) {
  if belt.step(shift.chef) is not :worked { panic(went_differently) }
}
