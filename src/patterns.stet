// Runs an order while its belt is a few repeating patterns. The chef turns a repeating piece into
// another one, so a single move can make millions of steps. It gives up on a belt that's too
// irregular for that to pay.
import ./chef { Chef, Handful }
import ./menu { Dish }
import ./row { Piece, Row, repeats_until }
import ./shift {
  Ending, Shift, belts_stay_apart, is_fresh_if_it_grows, is_fresh_if_it_stays_away, lasts_fewer,
  loop_starts_late, plates_move_up, stretch_lasts, went_differently,
}
import ./words { letter, spelled }

part proofs/patterns

pub type TooIrregular {}

// A unit of work here takes about as long as this many steps do on a packed belt.
const steps_per_work = 512

// A belt of a few pieces may fall behind that pace, since it catches up if it grows. Its head start
// is an eighth of the allowance, within these limits.
const few_pieces = 16
const least_head_start = 100_000
const most_head_start = 50_000_000

// These bound the memory, and the time that one move can take.
const max_pieces = 4096
const max_word = 256

// This many letters of a word count as a unit of work.
const letters_per_work = 4

type Runner {
  shift: read Shift,
  handful: Handful,
  rules: List<[Dish]?>,
  room: Size,        // how many plates may be on the belt
  peak: Size,        // no belt so far has had more plates than this
  max_change: Size,  // no step changes the belt's size by more than this, which is at least 1
  credit: Int,       // the steps made, less the steps that their work was worth
  head_start: Size,
  word: List<Dish>,
}
  claim @handful == @shift.chef.handful and @peak <= @room <= @shift.capacity
  claim has_rules(@shift.chef, @rules) and changes_by(@shift.chef, @max_change)

spec fn has_rules(chef: Chef, rules: [[Dish]?]) -> Bool {
  rules.size == Dish.all.size and every dish: Dish { is_rule(chef, dish, rules[Int(dish)]) }
}

spec fn is_rule(chef: Chef, dish: Dish, rule: [Dish]?) -> Bool {
  if rule is some(plates) {
    chef.has_rule(dish) and plates == chef.rule(dish)
  } else {
    not chef.has_rule(dish)
  }
}

// Whether the row is the belt after this many steps.
spec fn Runner.is_at(self, belt: Row, step: Int) -> Bool {
  step >= 0 and @shift.lasts(step) and belt.plates() == @shift.plates_after(step)
}

// Whether the row has been worked on from `step`, by steps that `peak` allows for.
spec fn Runner.has_made(self, belt: Row, step: Int, count: Int) -> Bool {
  @is_at(belt, step + count)
    and every later in step + 1..=step + count { @shift.size_after(later) <= @peak }
}

type Move = worked(steps: Size) | stopped | overflowed

// This is Brent's method, as in plain/plain_run.stet, but it's the legs' moves that double.
pub fn run(shift: Shift) -> Ending {
  claim if succeeds { shift.ends_with(result) }
  claim terminates

  var runner = Runner.new(shift), belt = copy shift.order, steps: Size = 0, moves: Size = 1
  while steps < shift.allowance {
    // The row has a plain belt's plates, and no belt so far was longer than the peak.
    invariant runner.is_at(belt, steps) and shift.stays_within(steps, runner.peak)
    decreases shift.allowance - steps

    landmark = copy belt
    leg = runner.walk(edit belt, proof_only(steps), landmark, shift.allowance - steps, moves)
    steps += leg.steps
    match leg.end {
      :stopped => return :stopped(steps, belt)
      :overflowed => return :overflowed(steps)
      :came_back => return runner.first_repeat(leg.steps, proof_only(steps - leg.steps))
      :arrived => moves *= 2
    }
  }

  if runner.rule_for(belt) is none { return :stopped(steps, belt) }

  // If the belt has repeated itself, it comes back within as many steps again, and is never longer
  // than it has already been.
  runner.room = runner.peak
  landmark = copy belt
  leg = runner.walk(edit belt, proof_only(steps), landmark, steps, steps)
  if leg.end is :came_back { return runner.first_repeat(leg.steps, proof_only(steps)) }
  proof if leg.end is :overflowed {
    is_fresh_if_it_grows(shift, steps, steps + leg.steps, runner.peak)
  } else {
    is_fresh_if_it_stays_away(shift, steps, leg.steps)
  }

  :out_of_time
}

// Returns the plates after some steps that the run is known to make.
pub fn row_after(shift: Shift, steps: Size) -> Row {
  claim if succeeds { result.plates() == shift.plates_after(steps) }

  var runner = Runner.new(shift), belt = copy shift.order
  runner.replay(edit belt, proof_only(0), steps)
  belt
}

fn Runner.new(shift: Shift) -> Runner {
  claim if succeeds {
    identical(result.shift, shift)
      and result.room == shift.capacity
      and result.peak == shift.order.size
  }

  // An order of too many pieces is given up on here, before it's copied.
  if shift.order.piece_count() > max_pieces or shift.order.has_word_longer_than(max_word) {
    fail TooIrregular {}
  }

  handful = shift.chef.handful
  var rules = List<[Dish]?>(), max_change: Size = 1
  for index, dish in Dish.all {
    invariant rules.size == index and max_change >= 1
    invariant every earlier: Dish {
      if Int(earlier) < index {
        is_rule(shift.chef, earlier, rules[Int(earlier)])
          and (not shift.chef.has_rule(earlier)
            or -max_change <= shift.chef.rule(earlier).size - handful <= max_change)
      }
    }

    if shift.chef.rules.get(dish) is some(rule) {
      if rule.plates.size > max_word { fail TooIrregular {} }
      rules.push(rule.plates[..])
      max_change = max(max_change, (rule.plates.size - handful).abs())
    } else {
      rules.push(none)
    }
  }

  size = shift.order.size
  Runner {
    shift,
    handful,
    rules,
    room: shift.capacity,
    peak: size,
    max_change,
    credit: size,
    head_start: (shift.allowance / 8).clamp(least_head_start, most_head_start),
    word: [],
  }
}

type LegEnd = arrived | came_back | stopped | overflowed

data Leg { end: LegEnd, steps: Size }

// Works until the run ends, the belt matches the landmark, or the steps or the moves are used up.
// `from` is how many steps the belt has made, which only the proof needs to know.
fn Runner.walk(
  edit self,
  edit belt: Row,
  from: ProofOnly<Int>,
  landmark: Row,
  max_steps: Size,
  max_moves: Size,
) -> Leg {
  proved require @is_at(belt, from) and landmark.plates() == belt.plates()
  proved require @shift.stays_within(from, @peak) and from <= @shift.allowance
  claim if succeeds {
    result.steps <= max_steps
      and @is_at(belt, from + result.steps)
      and @shift.stays_within(from + result.steps, @peak)
  }

  claim if succeeds {
    match result.end {
      :arrived => result.steps >= min(max_steps, max_moves)
      :came_back => @shift.first_comes_back(from, result.steps)
      :stopped => @shift.chef.stops_at(belt.plates())
      :overflowed => result.steps < max_steps and @shift.size_after(from + result.steps + 1) > @room
    }
  }

  claim if succeeds {
    result.end is :came_back or @shift.stays_away(from, result.steps)
  }

  var steps: Size = 0
  for moves in 0..max_moves {
    invariant moves <= steps <= max_steps and @is_at(belt, from + steps)

    // No move has passed over a belt that matches the landmark.
    invariant @shift.stays_away(from, steps)

    if steps == max_steps { break }
    step: ProofOnly<Int> = proof_only(from + steps)
    match @move(edit belt, step, min(max_steps - steps, @soonest_match(belt, step, landmark))) {
      :stopped => return Leg { end: :stopped, steps }
      :overflowed => return Leg { end: :overflowed, steps }
      :worked(made) => steps += made
    }

    if belt.size == landmark.size {
      @credit -= steps_per_work * belt.piece_count() / few_pieces
      if belt == landmark { return Leg { end: :came_back, steps } }
    }
  }

  Leg { end: :arrived, steps }
}

// Returns how many steps the next move can make without passing a belt that matches the landmark.
inline fn Runner.soonest_match(self, belt: Row, step: ProofOnly<Int>, landmark: Row) -> Size {
  proved require @is_at(belt, step)
  claim result >= 1 and avoids(@shift, step, landmark.plates(), result)

  if not @has_long_front(belt) { return 1 }
  by_size = (belt.size - landmark.size).abs() / @max_change
  proof avoids_by_size(@shift, @max_change, step, landmark.plates(), by_size)
  if by_size > belt.first_piece().size / @handful { return by_size }

  // Each step takes a handful off the plates that repeat at the front, and a match needs exactly as
  // many of those as the landmark has. Only if they fill the belt can new plates add to them.
  period = belt.first_piece().word.size
  repeating = belt.repeats_for(period)
  wanted = landmark.repeats_for(period)
  by_front = if wanted < repeating {
    (repeating - wanted).ceil_div(@handful)
  } else if repeating < belt.size {
    (repeating - period) / @handful + 1
  } else {
    1
  }

  proof avoids_by_front(@shift, step, landmark.plates(), period, repeating, wanted, by_front)
  max(by_size, by_front)
}

// Finds where a loop of the given length begins, by running the order again on two belts that are
// that far apart. `inside` is any step of the loop.
fn Runner.first_repeat(edit self, period: Size, inside: ProofOnly<Int>) -> Ending {
  proved require @shift.first_comes_back(inside, period) and period <= @shift.allowance
  claim if succeeds { @shift.ends_with(result) }

  var behind = copy @shift.order, ahead = copy @shift.order, first: Size = 0
  @replay(edit ahead, proof_only(0), period)
  while first + period <= @shift.allowance {
    invariant not @shift.comes_back(first - 1, period)
    decreases @shift.allowance - first

    @credit -= steps_per_work * behind.piece_count() / few_pieces
    steps = behind.steps_to_meet(ahead, @handful)
    proof loop_starts_late(@shift, inside, period, first)
    if steps == 0 { return :looping(first, first + period) }
    proof belts_stay_apart(@shift, first, period)
    @replay(edit behind, proof_only(first), steps)
    @replay(edit ahead, proof_only(first + period), steps)
    first += steps
  }

  proof loop_starts_late(@shift, inside, period, first)
  :out_of_time
}

fn Runner.replay(edit self, edit belt: Row, from: ProofOnly<Int>, steps: Size) {
  proved require @is_at(belt, from) and from <= @shift.allowance
  claim if succeeds { @is_at(belt, from + steps) }

  var left = steps
  while left > 0 {
    decreases left

    :worked(made) =
      @move(edit belt, proof_only(from + steps - left), left) else panic(went_differently)
    left -= made
  }
}

// Returns none if the chef stops at this belt.
inline fn Runner.rule_for(self, belt: Row) -> [Dish]? {
  claim (result is none) == @shift.chef.stops_at(belt.plates())

  if belt.size < @handful { return none }
  @rules[Int(belt.first_piece().at(0))]
}

// Whether the first piece may repeat often enough to be worked whole.
inline fn Runner.has_long_front(self, belt: Row) -> Bool {
  belt.size > 0 and belt.first_piece().size >= 2 * max(belt.first_piece().word.size, @handful)
}

// Makes between one step and `max_steps`, unless the run has ended.
fn Runner.move(edit self, edit belt: Row, step: ProofOnly<Int>, max_steps: Size) -> Move {
  proved require @is_at(belt, step) and max_steps >= 1
  claim @peak >= old @peak
  claim if succeeds {
    match result {
      :worked(made) => 1 <= made <= max_steps and @has_made(belt, step, made)
      :stopped => @is_at(belt, step) and @shift.chef.stops_at(belt.plates())
      :overflowed => @is_at(belt, step) and @shift.size_after(step + 1) > @room
    }
  }

  @credit -= steps_per_work
  if @credit < 0 and (belt.piece_count() > few_pieces or @credit < -@head_start)
      or belt.piece_count() > max_pieces {
    fail TooIrregular {}
  }

  if max_steps > 1
      and @has_long_front(belt)
      and @work_piece(edit belt, step, max_steps) is some(steps) {
    @credit += steps
    return :worked(steps)
  }

  if belt.size < @handful { return :stopped }
  rule = @rules[Int(belt.first_piece().at(0))] else return :stopped
  size = belt.size - @handful + rule.size
  if size > @room { return :overflowed }
  @peak = max(@peak, size)
  @credit -= steps_per_work * (rule.size / letters_per_work)
  belt.remove(@handful)
  if not rule.is_empty() { append(edit belt, rule, rule.size) }
  prove spelled(rule, 0, rule.size) == rule
  :worked(1)
}

// Works through the first piece at once, and returns how many steps that was. The dishes that the
// chef sees there come round in a cycle, and so do the plates that are appended. Returns none if
// there aren't two cycles to be made.
fn Runner.work_piece(edit self, edit belt: Row, from: ProofOnly<Int>, max_steps: Size) -> Size? {
  proved require @is_at(belt, from)
  claim @peak >= old @peak
  claim if succeeds {
    if result is some(made) {
      1 <= made <= max_steps and @has_made(belt, from, made)
    } else {
      @is_at(belt, from)
    }
  }

  front = belt.first_piece()
  divisor = front.word.size.gcd(@handful)
  cycle = front.word.size / divisor
  proof cycle_is_whole_words(front.word.size, @handful, divisor)
  var steps = min(max_steps, min(front.size + @handful - 1, belt.size) / @handful)
  if steps < 2 * cycle { return none }
  prove steps * @handful <= min(front.size + @handful - 1, belt.size)
  proof piece_is_seen_in_cycles(@shift, from, front, cycle, steps)
  spec chef = @shift.chef
  spec seen = @shift.seen_after(from)[..steps]

  // Over one cycle, the belt's size changes by `growth`, and on the way it rises by up to `rise`.
  var growth = 0, rise = 0
  for step in 0..cycle {
    invariant growth == grown(chef, seen, step) and rise >= 0
    invariant every i in 0..step { chef.has_rule(seen[i]) }
    invariant every i in 1..=step { grown(chef, seen, i) <= rise }

    @credit -= steps_per_work / letters_per_work
    rule = try @rules[Int(front.at(step * @handful))]
    prove is_rule(chef, seen[step], rule)
    prove chef.appends(seen[..step + 1]) == chef.appends(seen[..step]) + rule
    growth += rule.size - @handful
    rise = max(rise, growth)
  }

  if growth + cycle * @handful > max_word { fail TooIrregular {} }
  spare = @room - belt.size - rise
  if spare < 0 { return none }
  if growth > 0 { steps = min(steps, (spare / growth + 1) * cycle) }
  if steps < 2 * cycle { return none }
  proof cycles_fit(spare, growth, cycle, steps)
  @peak = max(@peak, belt.size + rise + max(growth, 0) * ((steps - 1) / cycle))
  proof cycles_last(@shift, from, seen, cycle, rise, steps, @peak)

  var appended: Size = 0
  @word.clear()
  for step in 0..cycle {
    invariant @word == chef.appends(seen[..step])
    invariant step <= steps % cycle or appended == chef.appends(seen[..steps % cycle]).size

    if step == steps % cycle { appended = @word.size }
    prove is_rule(chef, seen[step], @rules[Int(seen[step])])
    @word.extend(@rules[Int(front.at(step * @handful))] else panic("the cycle has its rules"))
  }

  proof cycles_spell(chef, seen, cycle, steps)
  appended += steps / cycle * @word.size
  @credit -= steps_per_work * (@word.size / letters_per_work)
  belt.remove(steps * @handful)
  if appended > 0 { append(edit belt, @word, appended) }
  steps
}

// This is `Row.append`, with the word made as short as it can be.
inline fn append(edit belt: Row, word: [Dish], count: Size) {
  claim belt.plates() == (old belt).plates() + spelled(word, 0, count)

  shortest = root(word)
  belt.append(shortest, count)
  proof root_spells(shortest, word, count)
}

// Returns the shortest word that the plates are a whole number of copies of.
inline fn root(plates: [Dish]) -> [Dish] {
  claim if result.size > 0 { is_root(result, plates) }

  for size in 1..=plates.size / 2 {
    if plates[size] == plates[0]
        and plates.size % size == 0
        and plates[size..] == plates[..plates.size - size] {
      return plates[..size]
    }
  }

  plates
}
