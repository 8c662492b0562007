// Runs an order while its belt is a few repeating patterns. The chef turns a repeating piece into
// another one, so a single move can make millions of steps. It gives up on a belt that's too
// irregular for that to pay.
import ./chef { Handful }
import ./menu { Dish }
import ./row { Piece, Row }
import ./shift { Ending, Shift }

pub type TooIrregular {}

// A unit of work here takes about as long as this many steps do on a packed belt.
const steps_per_work = 512

// A belt of a few pieces may fall behind that pace, since it catches up if it grows. Its head start
// is an eighth of the allowance, within these limits.
const few_pieces = 16
const least_head_start = 100_000
const most_head_start = 50_000_000

// These bound the memory, and the time that one move can take.
const max_pieces = 4096
const max_word = 256

// This many letters of a word count as a unit of work.
const letters_per_work = 4

type Runner {
  shift: read Shift,
  handful: Handful,
  rules: List<[Dish]?>,
  room: Size,        // how many plates may be on the belt
  peak: Size,        // no belt so far has had more plates than this
  max_change: Size,  // no step changes the belt's size by more than this, which is at least 1
  credit: Int,       // the steps made, less the steps that their work was worth
  head_start: Size,
  spelled: List<Dish>,
}

type Move = worked(steps: Size) | stopped | overflowed

// This is Brent's method, as in `Shift.plain_run`, but it's the legs' moves that double.
pub fn run(shift: Shift) -> Ending {
  var runner = Runner.new(shift), belt = copy shift.order, steps: Size = 0, moves: Size = 1
  while steps < shift.allowance {
    landmark = copy belt
    leg = runner.walk(edit belt, landmark, shift.allowance - steps, moves)
    steps += leg.steps
    match leg.end {
      :stopped => return :stopped(steps, belt)
      :overflowed => return :overflowed(steps)
      :came_back => return runner.first_repeat(leg.steps)
      :arrived => moves *= 2
    }
  }

  if runner.rule_for(belt) is none { return :stopped(steps, belt) }

  // If the belt has repeated itself, it comes back within as many steps again, and is never longer
  // than it has already been.
  runner.room = runner.peak
  landmark = copy belt
  leg = runner.walk(edit belt, landmark, steps, steps)
  if leg.end is :came_back { runner.first_repeat(leg.steps) } else { :out_of_time }
}

fn Runner.new(shift: Shift) -> Runner {
  if shift.order.has_word_longer_than(max_word) { fail TooIrregular {} }
  handful = shift.chef.handful
  var rules = List<[Dish]?>(), max_change: Size = 1
  for dish in Dish.all {
    if shift.chef.rules.get(dish) is some(rule) {
      if rule.plates.size > max_word { fail TooIrregular {} }
      rules.push(rule.plates[..])
      max_change = max(max_change, (rule.plates.size - handful).abs())
    } else {
      rules.push(none)
    }
  }

  size = shift.order.size
  Runner {
    shift,
    handful,
    rules,
    room: shift.capacity,
    peak: size,
    max_change,
    credit: size,
    head_start: (shift.allowance / 8).clamp(least_head_start, most_head_start),
    spelled: [],
  }
}

type LegEnd = arrived | came_back | stopped | overflowed

data Leg { end: LegEnd, steps: Size }

// Works until the run ends, the belt matches the landmark, or the steps or the moves are used up.
fn Runner.walk(edit self, edit belt: Row, landmark: Row, max_steps: Size, max_moves: Size) -> Leg {
  var steps: Size = 0
  for _ in 0..max_moves {
    if steps == max_steps { break }
    match @move(edit belt, min(max_steps - steps, @soonest_match(belt, landmark))) {
      :stopped => return Leg { end: :stopped, steps }
      :overflowed => return Leg { end: :overflowed, steps }
      :worked(made) => steps += made
    }

    if belt.size == landmark.size {
      @credit -= steps_per_work * belt.piece_count() / few_pieces
      if belt == landmark { return Leg { end: :came_back, steps } }
    }
  }

  Leg { end: :arrived, steps }
}

// Returns how many steps the next move can make without passing a belt that matches the landmark.
inline fn Runner.soonest_match(self, belt: Row, landmark: Row) -> Size {
  if not @has_long_front(belt) { return 1 }
  by_size = (belt.size - landmark.size).abs() / @max_change
  if by_size > belt.first_piece().size / @handful { return by_size }

  // Each step takes a handful off the plates that repeat at the front, and a match needs exactly as
  // many of those as the landmark has. Only if they fill the belt can new plates add to them.
  period = belt.first_piece().word.size
  repeating = belt.repeats_for(period)
  wanted = landmark.repeats_for(period)
  by_front = if wanted < repeating {
    (repeating - wanted).ceil_div(@handful)
  } else if repeating < belt.size {
    (repeating - period) / @handful + 1
  } else {
    1
  }

  max(by_size, by_front)
}

// Finds where a loop of the given length begins, by running the order again on two belts that are
// that far apart.
fn Runner.first_repeat(edit self, period: Size) -> Ending {
  var behind = copy @shift.order, ahead = copy @shift.order, first: Size = 0
  @replay(edit ahead, period)
  while first + period <= @shift.allowance {
    @credit -= steps_per_work * behind.piece_count() / few_pieces
    steps = behind.steps_to_meet(ahead, @handful)
    if steps == 0 { return :looping(first, first + period) }
    @replay(edit behind, steps)
    @replay(edit ahead, steps)
    first += steps
  }

  :out_of_time
}

fn Runner.replay(edit self, edit belt: Row, steps: Size) {
  var left = steps
  while left > 0 {
    :worked(made) = @move(edit belt, left) else panic("a run that loops came to an end")
    left -= made
  }
}

// Returns none if the chef stops at this belt.
inline fn Runner.rule_for(self, belt: Row) -> [Dish]? {
  if belt.size < @handful { return none }
  @rules[Int(belt.first_piece().at(0))]
}

// Whether the first piece may repeat often enough to be worked whole.
inline fn Runner.has_long_front(self, belt: Row) -> Bool {
  belt.size > 0 and belt.first_piece().size >= 2 * max(belt.first_piece().word.size, @handful)
}

// Makes between one step and `max_steps`, unless the run has ended.
fn Runner.move(edit self, edit belt: Row, max_steps: Size) -> Move {
  @credit -= steps_per_work
  if @credit < 0 and (belt.piece_count() > few_pieces or @credit < -@head_start)
      or belt.piece_count() > max_pieces {
    fail TooIrregular {}
  }

  if max_steps > 1 and @has_long_front(belt) and @work_piece(edit belt, max_steps) is some(steps) {
    @credit += steps
    return :worked(steps)
  }

  if belt.size < @handful { return :stopped }
  rule = @rules[Int(belt.first_piece().at(0))] else return :stopped
  size = belt.size - @handful + rule.size
  if size > @room { return :overflowed }
  @peak = max(@peak, size)
  @credit -= steps_per_work * (rule.size / letters_per_work)
  belt.remove(@handful)
  if not rule.is_empty() { belt.append(root(rule), rule.size) }
  :worked(1)
}

// Works through the first piece at once, and returns how many steps that was. The dishes that the
// chef sees there come round in a cycle, and so do the plates that are appended. Returns none if
// there aren't two cycles to be made.
fn Runner.work_piece(edit self, edit belt: Row, max_steps: Size) -> Size? {
  front = belt.first_piece()
  cycle = front.word.size / front.word.size.gcd(@handful)
  var steps = min(max_steps, min(front.size + @handful - 1, belt.size) / @handful)
  if steps < 2 * cycle { return none }

  // Over one cycle, the belt's size changes by `growth`, and on the way it rises by up to `rise`.
  var growth = 0, rise = 0
  for step in 0..cycle {
    @credit -= steps_per_work / letters_per_work
    rule = try @rules[Int(front.at(step * @handful))]
    growth += rule.size - @handful
    rise = max(rise, growth)
  }

  if growth + cycle * @handful > max_word { fail TooIrregular {} }
  spare = @room - belt.size - rise
  if spare < 0 { return none }
  if growth > 0 { steps = min(steps, (spare / growth + 1) * cycle) }
  if steps < 2 * cycle { return none }
  @peak = max(@peak, belt.size + rise + max(growth, 0) * ((steps - 1) / cycle))

  var appended: Size = 0
  @spelled.clear()
  for step in 0..cycle {
    if step == steps % cycle { appended = @spelled.size }
    @spelled.extend(@rules[Int(front.at(step * @handful))] else panic("the cycle has its rules"))
  }

  appended += steps / cycle * @spelled.size
  @credit -= steps_per_work * (@spelled.size / letters_per_work)
  belt.remove(steps * @handful)
  if appended > 0 { belt.append(root(@spelled), appended) }
  steps
}

// Returns the shortest word that the plates are a whole number of copies of.
inline fn root(plates: [Dish]) -> [Dish] {
  for size in 1..=plates.size / 2 {
    if plates[size] == plates[0]
        and plates.size % size == 0
        and plates[size..] == plates[..plates.size - size] {
      return plates[..size]
    }
  }

  plates
}
