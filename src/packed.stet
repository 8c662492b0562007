// Runs any order, on a tape. It works in legs, and only looks for a loop between them.
import ./alphabet { codes_read_back, knows_every_plate }
import ./bits { number_of }
import ./chef { Step }
import ./matcher { Matcher }
import ./menu { Dish }
import ./recipes { recipe_is_rule }
import ./row { Difference, Row, begin_alike, is_first_difference, last_unlike, steps_apart }
import ./shift {
  Ending, Shift, belts_stay_apart, comes_back_later, is_fresh_if_new, lasts_fewer, loop_starts_late,
  loops_forever, one_more_is_added, plates_move_up,
}
import ./tape { Cookbook, Tape, seen_moves_up, tapes_look_as_belts_do }
import ./trail { Trail }

part proofs/packed

// When a run looks for loops and changes its table. That only affects its speed, so tests can
// choose smaller numbers, and have a short run go through all that a long one does.
pub data Pace {
  // Most loops are short. One of up to this many steps is looked for after every leg, and a step
  // longer for each lap in the leg, since a short belt can afford that.
  short_loop: Size = 64,

  // A leg adds an eighth to the run's steps, but at least this many, and at least a lap.
  shortest_leg: Steps = 1024,

  // A run starts with a small table of leaps, and gets a large one once it has lasted this long,
  // unless it has sweeps, which are faster still.
  long_run: Size = 1_000_000,

  // A loop of any length is looked for after this many steps, then each time that the run has grown
  // by `search_factor`, and always at its end.
  first_search: Size = 640_000,

  // How far apart the trail's marks start. This has many factors, so that it's a whole number of
  // most tables' leaps.
  first_spacing: Steps = 5760,
}

type Steps = Size where it > 0

const small_table_bits = 10
const large_table_bits = 14
const search_factor = 8

// A belt that has shrunk is slow, and likely to be in a loop. So a leg also ends once it has added
// an eighth to the run's laps, and at least this many.
const fewest_laps = 64

// `earlier` is the tape as the latest leg began.
type Run { cookbook: Cookbook, tape: Tape, earlier: Tape, trail: Trail, laps: Size = 0 }

spec fn Run.is_for(self, shift: Shift) -> Bool {
  identical(@cookbook.shift, shift)
    and @cookbook.follows(@tape)
    and @cookbook.follows(@earlier)
    and @trail.is_for(@cookbook.recipes, shift)
    and @tape.steps < @trail.due()
    and @tape.steps <= shift.allowance
}

pub fn run(shift: Shift, pace: Pace = Pace {}) -> Ending {
  claim shift.ends_with(result)
  claim terminates

  var run = Run.new(shift, pace), next_search = pace.first_search
  loop {
    // The tapes have what the chef would see on a plain belt, and the trail has all of its marks.
    invariant run.is_for(shift)
    decreases shift.allowance - run.tape.steps

    earlier_laps = run.laps
    step = run.walk_leg(pace)
    steps = run.tape.steps
    is_last = steps == shift.allowance
    if step is :overflowed { return :overflowed(steps) }
    if run.cookbook.is_done(run.tape) {
      return :stopped(steps, plates(run.cookbook, take run.tape, take run.earlier))
    }

    var period = find_period(run.cookbook, run.tape, pace.short_loop + run.laps - earlier_laps)
    if period is none and (is_last or next_search <= steps < shift.allowance / 2) {
      longest = run.trail.longest_loop(run.cookbook, run.tape)
      period = find_period(run.cookbook, run.tape, longest)
      proof if period is none { is_fresh_if_it_looks_away(shift, steps, longest) }
      next_search = search_factor * steps
    }

    if period is some(length) {
      run.tape.clear()
      return first_repeat(run.cookbook, length, proof_only(steps), take run.earlier)
    }

    if is_last { return :out_of_time }
  }
}

// Returns the plates after some steps that the run is known to make.
pub fn row_after(shift: Shift, steps: Size) -> Row {
  claim result.plates() == shift.plates_after(steps)

  var cookbook = Cookbook.new(shift)
  cookbook.prepare_leaps(large_table_bits)
  cookbook.prepare_sweeps()
  earlier = skip_ahead(cookbook, cookbook.start(), steps)
  var tape = earlier.duplicate()
  replay(cookbook, edit tape, steps - earlier.steps)
  plates(cookbook, tape, earlier)
}

// This is `row.first_difference(row_after(shift, steps))`, but it holds one tape, and writes no
// belt out.
pub fn difference_after(shift: Shift, steps: Size, row: Row) -> Difference? {
  claim is_first_difference(result, row.plates(), shift.plates_after(steps))

  var cookbook = Cookbook.new(shift)
  cookbook.prepare_leaps(large_table_bits)
  cookbook.prepare_sweeps()
  var tape = skip_ahead(cookbook, cookbook.start(), steps)
  compare(cookbook, row, edit tape, steps).first
}

fn Run.new(shift: Shift, pace: Pace) -> Run {
  claim result.is_for(shift)

  var cookbook = Cookbook.new(shift)
  cookbook.prepare_leaps(small_table_bits)
  cookbook.prepare_sweeps()
  tape = cookbook.start()
  Run {
    trail: Trail.new(proof_only(cookbook), tape, pace.first_spacing),
    earlier: tape.duplicate(),
    tape,
    cookbook,
  }
}

// Makes a leg's steps, within the allowance, unless the run ends first.
fn Run.walk_leg(edit self, pace: Pace) -> Step {
  spec shift = (old @cookbook).shift
  proved require @is_for(shift)
  claim @is_for(shift) and @cookbook.explains(result, @tape)
  claim if result is :worked {
    @tape.steps > old @tape.steps or @tape.steps == shift.allowance
  } else {
    @tape.steps < shift.allowance
  }

  @earlier = @tape.duplicate()
  leg = max(@tape.steps / 8, max(@cookbook.lap(@tape), pace.shortest_leg))
  end = min(@tape.steps + leg, @cookbook.shift.allowance)
  last_lap = @laps + max(@laps / 8, fewest_laps)
  while @tape.steps < end and @laps <= last_lap {
    invariant @is_for(shift)
      and (@tape.steps > old @tape.steps or @tape.steps == old @tape.steps and @laps == old @laps)
    decreases end - @tape.steps

    steps = min(@trail.next_step(), end) - @tape.steps
    if @tape.steps < pace.long_run <= @tape.steps + steps and not @cookbook.has_sweeps() {
      @cookbook.prepare_leaps(large_table_bits)
    }

    step = @cookbook.advance(edit @tape, steps)
    if step is not :worked { return step }
    if @tape.steps == @trail.next_step() { @trail.add(proof_only(@cookbook), @tape) }
    @laps += steps / max(@cookbook.lap(@tape), 1)
  }

  :worked
}

// Returns how many steps bring the tape back, if that's no more than `longest`. It takes about as
// long as making those steps and reading the tape, whichever plates it has.
fn find_period(cookbook: Cookbook, tape: Tape, longest: Size) -> Size? {
  spec shift = cookbook.shift
  proved require cookbook.follows(tape)
  claim if result is some(period) {
    first_looks_back(shift, tape.steps, period)
  } else {
    looks_away(shift, tape.steps, longest)
  }

  if longest == 0 { return none }
  var scout = tape.duplicate(), matcher = Matcher.new()
  for made in 0..longest {
    invariant cookbook.follows(scout) and scout.steps == tape.steps + made

    // The tape hasn't come back any sooner.
    invariant looks_away(shift, tape.steps, made)

    proof if not shift.lasts(scout.steps + 1) {
      ending_looks_away(cookbook, tape.steps, made, longest)
    }

    if cookbook.step(edit scout) is not :worked { return none }
    proof tapes_look_as_belts_do(cookbook, tape, scout)
    gone = (made + 1) * cookbook.recipes.alphabet.width
    if scout.size == tape.size and matcher.matches(tape.seen, scout.seen, gone) { return made + 1 }
  }

  none
}

// Finds where a loop of the given length begins, by running two tapes that are that far apart. They
// start from `earlier`, unless that's already in the loop. `inside` is any step of the loop.
fn first_repeat(
  cookbook: Cookbook,
  period: Size,
  inside: ProofOnly<Size>,
  take earlier: Tape,
) -> Ending {
  spec shift = cookbook.shift
  proved require cookbook.follows(earlier) and first_looks_back(shift, inside, period)
  claim shift.ends_with(result)

  var behind = earlier.duplicate(), ahead = earlier.duplicate()
  replay(cookbook, edit ahead, period)
  proof tapes_look_as_belts_do(cookbook, behind, ahead)
  proof if looks_back(shift, behind.steps - 1, period) {
    looks_stay_alike(cookbook, behind.steps - 1, period)
  }

  if behind.steps > 0 and behind.looks_like(ahead) {
    ahead.clear()
    behind = cookbook.start()
    ahead = behind.duplicate()
    replay(cookbook, edit ahead, period)
  }

  while not behind.looks_like(ahead) {
    invariant cookbook.follows(behind) and cookbook.follows(ahead)
    invariant ahead.steps == behind.steps + period
      and not looks_back(shift, behind.steps - 1, period)
    decreases max(inside - behind.steps, 0)

    proof tapes_look_as_belts_do(cookbook, behind, ahead)
    proof if behind.steps >= inside { looks_back_later(cookbook, inside, period, behind.steps) }
    steps = cookbook.steps_to_meet(behind, ahead)
    replay(cookbook, edit behind, steps)
    replay(cookbook, edit ahead, steps)
  }

  // The tapes look alike from here on, so they're the same once any unseen difference has left.
  alike = behind.steps
  prove shift.looks_alike(alike, alike + period)
  var first = alike
  if cookbook.handful() > 1 {
    ahead.clear()
    row = plates(cookbook, behind, earlier.duplicate())
    var tape = skip_ahead(cookbook, earlier, alike + period)
    if compare(cookbook, row, edit tape, alike + period).last is some(position) {
      first += position / cookbook.handful() + 1
    }
  }

  proof if shift.chef.handful == 1 { all_are_seen(shift, alike) }

  proof loop_is_found(cookbook, inside, period, alike, first)
  if first + period <= cookbook.shift.allowance {
    :looping(first, first + period)
  } else {
    :out_of_time
  }
}

// Returns all of the tape's plates, seen or not, by making the steps that appended them again.
// `earlier` is another tape from the same run, which saves starting over if it's early enough.
// It takes both tapes, so that only one is left by the time the plates are written out.
fn plates(cookbook: Cookbook, take tape: Tape, take earlier: Tape) -> Row {
  spec shift = cookbook.shift
  proved require cookbook.follows(tape) and cookbook.follows(earlier)
  claim result.plates() == shift.plates_after(old tape.steps)

  if cookbook.handful() == 1 {
    earlier.clear()
    proof all_are_seen(shift, tape.steps)
    return Row.of(List.filled_by(tape.size, position => cookbook.dish_at(tape, position)))
  }

  (steps, size) = (tape.steps, tape.size)
  tape.clear()
  var behind = skip_ahead(cookbook, earlier, steps)
  spec from = behind.steps
  appended = replay_appending(cookbook, edit behind, steps, size)

  // If those are too few, the rest are what's left of the order.
  prove from == 0 or shift.size_after(from) <= (steps - from) * shift.chef.handful
  var row = if appended.size < size { cookbook.shift.order.duplicate() } else { Row.new() }
  row.append_plates(appended)
  row.remove(row.size - size)
  row
}

// These are as in `Row.first_difference` and `Row.last_difference`, but `last` is only right for
// rows of one size.
data Differences { first: Difference?, last: Size? }

// Compares a row with the plates after step `end`. It works a tape from `skip_ahead` up to that
// step, and compares each plate as it's appended, so that a second belt is never written out.
fn compare(cookbook: Cookbook, row: Row, edit tape: Tape, end: Size) -> Differences {
  spec shift = cookbook.shift
  spec mine = row.plates()
  spec theirs = shift.plates_after(end)
  proved require cookbook.follows(tape)
  proved require tape.steps == 0 or tape.steps + shift.seen_after(tape.steps).size <= end
  claim cookbook.follows(tape) and tape.steps == end
  claim is_first_difference(result.first, mine, theirs)
  claim if mine.size == theirs.size {
    (result.last else -1) == last_unlike(mine, theirs, mine.size)
  }

  // That the run gets so far is only known once the tape has.
  spec is_comparable = shift.lasts(end) and mine.size == theirs.size
  var first: Difference? = none, last: Size? = none

  // Where the next new plate will be after step `end`. If that's below 0, it will have left.
  var position = tape.size - (end - tape.steps) * cookbook.handful()
  if position > 0 {
    // That many plates at the front are what's left of the order.
    prove tape.steps == 0 and position == landing(shift, 0, end)
    proof if shift.lasts(end) { order_lands(shift, end, position, mine) }
    var order = copy cookbook.shift.order
    order.remove(order.size - position)
    last = row.last_difference(order)
    if row.first_difference(order) is some(found) and found.position < position { first = found }
  }

  var rest = row.strides(1, from: max(position, 0))
  while tape.steps < end {
    // The row has been compared up to `position`, and `rest` goes on from there.
    invariant cookbook.follows(tape) and tape.steps <= end and rest.is_over(mine, 1)
    invariant if shift.lasts(end) {
      position == landing(shift, tape.steps, end)
        and is_first_so_far(first, mine, theirs, position)
        and (first is not none or rest.position() == max(position, 0))
    }

    invariant if is_comparable {
      position <= mine.size
        and rest.position() == max(position, 0)
        and (last else -1) == last_unlike(mine, theirs, max(position, 0))
    }

    decreases end - tape.steps

    proof if shift.lasts(end) { rule_lands(shift, tape.steps, end) }
    if not cookbook.sees(tape, 0) { panic(went_differently) }
    rule = cookbook.shift.chef.rules.get(cookbook.dish_at(tape, 0)) else panic(went_differently)
    for index, dish in rule.plates {
      invariant if shift.lasts(end) {
        position == landing(shift, tape.steps, end) + index
          and is_first_so_far(first, mine, theirs, position)
          and (first is not none or rest.position() == max(position, 0))
      }

      invariant if is_comparable {
        rest.position() == max(position, 0)
          and (last else -1) == last_unlike(mine, theirs, max(position, 0))
      }

      if position >= 0 {
        got = rest.next()
        if got != dish {
          if first is none { first = Difference { position, got, wanted: dish } }
          last = position
        }
      }

      position += 1
    }

    if cookbook.step(edit tape) is not :worked { panic(went_differently) }
  }

  if first is none and row.size > tape.size {
    first = Difference { position: tape.size, got: row.get(tape.size), wanted: none }
  }

  Differences { first, last }
}

// Returns a late tape whose plates have all left by step `end`, or else the first tape.
fn skip_ahead(cookbook: Cookbook, take earlier: Tape, end: Size) -> Tape {
  spec shift = cookbook.shift
  proved require cookbook.follows(earlier)
  claim cookbook.follows(result)
  claim result.steps == 0 or result.steps + shift.seen_after(result.steps).size <= end

  is_early_enough = earlier.steps == 0 or earlier.steps + cookbook.lap(earlier) <= end
  var behind = if is_early_enough { earlier } else { cookbook.start() }
  most_seen = max(cookbook.recipes.longest.ceil_div(cookbook.handful()), 1)
  loop {
    invariant cookbook.follows(behind)
    decreases end - behind.steps

    steps = (end - behind.steps - cookbook.lap(behind)) / most_seen
    if steps <= 0 { return behind }
    replay(cookbook, edit behind, steps)
    proof laps_grow_slowly(cookbook, behind.steps - steps, steps, most_seen)
  }
}

// Works the tape up to step `end`, and returns all the plates that are appended on the way. They
// come to about `size`, which is reserved at once, since a list that grows takes more room.
fn replay_appending(cookbook: Cookbook, edit tape: Tape, end: Size, size: Size) -> List<Dish> {
  spec shift = cookbook.shift
  spec from = old tape.steps
  proved require cookbook.follows(tape) and tape.steps <= end and shift.lasts(end)
  claim has_appended(shift, from, end, result)

  var appended = List<Dish>()
  appended.reserve_exact(size + cookbook.recipes.longest + 2 * cookbook.handful())
  while tape.steps < end {
    // The belt is always what's left of the first one and the plates that were appended since.
    invariant has_appended(shift, from, tape.steps, appended)
    decreases end - tape.steps

    proof lasts_fewer(shift, tape.steps + 1, end)
    proof one_more_is_appended(shift, from, tape.steps, appended)
    rule = cookbook.shift.chef.rules.get(cookbook.dish_at(tape, 0)) else panic(went_differently)
    appended.extend(rule.plates)
    if cookbook.step(edit tape) is not :worked { panic(went_differently) }
  }

  appended
}

const went_differently = "a replay went differently from its run"

fn replay(cookbook: Cookbook, edit tape: Tape, steps: Size) {
  proved require cookbook.follows(tape)
  claim cookbook.follows(tape) and tape.steps == old tape.steps + steps

  if cookbook.advance(edit tape, steps) is not :worked { panic(went_differently) }
}
