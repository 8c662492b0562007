// Runs any order, on a tape. It works in legs, and only looks for a loop between them.
import ./chef { Step }
import ./fingerprint { Fingerprint }
import ./menu { Dish }
import ./row { Row }
import ./shift { Ending, Shift }
import ./tape { Cookbook, Tape }
import ./trail { Trail }

// Most loops are short. One of up to this many steps is looked for after every leg, and a step
// longer for each lap in the leg, since a short belt can afford that.
const short_loop = 64

// A run starts with a small table of leaps, and gets a large one once it has lasted this long,
// unless it has sweeps, which are faster still.
const small_table_bits = 10
const large_table_bits = 14
const long_run = 1_000_000

// A leg adds an eighth to the run's steps, but at least this many, and at least a lap.
const shortest_leg = 1024

// A belt that has shrunk is slow, and likely to be in a loop. So a leg also ends once it has added
// an eighth to the run's laps, and at least this many.
const fewest_laps = 64

// A loop of any length is looked for after this many steps, then each time that the run has grown
// by this factor, and always at its end.
const first_search = 640_000
const search_factor = 8

// `earlier` is the tape as the latest leg began.
type Run { cookbook: Cookbook, tape: Tape, earlier: Tape, trail: Trail, laps: Size = 0 }

pub fn run(shift: Shift) -> Ending {
  var run = Run.new(shift), next_search: Size = first_search
  loop {
    earlier_laps = run.laps
    step = run.walk_leg()
    steps = run.tape.steps
    is_last = steps == shift.allowance
    if step is :overflowed { return :overflowed(steps) }
    if run.cookbook.is_done(run.tape) {
      return :stopped(steps, plates(run.cookbook, run.tape, run.earlier))
    }

    var period = short_period(run.cookbook, run.tape, short_loop + run.laps - earlier_laps)
    if period is none and (is_last or next_search <= steps < shift.allowance / 2) {
      period = long_period(run.cookbook, run.tape, run.trail.longest_loop(run.cookbook, run.tape))
      next_search = search_factor * steps
    }

    if period is some(length) {
      run.tape.clear()
      return first_repeat(run.cookbook, length, run.earlier)
    }

    if is_last { return :out_of_time }
  }
}

fn Run.new(shift: Shift) -> Run {
  var cookbook = Cookbook.new(shift)
  cookbook.prepare_leaps(small_table_bits)
  cookbook.prepare_sweeps()
  tape = cookbook.start()
  Run { trail: Trail.new(proof_only(cookbook), tape), earlier: tape, tape, cookbook }
}

// Makes a leg's steps, within the allowance, unless the run ends first.
fn Run.walk_leg(edit self) -> Step {
  @earlier = copy @tape
  leg = max(@tape.steps / 8, max(@cookbook.lap(@tape), shortest_leg))
  end = min(@tape.steps + leg, @cookbook.shift.allowance)
  last_lap = @laps + max(@laps / 8, fewest_laps)
  while @tape.steps < end and @laps <= last_lap {
    steps = min(@trail.next_step(), end) - @tape.steps
    if @tape.steps < long_run <= @tape.steps + steps and not @cookbook.has_sweeps() {
      @cookbook.prepare_leaps(large_table_bits)
    }

    step = @cookbook.advance(edit @tape, steps)
    if step is not :worked { return step }
    if @tape.steps == @trail.next_step() { @trail.add(proof_only(@cookbook), @tape) }
    @laps += steps / max(@cookbook.lap(@tape), 1)
  }

  :worked
}

// Returns how many steps bring the tape back, if that's no more than `longest`.
fn short_period(cookbook: Cookbook, tape: Tape, longest: Size) -> Size? {
  var scout = copy tape
  for steps in 1..=longest {
    if cookbook.step(edit scout) is not :worked { return none }
    if scout.looks_like(tape) { return steps }
  }

  none
}

// Returns how many steps bring the tape back, if that's no more than `longest`. The fingerprints
// only save time: it takes the plates themselves to rule a match in.
fn long_period(cookbook: Cookbook, tape: Tape, longest: Size) -> Size? {
  if longest == 0 { return none }
  var scout = copy tape, wanted = Fingerprint.of([])
  for steps in 0..cookbook.lap(tape) {
    wanted.append(Fingerprint.of([cookbook.dish_at(tape, steps)]))
  }

  var fingerprint = copy wanted, covered = cookbook.lap(tape)
  for steps in 1..=longest {
    if cookbook.is_done(scout) { return none }
    fingerprint.remove_first(cookbook.dish_at(scout, 0))
    if cookbook.step(edit scout) is not :worked { return none }
    covered -= 1
    while covered < cookbook.lap(scout) {
      fingerprint.append(Fingerprint.of([cookbook.dish_at(scout, covered)]))
      covered += 1
    }

    if fingerprint.matches(wanted) and scout.looks_like(tape) { return steps }
  }

  none
}

// Finds where a loop of the given length begins, by running two tapes that are that far apart. They
// start from `earlier`, unless that's already in the loop.
fn first_repeat(cookbook: Cookbook, period: Size, earlier: Tape) -> Ending {
  var behind = copy earlier, ahead = copy earlier
  replay(cookbook, edit ahead, period)
  if behind.steps > 0 and behind.looks_like(ahead) {
    ahead.clear()
    behind = cookbook.start()
    ahead = copy behind
    replay(cookbook, edit ahead, period)
  }

  while not behind.looks_like(ahead) {
    steps = cookbook.steps_to_meet(behind, ahead)
    replay(cookbook, edit behind, steps)
    replay(cookbook, edit ahead, steps)
  }

  // The tapes look alike from here on, so they're the same once any unseen difference has left.
  var first = behind.steps
  if cookbook.handful() > 1 {
    first += plates(cookbook, behind, earlier)
      .steps_to_meet(plates(cookbook, ahead, earlier), cookbook.handful())
  }

  if first + period <= cookbook.shift.allowance {
    :looping(first, first + period)
  } else {
    :out_of_time
  }
}

// Returns all of the tape's plates, seen or not, by making the steps that appended them again.
// `earlier` is another tape from the same run, which saves starting over if it's early enough.
fn plates(cookbook: Cookbook, tape: Tape, earlier: Tape) -> Row {
  if cookbook.handful() == 1 {
    return Row.of(List.filled_by(tape.size, position => cookbook.dish_at(tape, position)))
  }

  is_early_enough = earlier.steps + cookbook.lap(earlier) <= tape.steps
  var behind = if is_early_enough { copy earlier } else { cookbook.start() }

  // Skip the steps whose plates have all left since.
  most_seen = max(cookbook.recipes.longest.ceil_div(cookbook.handful()), 1)
  loop {
    steps = (tape.steps - behind.steps - cookbook.lap(behind)) / most_seen
    if steps <= 0 { break }
    replay(cookbook, edit behind, steps)
  }

  var appended = List<Dish>()
  while behind.steps < tape.steps {
    rule = cookbook.shift.chef.rules.get(cookbook.dish_at(behind, 0)) else panic(went_differently)
    appended.extend(rule.plates)
    if cookbook.step(edit behind) is not :worked { panic(went_differently) }
  }

  // If those are too few, the rest are what's left of the order.
  var row = if appended.size < tape.size { copy cookbook.shift.order } else { Row.new() }
  row.append_plates(appended)
  row.remove(row.size - tape.size)
  row
}

const went_differently = "a replay went differently from its run"

fn replay(cookbook: Cookbook, edit tape: Tape, steps: Size) {
  if cookbook.advance(edit tape, steps) is not :worked { panic(went_differently) }
}
