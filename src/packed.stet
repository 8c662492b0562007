// Runs any order, on a tape. It works in legs, and only looks for a loop between them.
import ./chef { Step }
import ./matcher { Matcher }
import ./rebuild
import ./row { last_unlike, steps_apart }
import ./shift {
  Ending, Shift, all_are_seen, belts_stay_apart, comes_back_later, is_fresh_if_new, lasts_fewer,
  loop_starts_late, plates_move_up,
}
import ./tape {
  Cookbook, Tape, large_table_bits, seen_moves_up, small_table_bits, tapes_look_as_belts_do,
}
import ./trail { Trail }

part proofs/packed

// When a run looks for loops and changes its table. That only affects its speed, so tests can
// choose smaller numbers, and have a short run go through all that a long one does.
pub data Pace {
  // Most loops are short. One of up to this many steps is looked for after every leg, and a step
  // longer for each lap in the leg, since a short belt can afford that.
  short_loop: Size = 64,

  // A leg adds an eighth to the run's steps, but at least this many, and at least a lap.
  shortest_leg: Steps = 1024,

  // A run starts with a small table of leaps, and gets a large one once it has lasted this long,
  // unless it has sweeps, which are faster still.
  long_run: Size = 1_000_000,

  // A loop of any length is looked for after this many steps, then each time that the run has grown
  // by `search_factor`, and always at its end.
  first_search: Size = 640_000,

  // How far apart the trail's marks start. This has many factors, so that it's a whole number of
  // most tables' leaps.
  first_spacing: Steps = 5760,
}

type Steps = Size where it > 0

const search_factor = 8

// A belt that has shrunk is slow, and likely to be in a loop. So a leg also ends once it has added
// an eighth to the run's laps, and at least this many.
const fewest_laps = 64

// `earlier` is the tape as the latest leg began.
type Run { cookbook: Cookbook, tape: Tape, earlier: Tape, trail: Trail, laps: Size = 0 }

spec fn Run.is_for(self, shift: Shift) -> Bool {
  identical(@cookbook.shift, shift)
    and @cookbook.follows(@tape)
    and @cookbook.follows(@earlier)
    and @trail.is_for(@cookbook.recipes, shift)
    and @tape.steps < @trail.due()
    and @tape.steps <= shift.allowance
}

pub fn run(shift: Shift, pace: Pace = Pace {}) -> Ending {
  claim shift.ends_with(result)
  claim terminates

  var run = Run.new(shift, pace), next_search = pace.first_search
  loop {
    // The tapes have what the chef would see on a plain belt, and the trail has all of its marks.
    invariant run.is_for(shift)
    decreases shift.allowance - run.tape.steps

    earlier_laps = run.laps
    step = run.walk_leg(pace)
    steps = run.tape.steps
    is_last = steps == shift.allowance
    if step is :overflowed { return :overflowed(steps) }
    if run.cookbook.is_done(run.tape) {
      return :stopped(steps, rebuild.plates(run.cookbook, take run.tape, take run.earlier))
    }

    var period = find_period(run.cookbook, run.tape, pace.short_loop + run.laps - earlier_laps)
    if period is none and (is_last or next_search <= steps < shift.allowance / 2) {
      longest = run.trail.longest_loop(run.cookbook, run.tape)
      period = find_period(run.cookbook, run.tape, longest)
      proof if period is none { is_fresh_if_it_looks_away(shift, steps, longest) }
      next_search = search_factor * steps
    }

    if period is some(length) {
      run.tape.clear()
      return first_repeat(run.cookbook, length, proof_only(steps), take run.earlier)
    }

    if is_last { return :out_of_time }
  }
}

fn Run.new(shift: Shift, pace: Pace) -> Run {
  claim result.is_for(shift)

  cookbook = Cookbook.with_tables(shift, small_table_bits)
  tape = cookbook.start()
  Run {
    trail: Trail.new(proof_only(cookbook), tape, pace.first_spacing),
    earlier: tape.duplicate(),
    tape,
    cookbook,
  }
}

// Makes a leg's steps, within the allowance, unless the run ends first.
fn Run.walk_leg(edit self, pace: Pace) -> Step {
  spec shift = (old @cookbook).shift
  proved require @is_for(shift)
  claim @is_for(shift) and @cookbook.explains(result, @tape)
  claim if result is :worked {
    @tape.steps > old @tape.steps or @tape.steps == shift.allowance
  } else {
    @tape.steps < shift.allowance
  }

  @earlier = @tape.duplicate()
  leg = max(@tape.steps / 8, max(@cookbook.lap(@tape), pace.shortest_leg))
  end = min(@tape.steps + leg, @cookbook.shift.allowance)
  last_lap = @laps + max(@laps / 8, fewest_laps)
  while @tape.steps < end and @laps <= last_lap {
    invariant @is_for(shift)
      and (@tape.steps > old @tape.steps or @tape.steps == old @tape.steps and @laps == old @laps)
    decreases end - @tape.steps

    steps = min(@trail.next_step(), end) - @tape.steps
    if @tape.steps < pace.long_run <= @tape.steps + steps and not @cookbook.has_sweeps() {
      @cookbook.prepare_leaps(large_table_bits)
    }

    step = @cookbook.advance(edit @tape, steps)
    if step is not :worked { return step }
    if @tape.steps == @trail.next_step() { @trail.add(proof_only(@cookbook), @tape) }
    @laps += steps / max(@cookbook.lap(@tape), 1)
  }

  :worked
}

// Returns how many steps bring the tape back, if that's no more than `longest`. It takes about as
// long as making those steps and reading the tape, whichever plates it has.
fn find_period(cookbook: Cookbook, tape: Tape, longest: Size) -> Size? {
  spec shift = cookbook.shift
  proved require cookbook.follows(tape)
  claim if result is some(period) {
    first_looks_back(shift, tape.steps, period)
  } else {
    looks_away(shift, tape.steps, longest)
  }

  if longest == 0 { return none }
  var scout = tape.duplicate(), matcher = Matcher.new()
  for made in 0..longest {
    invariant cookbook.follows(scout) and scout.steps == tape.steps + made

    // The tape hasn't come back any sooner.
    invariant looks_away(shift, tape.steps, made)

    proof if not shift.lasts(scout.steps + 1) {
      ending_looks_away(cookbook, tape.steps, made, longest)
    }

    if cookbook.step(edit scout) is not :worked { return none }
    proof tapes_look_as_belts_do(cookbook, tape, scout)
    gone = (made + 1) * cookbook.recipes.alphabet.width
    if scout.size == tape.size and matcher.matches(tape.seen, scout.seen, gone) { return made + 1 }
  }

  none
}

// Finds where a loop of the given length begins, by running two tapes that are that far apart. They
// start from `earlier`, unless that's already in the loop. `inside` is any step of the loop.
fn first_repeat(
  cookbook: Cookbook,
  period: Size,
  inside: ProofOnly<Size>,
  take earlier: Tape,
) -> Ending {
  spec shift = cookbook.shift
  proved require cookbook.follows(earlier) and first_looks_back(shift, inside, period)
  claim shift.ends_with(result)

  var behind = earlier.duplicate(), ahead = earlier.duplicate()
  cookbook.replay(edit ahead, period)
  proof tapes_look_as_belts_do(cookbook, behind, ahead)
  proof if looks_back(shift, behind.steps - 1, period) {
    looks_stay_alike(cookbook, behind.steps - 1, period)
  }

  if behind.steps > 0 and behind.looks_like(ahead) {
    ahead.clear()
    behind = cookbook.start()
    ahead = behind.duplicate()
    cookbook.replay(edit ahead, period)
  }

  while not behind.looks_like(ahead) {
    invariant cookbook.follows(behind) and cookbook.follows(ahead)
    invariant ahead.steps == behind.steps + period
      and not looks_back(shift, behind.steps - 1, period)
    decreases max(inside - behind.steps, 0)

    proof tapes_look_as_belts_do(cookbook, behind, ahead)
    proof if behind.steps >= inside { looks_back_later(cookbook, inside, period, behind.steps) }
    steps = cookbook.steps_to_meet(behind, ahead)
    cookbook.replay(edit behind, steps)
    cookbook.replay(edit ahead, steps)
  }

  // The tapes look alike from here on, so they're the same once any unseen difference has left.
  alike = behind.steps
  prove shift.looks_alike(alike, alike + period)
  var first = alike
  if cookbook.handful() > 1 {
    ahead.clear()
    row = rebuild.plates(cookbook, behind, earlier.duplicate())
    if rebuild.last_difference(cookbook, row, earlier, alike + period) is some(position) {
      first += position / cookbook.handful() + 1
    }
  }

  proof if shift.chef.handful == 1 { all_are_seen(shift, alike) }

  proof loop_is_found(cookbook, inside, period, alike, first)
  if first + period <= cookbook.shift.allowance {
    :looping(first, first + period)
  } else {
    :out_of_time
  }
}
