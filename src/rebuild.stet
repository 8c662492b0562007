// Gets a whole belt back from a packed run, to write it out or to compare it with a row. A tape
// only has the plates that the chef sees, so the steps that appended them all are made again.
import ./alphabet { codes_read_back, knows_every_plate }
import ./bits { number_of }
import ./menu { Dish }
import ./packed { large_table_bits }
import ./recipes { recipe_is_rule }
import ./row { Difference, Row, begin_alike, is_first_difference, last_unlike }
import ./shift {
  Shift, all_are_seen, lasts_fewer, one_more_is_added, plates_move_up, went_differently,
}
import ./tape { Cookbook, Tape, seen_moves_up }

part proofs/rebuild

// Returns the plates after some steps that the run is known to make.
pub fn row_after(shift: Shift, steps: Size) -> Row {
  claim result.plates() == shift.plates_after(steps)

  var cookbook = Cookbook.new(shift)
  cookbook.prepare_leaps(large_table_bits)
  cookbook.prepare_sweeps()
  earlier = skip_ahead(cookbook, cookbook.start(), steps)
  var tape = earlier.duplicate()
  cookbook.replay(edit tape, steps - earlier.steps)
  plates(cookbook, tape, earlier)
}

// This is `row.first_difference(row_after(shift, steps))`, but it holds one tape, and writes no
// belt out.
pub fn difference_after(shift: Shift, steps: Size, row: Row) -> Difference? {
  claim is_first_difference(result, row.plates(), shift.plates_after(steps))

  var cookbook = Cookbook.new(shift)
  cookbook.prepare_leaps(large_table_bits)
  cookbook.prepare_sweeps()
  var tape = skip_ahead(cookbook, cookbook.start(), steps)
  compare(cookbook, row, edit tape, steps).first
}

// Returns all of the tape's plates, seen or not, by making the steps that appended them again.
// `earlier` is another tape from the same run, which saves starting over if it's early enough.
// It takes both tapes, so that only one is left by the time the plates are written out.
pub fn plates(cookbook: Cookbook, take tape: Tape, take earlier: Tape) -> Row {
  spec shift = cookbook.shift
  proved require cookbook.follows(tape) and cookbook.follows(earlier)
  claim result.plates() == shift.plates_after(old tape.steps)

  if cookbook.handful() == 1 {
    earlier.clear()
    proof all_are_seen(shift, tape.steps)
    return Row.of(List.filled_by(tape.size, position => cookbook.dish_at(tape, position)))
  }

  (steps, size) = (tape.steps, tape.size)
  tape.clear()
  var behind = skip_ahead(cookbook, earlier, steps)
  spec from = behind.steps
  appended = replay_appending(cookbook, edit behind, steps, size)

  // If those are too few, the rest are what's left of the order.
  prove from == 0 or shift.size_after(from) <= (steps - from) * shift.chef.handful
  var row = if appended.size < size { cookbook.shift.order.duplicate() } else { Row.new() }
  row.append_plates(appended)
  row.remove(row.size - size)
  row
}

// These are as in `Row.first_difference` and `Row.last_difference`, but `last` is only right for
// rows of one size.
pub data Differences { first: Difference?, last: Size? }

// Compares a row with the plates after step `end`. It works a tape from `skip_ahead` up to that
// step, and compares each plate as it's appended, so that a second belt is never written out.
pub fn compare(cookbook: Cookbook, row: Row, edit tape: Tape, end: Size) -> Differences {
  spec shift = cookbook.shift
  spec mine = row.plates()
  spec theirs = shift.plates_after(end)
  proved require cookbook.follows(tape)
  proved require tape.steps == 0 or tape.steps + shift.seen_after(tape.steps).size <= end
  claim cookbook.follows(tape) and tape.steps == end
  claim is_first_difference(result.first, mine, theirs)
  claim if mine.size == theirs.size {
    (result.last else -1) == last_unlike(mine, theirs, mine.size)
  }

  // That the run gets so far is only known once the tape has.
  spec is_comparable = shift.lasts(end) and mine.size == theirs.size
  var first: Difference? = none, last: Size? = none

  // Where the next new plate will be after step `end`. If that's below 0, it will have left.
  var position = tape.size - (end - tape.steps) * cookbook.handful()
  if position > 0 {
    // That many plates at the front are what's left of the order.
    prove tape.steps == 0 and position == landing(shift, 0, end)
    proof if shift.lasts(end) { order_lands(shift, end, position, mine) }
    var order = copy cookbook.shift.order
    order.remove(order.size - position)
    last = row.last_difference(order)
    if row.first_difference(order) is some(found) and found.position < position { first = found }
  }

  var rest = row.strides(1, from: max(position, 0))
  while tape.steps < end {
    // The row has been compared up to `position`, and `rest` goes on from there.
    invariant cookbook.follows(tape) and tape.steps <= end and rest.is_over(mine, 1)
    invariant if shift.lasts(end) {
      position == landing(shift, tape.steps, end)
        and is_first_so_far(first, mine, theirs, position)
        and (first is not none or rest.position() == max(position, 0))
    }

    invariant if is_comparable {
      position <= mine.size
        and rest.position() == max(position, 0)
        and (last else -1) == last_unlike(mine, theirs, max(position, 0))
    }

    decreases end - tape.steps

    proof if shift.lasts(end) { rule_lands(shift, tape.steps, end) }
    if not cookbook.sees(tape, 0) { panic(went_differently) }
    rule = cookbook.shift.chef.rules.get(cookbook.dish_at(tape, 0)) else panic(went_differently)
    for index, dish in rule.plates {
      invariant if shift.lasts(end) {
        position == landing(shift, tape.steps, end) + index
          and is_first_so_far(first, mine, theirs, position)
          and (first is not none or rest.position() == max(position, 0))
      }

      invariant if is_comparable {
        rest.position() == max(position, 0)
          and (last else -1) == last_unlike(mine, theirs, max(position, 0))
      }

      if position >= 0 {
        got = rest.next()
        if got != dish {
          if first is none { first = Difference { position, got, wanted: dish } }
          last = position
        }
      }

      position += 1
    }

    if cookbook.step(edit tape) is not :worked { panic(went_differently) }
  }

  if first is none and row.size > tape.size {
    first = Difference { position: tape.size, got: row.get(tape.size), wanted: none }
  }

  Differences { first, last }
}

// Returns a late tape whose plates have all left by step `end`, or else the first tape.
pub fn skip_ahead(cookbook: Cookbook, take earlier: Tape, end: Size) -> Tape {
  spec shift = cookbook.shift
  proved require cookbook.follows(earlier)
  claim cookbook.follows(result)
  claim result.steps == 0 or result.steps + shift.seen_after(result.steps).size <= end

  is_early_enough = earlier.steps == 0 or earlier.steps + cookbook.lap(earlier) <= end
  var behind = if is_early_enough { earlier } else { cookbook.start() }
  most_seen = max(cookbook.recipes.longest.ceil_div(cookbook.handful()), 1)
  loop {
    invariant cookbook.follows(behind)
    decreases end - behind.steps

    steps = (end - behind.steps - cookbook.lap(behind)) / most_seen
    if steps <= 0 { return behind }
    cookbook.replay(edit behind, steps)
    proof laps_grow_slowly(cookbook, behind.steps - steps, steps, most_seen)
  }
}

// Works the tape up to step `end`, and returns all the plates that are appended on the way. They
// come to about `size`, which is reserved at once, since a list that grows takes more room.
fn replay_appending(cookbook: Cookbook, edit tape: Tape, end: Size, size: Size) -> List<Dish> {
  spec shift = cookbook.shift
  spec from = old tape.steps
  proved require cookbook.follows(tape) and tape.steps <= end and shift.lasts(end)
  claim has_appended(shift, from, end, result)

  var appended = List<Dish>()
  appended.reserve_exact(size + cookbook.recipes.longest + 2 * cookbook.handful())
  while tape.steps < end {
    // The belt is always what's left of the first one and the plates that were appended since.
    invariant has_appended(shift, from, tape.steps, appended)
    decreases end - tape.steps

    proof lasts_fewer(shift, tape.steps + 1, end)
    proof one_more_is_appended(shift, from, tape.steps, appended)
    rule = cookbook.shift.chef.rules.get(cookbook.dish_at(tape, 0)) else panic(went_differently)
    appended.extend(rule.plates)
    if cookbook.step(edit tape) is not :worked { panic(went_differently) }
  }

  appended
}
