// Gets a whole belt back from a packed run, to write it out or to compare it with a row. A tape
// only has the plates that the chef sees, so the steps that appended them all are made again.
import ./alphabet { codes_read_back, knows_every_plate }
import ./bits { number_of }
import ./menu { Dish }
import ./recipes { recipe_is_rule }
import ./row { Difference, Row, begin_alike, is_first_difference, last_unlike }
import ./shift {
  Shift, all_are_seen, lasts_fewer, one_more_is_added, plates_move_up, went_differently,
}
import ./tape { Cookbook, Tape, large_table_bits, seen_moves_up }

part proofs/rebuild

// Returns the plates after some steps that the run is known to make.
pub fn row_after(shift: Shift, steps: Size) -> Row {
  claim result.plates() == shift.plates_after(steps)

  cookbook = Cookbook.with_tables(shift, large_table_bits)
  earlier = skip_ahead(cookbook, cookbook.start(), steps)
  var tape = earlier.duplicate()
  cookbook.replay(edit tape, steps - earlier.steps)
  plates(cookbook, tape, earlier)
}

// Returns all of the tape's plates, seen or not, by making the steps that appended them again.
// `earlier` is another tape from the same run, which saves starting over if it's early enough.
// It takes both tapes, so that only one is left by the time the plates are written out.
pub fn plates(cookbook: Cookbook, take tape: Tape, take earlier: Tape) -> Row {
  spec shift = cookbook.shift
  proved require cookbook.follows(tape) and cookbook.follows(earlier)
  claim result.plates() == shift.plates_after(old tape.steps)

  if cookbook.handful() == 1 {
    earlier.clear()
    proof all_are_seen(shift, tape.steps)
    return Row.of(List.filled_by(tape.size, position => cookbook.dish_at(tape, position)))
  }

  (steps, size) = (tape.steps, tape.size)
  tape.clear()
  var behind = skip_ahead(cookbook, earlier, steps)
  spec from = behind.steps
  appended = replay_appending(cookbook, edit behind, steps, size)

  // If those are too few, the rest are what's left of the order.
  prove from == 0 or shift.size_after(from) <= (steps - from) * shift.chef.handful
  var row = if appended.size < size {
    cookbook.shift.order.followed_by(appended)
  } else {
    Row.of(appended)
  }

  row.remove(row.size - size)
  row
}

// This is `row.first_difference(row_after(shift, end))`. It holds one tape, and compares each plate
// as it's appended, so that a second belt is never written out.
pub fn difference_after(shift: Shift, end: Size, row: Row) -> Difference? {
  spec mine = row.plates()
  spec theirs = shift.plates_after(end)
  claim is_first_difference(result, mine, theirs)

  cookbook = Cookbook.with_tables(shift, large_table_bits)
  var tape = skip_ahead(cookbook, cookbook.start(), end), first: Difference? = none
  var position = next_landing(cookbook, tape, end)
  if position > 0 {
    proof if shift.lasts(end) { order_lands(shift, end, position, mine) }
    if row.first_difference(end_of_order(shift, position)) is some(found)
        and found.position < position {
      first = found
    }
  }

  var rest = row.strides(1, from: max(position, 0))
  while tape.steps < end {
    // The row has been compared up to `position`, and `rest` goes on from there. That the run gets
    // as far as `end` is only known once the tape has.
    invariant cookbook.follows(tape) and tape.steps <= end and rest.is_over(mine, 1)
    invariant if shift.lasts(end) {
      position == landing(shift, tape.steps, end)
        and is_first_so_far(first, mine, theirs, position)
        and (first is not none or rest.position() == max(position, 0))
    }

    decreases end - tape.steps

    proof if shift.lasts(end) { rule_lands(shift, tape.steps, end) }
    if not cookbook.sees(tape, 0) { panic(went_differently) }
    for index, dish in next_plates(cookbook, tape) {
      invariant if shift.lasts(end) {
        position == landing(shift, tape.steps, end) + index
          and is_first_so_far(first, mine, theirs, position)
          and (first is not none or rest.position() == max(position, 0))
      }

      if position >= 0 {
        got = rest.next()
        if got != dish and first is none { first = Difference { position, got, wanted: dish } }
      }

      position += 1
    }

    replay_step(cookbook, edit tape)
  }

  if first is none and row.size > tape.size {
    first = Difference { position: tape.size, got: row.get(tape.size), wanted: none }
  }

  first
}

// This is `row.last_difference` with the plates after step `end`, which have to be as many as the
// row's. It doesn't write them out either. `earlier` is as in `plates`.
pub fn last_difference(cookbook: Cookbook, row: Row, take earlier: Tape, end: Size) -> Size? {
  spec shift = cookbook.shift
  spec mine = row.plates()
  spec theirs = shift.plates_after(end)
  proved require cookbook.follows(earlier) and shift.lasts(end) and mine.size == theirs.size
  claim (result else -1) == last_unlike(mine, theirs, mine.size)

  var tape = skip_ahead(cookbook, earlier, end), last: Size? = none
  var position = next_landing(cookbook, tape, end)
  if position > 0 {
    proof order_lands(shift, end, position, mine)
    last = row.last_difference(end_of_order(cookbook.shift, position))
  }

  var rest = row.strides(1, from: max(position, 0))
  while tape.steps < end {
    // The row has been compared up to `position`, and `last` is its last difference so far.
    invariant position == landing(shift, tape.steps, end) and position <= mine.size
    invariant (last else -1) == last_unlike(mine, theirs, max(position, 0))
    decreases end - tape.steps

    proof rule_lands(shift, tape.steps, end)
    for index, dish in next_plates(cookbook, tape) {
      invariant position == landing(shift, tape.steps, end) + index
      invariant rest.position() == max(position, 0)
      invariant (last else -1) == last_unlike(mine, theirs, max(position, 0))

      if position >= 0 and rest.next() != dish { last = position }
      position += 1
    }

    replay_step(cookbook, edit tape)
  }

  last
}

// Returns where the tape's next new plate will be after step `end`. If that's below 0, it will have
// left. If it's above, the plates in front of it are what's left of the order.
inline fn next_landing(cookbook: Cookbook, tape: Tape, end: Size) -> Int {
  proved require cookbook.follows(tape)
  claim result == landing(cookbook.shift, tape.steps, end)

  tape.size - (end - tape.steps) * cookbook.handful()
}

// Returns the order's last `count` plates.
fn end_of_order(shift: Shift, count: Size) -> Row {
  require count <= shift.order.size
  claim result.plates() == shift.order.plates()[shift.order.size - count..]

  var order = copy shift.order
  order.remove(order.size - count)
  order
}

// Returns a late tape whose plates have all left by step `end`, or else the first tape.
fn skip_ahead(cookbook: Cookbook, take earlier: Tape, end: Size) -> Tape {
  spec shift = cookbook.shift
  proved require cookbook.follows(earlier)
  claim cookbook.follows(result)
  claim result.steps == 0 or result.steps + shift.seen_after(result.steps).size <= end

  is_early_enough = earlier.steps == 0 or earlier.steps + cookbook.lap(earlier) <= end
  var behind = if is_early_enough { earlier } else { cookbook.start() }
  most_seen = max(cookbook.recipes.longest.ceil_div(cookbook.handful()), 1)
  loop {
    invariant cookbook.follows(behind)
    decreases end - behind.steps

    steps = (end - behind.steps - cookbook.lap(behind)) / most_seen
    if steps <= 0 { return behind }
    cookbook.replay(edit behind, steps)
    proof laps_grow_slowly(cookbook, behind.steps - steps, steps, most_seen)
  }
}

// Works the tape up to step `end`, and returns all the plates that are appended on the way. They
// come to about `size`, which is reserved at once, since a list that grows takes more room.
fn replay_appending(cookbook: Cookbook, edit tape: Tape, end: Size, size: Size) -> List<Dish> {
  spec shift = cookbook.shift
  spec from = old tape.steps
  proved require cookbook.follows(tape) and tape.steps <= end and shift.lasts(end)
  claim has_appended(shift, from, end, result)

  var appended = List<Dish>()
  appended.reserve_exact(size + cookbook.recipes.longest + 2 * cookbook.handful())
  while tape.steps < end {
    // The belt is always what's left of the first one and the plates that were appended since.
    invariant has_appended(shift, from, tape.steps, appended)
    decreases end - tape.steps

    proof lasts_fewer(shift, tape.steps + 1, end)
    proof one_more_is_appended(shift, from, tape.steps, appended)
    appended.extend(next_plates(cookbook, tape))
    replay_step(cookbook, edit tape)
  }

  appended
}

// Returns the plates that the tape's next step appends.
inline fn next_plates(cookbook: Cookbook, tape: Tape) -> [Dish] {
  spec shift = cookbook.shift
  proved require cookbook.follows(tape) and shift.seen_after(tape.steps).size > 0
  claim result == shift.chef.rule(shift.seen_after(tape.steps)[0])

  rule = cookbook.shift.chef.rules.get(cookbook.dish_at(tape, 0)) else panic(went_differently)
  rule.plates
}

// This is `Cookbook.replay` for a single step, which is too few for its tables.
inline fn replay_step(cookbook: Cookbook, edit tape: Tape) {
  proved require cookbook.follows(tape)
  claim cookbook.follows(tape) and tape.steps == old tape.steps + 1

  if cookbook.step(edit tape) is not :worked { panic(went_differently) }
}
