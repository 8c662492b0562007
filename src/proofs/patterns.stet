// Why a piece can be worked whole, and why a move can't pass over a repeat.
part of patterns

// Whether the dishes come round every `cycle`.
spec fn is_cyclic(dishes: [Dish], cycle: Int) -> Bool {
  0 < cycle <= dishes.size and every i in cycle..dishes.size { dishes[i] == dishes[i - cycle] }
}

proof fn piece_is_seen_in_cycles(shift: Shift, step: Int, front: Piece, cycle: Int, count: Int) {
  spec handful = shift.chef.handful

  require front.size <= shift.size_after(step)
  require front.plates() == shift.plates_after(step)[..front.size]
  require 0 < cycle <= count and cycle * handful % front.word.size == 0
  require (count - 1) * handful < front.size and count * handful <= shift.size_after(step)

  claim count <= shift.seen_after(step).size and is_cyclic(shift.seen_after(step)[..count], cycle)
  claim every i in 0..count {
    shift.seen_after(step)[i] == letter(front.word, front.start + i * handful)
  }

  seen = shift.seen_after(step)
  prove every i in 0..count { seen[i] == letter(front.word, front.start + i * handful) }
}

proof fn cycle_is_whole_words(size: Int, handful: Int, divisor: Int) {
  require size > 0
    and handful > 0
    and divisor > 0
    and size % divisor == 0
    and handful % divisor == 0
  claim size / divisor > 0 and size / divisor * handful % size == 0
}

// Each cycle appends the same word.
proof fn cycles_spell(chef: Chef, dishes: [Dish], cycle: Int, count: Int) {
  require is_cyclic(dishes, cycle) and 0 <= count <= dishes.size

  spec word = chef.appends(dishes[..cycle])
  spec all = chef.appends(dishes[..count])
  claim all.size == count / cycle * word.size + chef.appends(dishes[..count % cycle]).size
  claim all == spelled(word, 0, all.size)

  decreases count

  if count >= cycle {
    cycles_spell(chef, dishes, cycle, count - cycle)
    prove dishes[cycle..count] == dishes[..count - cycle]
    rest = chef.appends(dishes[..count - cycle])
    prove all == word + rest
  }
}

// How much the belt has grown after some of the steps.
spec fn grown(chef: Chef, dishes: [Dish], count: Int) -> Int {
  chef.appends(dishes[..count.clamp(0, dishes.size)]).size - count * chef.handful
}

proof fn cycles_rise(chef: Chef, dishes: [Dish], cycle: Int, rise: Int, count: Int) {
  require is_cyclic(dishes, cycle) and 0 < count <= dishes.size
  require every i in 1..=cycle { grown(chef, dishes, i) <= rise }
  claim grown(chef, dishes, count)
    <= rise + max(grown(chef, dishes, cycle), 0) * ((count - 1) / cycle)
  decreases count

  if count > cycle {
    cycles_rise(chef, dishes, cycle, rise, count - cycle)
    prove dishes[cycle..count] == dishes[..count - cycle]
  }
}

proof fn cycles_have_rules(chef: Chef, dishes: [Dish], cycle: Int, count: Int) {
  require is_cyclic(dishes, cycle) and count <= dishes.size
  require every i in 0..cycle { chef.has_rule(dishes[i]) }
  claim every i in 0..count { chef.has_rule(dishes[i]) }

  if count > cycle { cycles_have_rules(chef, dishes, cycle, count - 1) }
}

// If one cycle of steps can be made, so can all that have room, and they append one pattern.
proof fn cycles_last(
  shift: Shift,
  step: Int,
  seen: [Dish],
  cycle: Int,
  rise: Int,
  count: Int,
  peak: Int,
) {
  spec chef = shift.chef

  require step >= 0 and shift.lasts(step) and is_cyclic(seen, cycle) and cycle <= count <= seen.size
  require seen.size <= shift.seen_after(step).size and seen == shift.seen_after(step)[..seen.size]
  require count * chef.handful <= shift.size_after(step)
  require every i in 0..cycle { chef.has_rule(seen[i]) }
  require every i in 1..=cycle { grown(chef, seen, i) <= rise }
  require shift.size_after(step) + rise + max(grown(chef, seen, cycle), 0) * ((count - 1) / cycle)
    <= peak
  require peak <= shift.capacity

  claim shift.lasts(step + count)
  claim shift.plates_after(step + count)
    == shift.plates_after(step)[count * chef.handful..] + chef.appends(seen[..count])
  claim every later in step + 1..=step + count { shift.size_after(later) <= peak }

  cycles_have_rules(chef, seen, cycle, count)
  prove every i in 1..=count {
    shift.size_after(step) - i * chef.handful + shift.added(step, i).size <= peak
  } by {
    cycles_rise(chef, seen, cycle, rise, i)
    prove shift.seen_after(step)[..i] == seen[..i]
    prove (i - 1) / cycle <= (count - 1) / cycle
  }

  stretch_lasts(shift, step, count)
  plates_move_up(shift, step, count)
  prove shift.seen_after(step)[..count] == seen[..count]
  prove every later in step + 1..=step + count { shift.size_after(later) <= peak } by {
    lasts_fewer(shift, later, step + count)
    plates_move_up(shift, step, later - step)
  }
}

proof fn cycles_fit(spare: Int, growth: Int, cycle: Int, count: Int) {
  require spare >= 0 and cycle > 0 and count > 0
  require growth <= 0 or count <= (spare / growth + 1) * cycle
  claim max(growth, 0) * ((count - 1) / cycle) <= spare
}

spec fn is_root(root: [Dish], plates: [Dish]) -> Bool {
  0 < root.size <= plates.size
    and plates.size % root.size == 0
    and root == plates[..root.size]
    and is_cyclic(plates, root.size)
}

proof fn root_spells(root: [Dish], plates: [Dish], count: Int) {
  require is_root(root, plates)
  claim spelled(root, 0, count) == spelled(plates, 0, count)

  prove every i in 0..count { letter(root, i) == letter(plates, i) } by {
    root_has_letter(root, plates, i % plates.size)
  }
}

proof fn root_has_letter(root: [Dish], plates: [Dish], position: Int) {
  require is_root(root, plates) and 0 <= position < plates.size
  claim plates[position] == letter(root, position)
  decreases position

  if position >= root.size { root_has_letter(root, plates, position - root.size) }
}

// Whether no step changes the belt's size by more than `most`.
spec fn changes_by(chef: Chef, most: Int) -> Bool {
  most >= 1 and every dish: Dish {
    if chef.has_rule(dish) { -most <= chef.rule(dish).size - chef.handful <= most }
  }
}

proof fn size_changes_slowly(shift: Shift, most: Int, step: Int, count: Int) {
  require changes_by(shift.chef, most) and step >= 0 and count >= 0
  claim -most * count <= shift.size_after(step + count) - shift.size_after(step) <= most * count

  if count > 0 { size_changes_slowly(shift, most, step, count - 1) }
}

// Whether the belt doesn't have these plates in fewer than `count` more steps.
spec fn avoids(shift: Shift, step: Int, plates: [Dish], count: Int) -> Bool {
  every later in step + 1..step + count {
    not shift.lasts(later) or shift.plates_after(later) != plates
  }
}

proof fn avoids_by_size(shift: Shift, most: Int, step: Int, plates: [Dish], count: Int) {
  require changes_by(shift.chef, most) and step >= 0
  require count == (shift.size_after(step) - plates.size).abs() / most
  claim avoids(shift, step, plates, count)

  prove every later in step + 1..step + count { shift.size_after(later) != plates.size } by {
    size_changes_slowly(shift, most, step, later - step)
  }
}

spec fn repeats_exactly(plates: [Dish], period: Int, count: Int) -> Bool {
  count >= 0
    and repeats_until(plates, period, count)
    and (count == plates.size or count >= period and plates[count] != plates[count - period])
}

proof fn avoids_by_front(
  shift: Shift,
  step: Int,
  plates: [Dish],
  period: Int,
  repeating: Int,
  wanted: Int,
  count: Int,
) {
  spec handful = shift.chef.handful

  require step >= 0 and repeats_exactly(shift.plates_after(step), period, repeating)
  require repeats_exactly(plates, period, wanted)
  require if wanted < repeating {
    (count - 1) * handful < repeating - wanted
  } else {
    count == 1 or repeating < shift.size_after(step) and (count - 1) * handful <= repeating - period
  }

  claim avoids(shift, step, plates, count)

  prove every later in step + 1..step + count {
    not shift.lasts(later) or shift.plates_after(later) != plates
  } by {
    plates_move_up(shift, step, later - step)
  }
}
