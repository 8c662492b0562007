// How a tape follows its shift's plates.
part of tape

pub proof fn seen_moves_up(recipes: Recipes, shift: Shift, step: Int, count: Int) {
  require identical(recipes.chef, shift.chef) and step >= 0 and count >= 0
  require shift.lasts(step + count) and count * recipes.handful <= shift.size_after(step)

  spec lacking = recipes.lacking_after(0, shift.size_after(step))
  spec added = shift.added(step, count)
  claim count <= shift.seen_after(step).size
  claim shift.seen_after(step + count)
    == shift.seen_after(step)[count..] + shift.chef.seen(added, lacking)
  claim recipes.lacking_after(0, shift.size_after(step + count))
    == recipes.lacking_after(lacking, added.size)

  plates = shift.plates_after(step)
  gone = count * recipes.handful
  plates_move_up(shift, step, count)
  prove recipes.lacking_after(0, gone) == 0
  encoded_joins(recipes, plates[..gone], plates[gone..], 0)
  prove shift.chef.seen(plates[..gone], 0).size == count
  lacking_adds_up(recipes, 0, gone, plates.size - gone)
  encoded_joins(recipes, plates[gone..], added, 0)
  lacking_adds_up(recipes, 0, plates.size - gone, added.size)
}

proof fn codes_move_up(cookbook: Cookbook, tape: Tape, count: Int) {
  spec shift = cookbook.shift
  spec recipes = cookbook.recipes

  require cookbook.follows(tape) and count >= 0
  require shift.lasts(tape.steps + count) and count * recipes.handful <= tape.size

  spec added = shift.added(tape.steps, count)
  claim count * recipes.alphabet.width <= tape.seen.items().size
  claim recipes.encoded(shift.plates_after(tape.steps + count), 0)
    == tape.seen.items()[count * recipes.alphabet.width..] + recipes.encoded(added, tape.lacking)
  claim recipes.lacking_after(0, shift.size_after(tape.steps + count))
    == recipes.lacking_after(tape.lacking, added.size)

  seen_moves_up(recipes, shift, tape.steps, count)
  seen = shift.seen_after(tape.steps)
  packed_splits(recipes.alphabet, seen, count)
  packed_joins(recipes.alphabet, seen[count..], shift.chef.seen(added, tape.lacking))
}

proof fn lacking_turns(recipes: Recipes, lacking: Int, size: Int) {
  require 0 <= lacking < recipes.handful and size >= 0

  spec extra = size % recipes.handful
  claim recipes.lacking_after(lacking, size)
    == lacking + Int(lacking < extra) * recipes.handful - extra
}

proof fn quick_rules_add_little(shift: Shift, step: Int, count: Int, longest: Int) {
  require 0 <= count <= shift.seen_after(step).size
  require every i in 0..count { shift.chef.rule(shift.seen_after(step)[i]).size <= longest }
  claim shift.added(step, count).size <= count * longest

  if count > 0 { quick_rules_add_little(shift, step, count - 1, longest) }
}

// Steps that a table has made are the shift's next ones, if they were sure to have room.
proof fn table_follows(cookbook: Cookbook, tape: Tape, count: Int, after: [Bool], lacking: Int) {
  spec shift = cookbook.shift
  spec recipes = cookbook.recipes
  spec width = recipes.alphabet.width

  require cookbook.follows(tape) and count >= 0 and count * recipes.handful <= tape.size
  require count * (recipes.longest_quick - recipes.handful) <= shift.capacity - tape.size
  require recipes.has_worked(tape.seen.items(), tape.lacking, count * width, after, lacking)

  spec size = shift.size_after(tape.steps + count)
  claim shift.lasts(tape.steps + count) and lacking == recipes.lacking_after(0, size)
  claim after == recipes.encoded(shift.plates_after(tape.steps + count), 0)
  claim size == after.size / width * recipes.handful - lacking

  seen = shift.seen_after(tape.steps)
  input = tape.seen.items()[..count * width]
  packed_splits(recipes.alphabet, seen, count)
  knows_every_plate(recipes.alphabet, shift, tape.steps)
  packed_reads_back(recipes.alphabet, seen[..count])
  prove recipes.alphabet.unpacked(input) == seen[..count]

  prove tape.size <= shift.capacity
  prove every i in 1..=count {
    tape.size - i * recipes.handful + shift.added(tape.steps, i).size <= shift.capacity
  } by {
    quick_rules_add_little(shift, tape.steps, i, recipes.longest_quick)
  }

  stretch_lasts(shift, tape.steps, count)
  codes_move_up(cookbook, tape, count)
  prove recipes.plates_for(input) == shift.added(tape.steps, count)
  handfuls_are_whole(recipes, shift.plates_after(tape.steps + count), 0)
  prove after.size / width == shift.seen_after(tape.steps + count).size
}

proof fn same_codes_are_same_dishes(cookbook: Cookbook, a: Tape, b: Tape, count: Int) {
  spec mine = cookbook.shift.seen_after(a.steps)
  spec theirs = cookbook.shift.seen_after(b.steps)

  require cookbook.follows(a) and cookbook.follows(b) and 0 <= count <= min(mine.size, theirs.size)
  require every at in 0..min(a.seen.items().size, b.seen.items().size) {
    a.seen.items()[at] == b.seen.items()[at]
  }

  claim mine[..count] == theirs[..count]

  alphabet = cookbook.recipes.alphabet
  knows_every_plate(alphabet, cookbook.shift, a.steps)
  knows_every_plate(alphabet, cookbook.shift, b.steps)
  packed_splits(alphabet, mine, count)
  packed_splits(alphabet, theirs, count)
  prove a.seen.items()[..count * alphabet.width] == b.seen.items()[..count * alphabet.width]
  packed_reads_back(alphabet, mine[..count])
  packed_reads_back(alphabet, theirs[..count])
}

// Tapes are alike just if the chef will see the same dishes on their belts.
pub proof fn tapes_look_as_belts_do(cookbook: Cookbook, a: Tape, b: Tape) {
  require cookbook.follows(a) and cookbook.follows(b)
  claim a.is_like(b) == cookbook.shift.looks_alike(a.steps, b.steps)

  if a.is_like(b) {
    same_codes_are_same_dishes(cookbook, a, b, cookbook.shift.seen_after(a.steps).size)
  }
}

proof fn difference_moves_up(cookbook: Cookbook, a: Tape, b: Tape, offset: Int) {
  spec shift = cookbook.shift
  spec count = offset / cookbook.recipes.alphabet.width

  require cookbook.follows(a) and cookbook.follows(b) and a.steps <= b.steps
  require 0 <= offset < min(a.seen.items().size, b.seen.items().size)
  require a.seen.items()[offset] != b.seen.items()[offset]

  claim not shift.lasts(b.steps + count) or not shift.looks_alike(a.steps + count, b.steps + count)

  if shift.lasts(b.steps + count) {
    alphabet = cookbook.recipes.alphabet
    (mine, theirs) = (shift.seen_after(a.steps), shift.seen_after(b.steps))
    prove count < min(mine.size, theirs.size)
    prove count * shift.chef.handful <= min(a.size, b.size)
    lasts_fewer(shift, a.steps + count, b.steps + count)
    codes_move_up(cookbook, a, count)
    codes_move_up(cookbook, b, count)
    at = offset - count * alphabet.width
    prove cookbook.recipes.encoded(shift.plates_after(a.steps + count), 0)[at]
      == a.seen.items()[offset]
    prove cookbook.recipes.encoded(shift.plates_after(b.steps + count), 0)[at]
      == b.seen.items()[offset]
  }
}

proof fn sizes_stay_apart(cookbook: Cookbook, a: Tape, b: Tape, count: Int) {
  spec shift = cookbook.shift

  require cookbook.follows(a) and cookbook.follows(b) and a.steps <= b.steps and a.size != b.size
  require every at in 0..min(a.seen.items().size, b.seen.items().size) {
    a.seen.items()[at] == b.seen.items()[at]
  }

  require count == 0
    or 0 < count < min(shift.seen_after(a.steps).size, shift.seen_after(b.steps).size)

  claim not shift.lasts(b.steps + count) or not shift.looks_alike(a.steps + count, b.steps + count)

  if shift.lasts(b.steps + count) {
    same_codes_are_same_dishes(cookbook, a, b, count)
    lasts_fewer(shift, a.steps + count, b.steps + count)
    plates_move_up(shift, a.steps, count)
    plates_move_up(shift, b.steps, count)
  }
}
