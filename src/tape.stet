// A packed belt. The chef only ever looks at the first plate of a handful, so a tape keeps just
// those, each as a code of a few bits. The others can be worked out again when they're needed.
import ./alphabet {
  CodeWidth, codes_read_back, knows_every_plate, packed_has_code, packed_joins, packed_reads_back,
  packed_splits,
}
import ./belt { Capacity }
import ./bits { Bits, bits_join, has_one_number, holds, max_bits }
import ./chef { Handful, Step }
import ./leaps { Leaps }
import ./menu { Dish }
import ./recipes {
  Recipes, encoded_joins, handfuls_are_whole, lacking_adds_up, recipe_has_codes, recipe_is_rule,
}
import ./row { Strides }
import ./shift {
  Shift, handfuls_are_seen, lasts_fewer, one_more_is_added, plates_move_up, stretch_lasts,
  went_differently,
}
import ./sweeps { Sweeps, word_bits }

part proofs/tape

// A table of leaps has up to 2 to the power of one of these slots.
pub const small_table_bits = 10
pub const large_table_bits = 14

// This bounds the room that a tape sets aside for new codes.
const max_steps_at_once = 16_384

// A sweep for fewer words than this is slower than leaps are.
const fewest_words = 3

// When no leap can be made, this many single steps come before the next try.
const steps_between_leaps = 16

// `seen` has the codes of the plates at 0, 1, 2 … handfuls from the front. `lacking` is how many
// plates the last handful is short of, so that many new ones will go on before one that's seen.
pub unique type Tape {
  pub readonly seen: Bits,
  pub readonly lacking: Size,
  pub readonly size: Size,
  pub readonly steps: Size,
}

// All that's needed to work a shift's tapes.
pub type Cookbook {
  pub readonly shift: read Shift,
  pub readonly recipes: Recipes,
  capacity: Capacity,
  leaps: Leaps? = none,
  sweeps: Sweeps? = none,
}
  claim identical(@recipes.chef, @shift.chef) and @recipes.alphabet.is_for(@shift)
  claim @capacity == @shift.capacity
  claim if @leaps is some(leaps) { leaps.is_for(@recipes) }
  claim if @sweeps is some(sweeps) { sweeps.is_for(@recipes) }

// Whether the tape has the codes of just the plates that the chef would see on a plain belt, in
// their order.
pub spec fn Cookbook.follows(self, tape: Tape) -> Bool {
  @shift.lasts(tape.steps)
    and tape.size == @shift.size_after(tape.steps)
    and tape.lacking == @recipes.lacking_after(0, tape.size)
    and tape.seen.is_valid()
    and tape.seen.items() == @recipes.encoded(@shift.plates_after(tape.steps), 0)
}

pub fn Cookbook.new(shift: Shift) -> Cookbook {
  claim identical(result.shift, shift)

  Cookbook { shift, recipes: Recipes.new(shift), capacity: shift.capacity }
}

// This is `new`, with leaps and with any sweeps that the rules allow.
pub fn Cookbook.with_tables(shift: Shift, table_bits: Size) -> Cookbook {
  claim identical(result.shift, shift)

  var cookbook = Cookbook.new(shift)
  cookbook.prepare_leaps(table_bits)
  cookbook.prepare_sweeps()
  cookbook
}

pub inline fn Cookbook.handful(self) -> Handful { @recipes.handful }

inline fn Cookbook.width(self) -> CodeWidth { @recipes.alphabet.width }

// Returns the tape that has the shift's order.
pub fn Cookbook.start(self) -> Tape {
  claim @follows(result) and result.steps == 0

  size = @shift.order.size
  var seen = Bits.new(), plates = @shift.order.strides(@handful())
  seen.make_room(size.ceil_div(@handful()) * @width())
  spec all = @shift.seen_after(0)
  var left = size.ceil_div(@handful())
  prove left == all.size
  while left > 0 {
    spec done = all.size - left

    invariant seen.is_valid() and seen.items() == @recipes.alphabet.packed(all[..done])
    decreases left

    count = min(left, max_bits / @width())
    proof packed_joins(@recipes.alphabet, all[..done], all[done..done + count])
    seen.push(@next_codes(edit plates, proof_only(done), count), count * @width())
    left -= count
  }

  Tape { seen, lacking: (-size).floor_mod(@handful()), size, steps: 0 }
}

// Whether the next plate is the one that the chef will look at after this many steps.
spec fn Cookbook.is_before(self, plates: Strides, steps: Int) -> Bool {
  plates.is_over(@shift.order.plates(), @handful()) and plates.position() == steps * @handful()
}

// Returns the codes for the order's next `count` plates that will be seen, in one number.
inline fn Cookbook.next_codes(
  self,
  edit plates: Strides,
  done: ProofOnly<Size>,
  count: Size,
) -> u64 {
  spec all = @shift.seen_after(0)
  proved require @is_before(plates, done)
    and done + count <= all.size
    and count * @width() <= max_bits
  claim @is_before(plates, done + count)
  claim holds(result, @recipes.alphabet.packed(all[done..done + count]))

  alphabet = @recipes.alphabet
  var codes: u64 = 0
  for index in 0..count {
    invariant @is_before(plates, done + index)
      and holds(codes, alphabet.packed(all[done..done + index]))

    dish = plates.next() else panic("the order has a plate for each handful")
    prove dish == all[done + index] and (index + 1) * alphabet.width <= max_bits
    proof packed_joins(alphabet, all[done..done + index], [dish])
    code = alphabet.code(dish)
    proof bits_join(codes, index * alphabet.width, code, alphabet.width)
    codes |= code <<% (index * alphabet.width)
  }

  codes
}

// Returns the code that the chef will look at after this many more steps.
inline fn Cookbook.code_at(self, tape: Tape, steps: Size) -> Size {
  proved require @follows(tape) and steps < @shift.seen_after(tape.steps).size
  claim @recipes.alphabet.dishes.get(result) == @shift.seen_after(tape.steps)[steps]

  spec seen = @shift.seen_after(tape.steps)
  proof packed_has_code(@recipes.alphabet, seen, steps)
  proof knows_every_plate(@recipes.alphabet, @shift, tape.steps)
  proof codes_read_back(@recipes.alphabet, seen[steps])
  code = tape.seen.read(steps * @width(), @width())
  proof has_one_number(code, @recipes.alphabet.code_bits(seen[steps]))
  Int(code)
}

// Returns the dish that the chef will look at after this many more steps.
pub inline fn Cookbook.dish_at(self, tape: Tape, steps: Size) -> Dish {
  proved require @follows(tape) and steps < @shift.seen_after(tape.steps).size
  claim result == @shift.seen_after(tape.steps)[steps]

  @recipes.alphabet.dishes[@code_at(tape, steps)]
}

// How many of the tape's plates the chef will look at. After that many steps, they have all left.
pub inline fn Cookbook.lap(self, tape: Tape) -> Size {
  proved require @follows(tape)
  claim result == @shift.seen_after(tape.steps).size

  (tape.size + tape.lacking) / @handful()
}

// This is `steps < lap`, without the division.
pub inline fn Cookbook.sees(self, tape: Tape, steps: Size) -> Bool {
  proved require @follows(tape)
  claim result == (steps < @shift.seen_after(tape.steps).size)

  steps * @width() < tape.seen.size()
}

pub fn Cookbook.is_done(self, tape: Tape) -> Bool {
  proved require @follows(tape)
  claim result == @shift.chef.stops_at(@shift.plates_after(tape.steps))

  if tape.size < @handful() { return true }
  code = @code_at(tape, 0)
  @recipes.by_code[code] is none
}

// Whether a step's result is what the plain belt would give, if the tape is as it was left.
pub spec fn Cookbook.explains(self, step: Step, tape: Tape) -> Bool {
  @follows(tape) and match step {
    :worked => true
    :stopped => @shift.chef.stops_at(@shift.plates_after(tape.steps))
    :overflowed => @shift.size_after(tape.steps + 1) > @shift.capacity
  }
}

// This is `Chef.step` for a tape.
pub inline fn Cookbook.step(self, edit tape: Tape) -> Step {
  proved require @follows(tape)
  claim @explains(result, tape) and tape.steps == old tape.steps + Int(result is :worked)

  if tape.size < @handful() { return :stopped }
  code = @code_at(tape, 0)
  proof recipe_is_rule(@recipes, code)
  recipe = @recipes.by_code[code] else return :stopped
  if tape.size - @handful() + recipe.size > @capacity { return :overflowed }

  spec rule = @shift.chef.rule(@shift.plates_after(tape.steps)[0])
  proof one_more_is_added(@shift, tape.steps, 0)
  prove @shift.lasts(tape.steps + 1) and @shift.added(tape.steps, 1) == rule
  proof codes_move_up(self, tape, 1)
  proof recipe_has_codes(@recipes, code, recipe, tape.lacking)
  proof lacking_turns(@recipes, tape.lacking, recipe.size)
  (from, count) = @recipes.place(recipe, tape.lacking)
  tape.seen.drop(@width())
  tape.seen.extend(@recipes.appended, from, count)
  tape.lacking += Int(tape.lacking < recipe.extra) * @handful() - recipe.extra
  tape.size += recipe.size - @handful()
  tape.steps += 1
  :worked
}

// Makes this many steps, unless the run ends first.
pub simd fn Cookbook.advance(self, edit tape: Tape, steps: Size) -> Step {
  proved require @follows(tape)
  claim @explains(result, tape) and old tape.steps <= tape.steps <= old tape.steps + steps
  claim (result is :worked) == (tape.steps == old tape.steps + steps)

  end = tape.steps + steps
  while tape.steps < end {
    decreases end - tape.steps

    if @hurry(edit tape, end - tape.steps) { continue }
    spec from = tape.steps
    for made in 0..min(end - tape.steps, steps_between_leaps) {
      invariant @follows(tape) and tape.steps == from + made

      step = @step(edit tape)
      if step is not :worked { return step }
    }
  }

  :worked
}

// Makes steps that the run is known to make.
pub fn Cookbook.replay(self, edit tape: Tape, steps: Size) {
  proved require @follows(tape)
  claim @follows(tape) and tape.steps == old tape.steps + steps

  if @advance(edit tape, steps) is not :worked { panic(went_differently) }
}

// Returns how many steps, up to `max_steps`, surely have a handful to take and room for their
// plates, if a table can make them.
inline fn Cookbook.sure_steps(self, tape: Tape, max_steps: Size) -> Size {
  proved require tape.size <= @capacity
  claim result <= min(max_steps, max_steps_at_once) and result * @recipes.handful <= tape.size
  claim result * (@recipes.longest_quick - @recipes.handful) <= @capacity - tape.size

  steps = min(min(max_steps, max_steps_at_once), tape.size / @handful())
  growth = @recipes.longest_quick - @handful()
  if steps * growth > @capacity - tape.size { (@capacity - tape.size) / growth } else { steps }
}

// Makes up to `steps` by a table, and returns how many that was.
inline fn Cookbook.look_up(self, edit seen: Bits, edit lacking: Size, steps: Size) -> Size {
  spec width = @recipes.alphabet.width
  proved require seen.is_valid() and lacking < @recipes.handful and steps <= max_steps_at_once
  proved require steps * width <= seen.items().size
  claim result <= steps and seen.is_valid()
  claim @recipes.has_worked((old seen).items(), old lacking, result * width, seen.items(), lacking)

  words = steps * @width() / word_bits
  if words >= fewest_words and @sweeps is some(sweeps) {
    swept = sweeps.make(proof_only(@recipes), edit seen, edit lacking, words)
    made = swept * word_bits / @width()
    return made
  }

  if @leaps is some(leaps) and steps >= leaps.steps() {
    return leaps.make(proof_only(@recipes), edit seen, edit lacking, steps / leaps.steps())
      * leaps.steps()
  }

  0
}

// Makes up to `max_steps` in bulk. Returns whether it made any.
inline fn Cookbook.hurry(self, edit tape: Tape, max_steps: Size) -> Bool {
  proved require @follows(tape)
  claim @follows(tape) and old tape.steps <= tape.steps <= old tape.steps + max_steps
  claim result == (tape.steps > old tape.steps)

  steps = @sure_steps(tape, max_steps)
  proof handfuls_are_seen(@shift, tape.steps, steps)
  made = @look_up(edit tape.seen, edit tape.lacking, steps)
  proof table_follows(self, old tape, made, tape.seen.items(), tape.lacking)
  if made == 0 { return false }
  tape.steps += made
  tape.size = tape.seen.size() / @width() * @handful() - tape.lacking
  true
}

// Makes a table of up to 2^`size_bits` slots for `advance` to use. A larger one makes more steps at
// a time, but takes longer to fill.
pub fn Cookbook.prepare_leaps(edit self, size_bits: Size) {
  @leaps = Leaps.new(@recipes, size_bits)
}

// Lets `advance` use vectors, if the rules allow that.
pub fn Cookbook.prepare_sweeps(edit self) { @sweeps = Sweeps.new(@recipes) }

pub fn Cookbook.has_sweeps(self) -> Bool { @sweeps is not none }

// A tape is `unique`, so that this is the only way to copy it. memory.stet says why.
pub fn Tape.duplicate(self) -> Tape {
  claim identical(result, self)

  Tape { seen: @seen.duplicate(), lacking: @lacking, size: @size, steps: @steps }
}

// Takes every plate off, and frees their memory.
pub fn Tape.clear(edit self) { (@seen, @lacking, @size) = (Bits.new(), 0, 0) }

pub spec fn Tape.is_like(self, other: Tape) -> Bool {
  @size == other.size and @seen.agrees_with(other.seen)
}

// Whether the chef will do the same from now on with both tapes. Their unseen plates may differ.
pub inline fn Tape.looks_like(self, other: Tape) -> Bool {
  proved require @seen.is_valid() and other.seen.is_valid()
  claim result == @is_like(other)

  @size == other.size and @seen.last_difference(other.seen) is none
}

// Returns 0 if the tapes look alike. Otherwise they won't for at least this many steps.
pub fn Cookbook.steps_to_meet(self, a: Tape, b: Tape) -> Size {
  proved require @follows(a) and @follows(b) and a.steps <= b.steps
  claim (result == 0) == a.is_like(b)
  claim if result > 0 and @shift.lasts(b.steps + result - 1) {
    not @shift.looks_alike(a.steps + result - 1, b.steps + result - 1)
  }

  if a.seen.last_difference(b.seen) is some(offset) {
    proof difference_moves_up(self, a, b, offset)
    return offset / @width() + 1
  }

  if a.size == b.size { return 0 }
  steps = max(min(@lap(a), @lap(b)), 1)
  proof sizes_stay_apart(self, a, b, steps - 1)
  steps
}
