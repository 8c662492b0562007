// A packed belt. The chef only ever looks at the first plate of a handful, so a tape keeps just
// those, each as a code of a few bits. The others can be worked out again when they're needed.
import ./belt { Capacity }
import ./bits { Bits, max_bits }
import ./chef { Handful, Step }
import ./leaps { Effect, Leaps, max_chunk_bits }
import ./menu { Dish, dish_count }
import ./shift { Shift }
import ./sweeps { Sweeps, word_bits }

// This bounds the room that a tape sets aside for new codes.
const max_steps_at_once = 16_384

// A sweep for fewer words than this is slower than leaps are.
const fewest_words = 3

// When no leap can be made, this many single steps come before the next try.
const steps_between_leaps = 16

// `seen` has the codes of the plates at 0, 1, 2 … handfuls from the front. `lacking` is how many
// plates the last handful is short of, so that many new ones will go on before one that's seen.
pub type Tape {
  pub readonly seen: Bits,
  lacking: Size,
  pub readonly size: Size,
  pub readonly steps: Size,
}

// A rule's `size` is `handfuls * handful + extra`. Its codes start at `offset` in the cookbook,
// with those that are seen if nothing is lacking, then those that are if one plate is, and so on.
data Recipe { offset: Size, size: Size, handfuls: Size, extra: Size }

pub type CodeWidth = Int where 1 <= it <= 5

// A shift's rules, in codes. Only the dishes that can reach the belt have a code.
pub type Cookbook {
  pub readonly shift: read Shift,
  pub readonly handful: Handful,
  capacity: Capacity,
  pub readonly dishes: List<Dish>,
  codes: [u8; dish_count],
  pub readonly width: CodeWidth,
  recipes: List<Recipe?>,
  appended: Bits,
  pub readonly longest_rule: Size,
  longest_quick_rule: Size,  // the longest that fits in a table. Others take a single step
  leaps: Leaps? = none,
  sweeps: Sweeps? = none,
}

pub fn Cookbook.new(shift: Shift) -> Cookbook {
  handful = shift.chef.handful
  dishes = reachable_dishes(shift)
  width = u64(max(dishes.size - 1, 1)).bit_width()
  var codes = [u8(0); dish_count]
  for code, dish in dishes { codes[Int(dish)] = u8(code) }

  var recipes = List<Recipe?>(), appended = Bits.new(), longest_rule: Size = 0
  var longest_quick_rule: Size = 0
  for dish in dishes {
    rule = shift.chef.rules.get(dish) else {
      recipes.push(none)
      continue
    }

    size = rule.plates.size
    longest_rule = max(longest_rule, size)
    if size.ceil_div(handful) * width <= max_chunk_bits {
      longest_quick_rule = max(longest_quick_rule, size)
    }

    recipes.push(Recipe {
      offset: appended.size(),
      size,
      handfuls: size / handful,
      extra: size % handful,
    })

    for lacking in 0..min(handful, size) {
      for position in lacking..size by handful {
        appended.push(u64(codes[Int(rule.plates[position])]), width)
      }
    }
  }

  capacity = shift.capacity
  Cookbook {
    shift,
    handful,
    capacity,
    dishes,
    codes,
    width,
    recipes,
    appended,
    longest_rule,
    longest_quick_rule,
  }
}

fn reachable_dishes(shift: Shift) -> List<Dish> {
  var dishes = shift.order.dishes(), is_listed = [false; dish_count], next: Size = 0
  for dish in dishes { is_listed[Int(dish)] = true }
  while next < dishes.size {
    if shift.chef.rules.get(dishes[next]) is some(rule) {
      for dish in rule.plates {
        if not replace(edit is_listed[Int(dish)], true) { dishes.push(dish) }
      }
    }

    next += 1
  }

  dishes
}

// Returns the tape that has the shift's order.
pub fn Cookbook.start(self) -> Tape {
  size = @shift.order.size
  var seen = Bits.new(), pending: u64 = 0, count = 0
  seen.make_room(size.ceil_div(@handful) * @width)
  @shift.order.each_nth(@handful, dish => {
    if count + @width > max_bits {
      seen.push(pending, count)
      (pending, count) = (0, 0)
    }

    pending |= u64(@codes[Int(dish)]) <<% count
    count += @width
  })

  seen.push(pending, count)
  Tape { seen, lacking: size.round_up(@handful) - size, size, steps: 0 }
}

// Returns the dish that the chef will look at after this many more steps.
pub inline fn Cookbook.dish_at(self, tape: Tape, steps: Size) -> Dish {
  @dishes[Int(tape.seen.read(steps * @width, @width))]
}

// How many of the tape's plates the chef will look at. After that many steps, they have all left.
pub inline fn Cookbook.lap(self, tape: Tape) -> Size { (tape.size + tape.lacking) / @handful }

pub fn Cookbook.is_done(self, tape: Tape) -> Bool {
  tape.size < @handful or @recipes[Int(tape.seen.read(0, @width))] is none
}

// Returns where the codes that the recipe appends to a tape are, and how many bits they take.
inline fn Cookbook.place(self, recipe: Recipe, lacking: Size) -> (Size, Size) {
  skipped = lacking * recipe.handfuls + min(lacking, recipe.extra)
  (recipe.offset + skipped * @width, (recipe.handfuls + Int(lacking < recipe.extra)) * @width)
}

// This is `Chef.step` for a tape.
pub inline fn Cookbook.step(self, edit tape: Tape) -> Step {
  if tape.size < @handful { return :stopped }
  recipe = @recipes[Int(tape.seen.read(0, @width))] else return :stopped
  if tape.size - @handful + recipe.size > @capacity { return :overflowed }

  var (from, left) = @place(recipe, tape.lacking)
  tape.seen.head += @width
  loop {
    count = min(left, max_bits)
    tape.seen.push(@appended.read(from, count), count)
    if left == count { break }
    (from, left) = (from + count, left - count)
  }

  tape.lacking += Int(tape.lacking < recipe.extra) * @handful - recipe.extra
  tape.size += recipe.size - @handful
  tape.steps += 1
  :worked
}

// Makes this many steps, unless the run ends first.
pub simd fn Cookbook.advance(self, edit tape: Tape, steps: Size) -> Step {
  end = tape.steps + steps
  while tape.steps < end {
    if @hurry(edit tape, end - tape.steps) { continue }
    for _ in 0..min(end - tape.steps, steps_between_leaps) {
      step = @step(edit tape)
      if step is not :worked { return step }
    }
  }

  :worked
}

// Makes up to `max_steps` in bulk, and only those that surely have a handful to take and room for
// their plates. Returns whether it made any.
inline fn Cookbook.hurry(self, edit tape: Tape, max_steps: Size) -> Bool {
  var steps = min(min(max_steps, max_steps_at_once), tape.size / @handful), made: Size = 0
  growth = @longest_quick_rule - @handful
  if steps * growth > @capacity - tape.size { steps = (@capacity - tape.size) / growth }
  words = steps * @width / word_bits
  if words >= fewest_words and @sweeps is some(sweeps) {
    made = sweeps.make(edit tape.seen, edit tape.lacking, words) * word_bits / @width
  } else if @leaps is some(leaps) and steps >= leaps.steps() {
    made = leaps.make(edit tape.seen, edit tape.lacking, steps / leaps.steps()) * leaps.steps()
  }

  if made == 0 { return false }
  tape.steps += made
  tape.size = tape.seen.size() / @width * @handful - tape.lacking
  true
}

// Makes a table of up to 2^`size_bits` slots for `advance` to use. A larger one makes more steps at
// a time, but takes longer to fill.
pub fn Cookbook.prepare_leaps(edit self, size_bits: Size) {
  @leaps = Leaps.new(@handful, @width, @longest_quick_rule, size_bits, (code, lacking) => {
    @effect(code, lacking)
  })
}

// Lets `advance` use vectors, if the rules allow that.
pub fn Cookbook.prepare_sweeps(edit self) {
  @sweeps =
    Sweeps.new(@handful, @width, @longest_quick_rule, (code, lacking) => @effect(code, lacking))
}

pub fn Cookbook.has_sweeps(self) -> Bool { @sweeps is not none }

fn Cookbook.effect(self, code: Size, lacking: Size) -> Effect? {
  recipe = try (try @recipes.get(code))
  if recipe.size > @longest_quick_rule { return none }
  (from, count) = @place(recipe, lacking)
  Effect { codes: @appended.read(from, count), count, plates: recipe.size }
}

// Takes every plate off, and frees their memory.
pub fn Tape.clear(edit self) { (@seen, @lacking, @size) = (Bits.new(), 0, 0) }

// Whether the chef will do the same from now on with both tapes. Their unseen plates may differ.
pub inline fn Tape.looks_like(self, other: Tape) -> Bool {
  @size == other.size and @seen.last_difference(other.seen) is none
}

// Returns 0 if the tapes look alike. Otherwise they won't for at least this many steps.
pub fn Cookbook.steps_to_meet(self, a: Tape, b: Tape) -> Size {
  if a.seen.last_difference(b.seen) is some(offset) { return offset / @width + 1 }
  if a.size == b.size { 0 } else { max(min(@lap(a), @lap(b)), 1) }
}
