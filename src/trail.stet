// Short notes on what a tape looked like at regular steps of its run. They can show that a tape
// isn't in a loop, which would otherwise take as many steps again as the run has made.
import ./bits { has_one_number, max_bits, number_of }
import ./menu { Dish }
import ./recipes { Recipes }
import ./shift { Shift, comes_back_later, loops_forever }
import ./tape { Cookbook, Tape }

part proofs/trail

const max_marks = 4096

// Tapes that look alike have the same glance and the same sketch. The glance is the quicker of the
// two, and the sketch is wrong less often.
data Mark { glance: Glance, sketch: u64 }

const glance_bits = 17
type Glance = Int where 0 <= it < 1 << glance_bits

const sketch_samples = 8

// There's a mark for every `spacing` steps, from the start.
pub type Trail { marks: List<Mark>, spacing: Size }
  // It takes no more room than this, however long the run.
  claim @marks.size <= max_marks

pub fn Trail.new(cookbook: ProofOnly<Cookbook>, start: Tape, spacing: Size) -> Trail {
  require spacing > 0
  proved require cookbook.follows(start) and start.steps == 0
  claim result.is_for(cookbook.recipes, cookbook.shift) and result.due() > 0

  Trail { marks: [mark(cookbook, start)], spacing }
}

pub spec fn Trail.due(self) -> Int { @marks.size * @spacing }

// The step at which `add` wants the tape.
pub inline fn Trail.next_step(self) -> Size {
  claim result == @due()

  @marks.size * @spacing
}

pub fn Trail.add(edit self, cookbook: ProofOnly<Cookbook>, tape: Tape) {
  require tape.steps == @next_step()
  proved require @is_for(cookbook.recipes, cookbook.shift) and cookbook.follows(tape)
  claim @is_for(cookbook.recipes, cookbook.shift) and @due() > tape.steps

  @marks.push(mark(cookbook, tape))

  // A search costs time for each mark and for each step of the spacing, so they're kept in balance.
  if @marks.size > min(@spacing / 4, max_marks) {
    @marks = List.filled_by(@marks.size.ceil_div(2), index => @marks[2 * index])

    @spacing *= 2
  }
}

// If the tape has already been as it is now, its loop is at most this long. For within `spacing`
// more steps, it's either back here or at a mark that was left one loop before. Returns 0 if it's
// at neither.
pub fn Trail.longest_loop(self, cookbook: Cookbook, tape: Tape) -> Size {
  spec shift = cookbook.shift
  proved require @is_for(cookbook.recipes, shift) and cookbook.follows(tape) and tape.steps < @due()
  claim every period in 1..=tape.steps {
    not shift.comes_back(tape.steps - period, period) or period <= result
  }

  marks = @marks + [mark(proof_only(cookbook), tape)]
  var has_glance = [u64(0); 1 << (glance_bits - 6)], earliest = Map<u64, Size>()
  for index, mark in marks {
    invariant every i in 0..index {
      is_noted(has_glance, earliest, marks[i], min(i * @spacing, tape.steps))
    }

    invariant every _, found in earliest { found <= min(index * @spacing, tape.steps) }

    spec was = has_glance
    proof set_bit_if(has_glance[mark.glance / 64], mark.glance % 64, true)
    has_glance[mark.glance >> 6] |= u64(1) << (mark.glance & 63)
    prove has_glance_at(has_glance, mark.glance)
    prove every i in 0..index { has_glance_at(has_glance, marks[i].glance) } by {
      prove has_glance_at(was, marks[i].glance)
    }

    _ = earliest.get_or_insert(mark.sketch, min(index * @spacing, tape.steps))
  }

  var scout = tape.duplicate(), longest: Size = 0
  for made in 0..@spacing {
    invariant cookbook.follows(scout) and scout.steps == tape.steps + made
    invariant every period in 1..=tape.steps {
      not shift.comes_back(tape.steps - period, period)
        or period <= longest
        or made < wait(tape.steps, period, @spacing)
    }

    if cookbook.step(edit scout) is not :worked {
      prove every period in 1..=tape.steps {
        not shift.comes_back(tape.steps - period, period)
      } by {
        loops_forever(shift, tape.steps - period, period, scout.steps + 1)
      }

      return 0
    }

    look = glance(scout)
    if (has_glance[look >> 6] >> (look & 63)) & 1 == 1
        and earliest.get(sketch(scout)) is some(step) {
      longest = max(longest, scout.steps - step)
    }

    prove every period in 1..=tape.steps {
      not shift.comes_back(tape.steps - period, period)
        or period <= longest
        or made + 1 != wait(tape.steps, period, @spacing)
    } by {
      index = awaited(tape.steps, period, @spacing, @marks.size)
      comes_back_later(shift, tape.steps - period, period, scout.steps - period)
      prove is_mark(cookbook.recipes, marks[index], shift.plates_after(scout.steps))
      prove is_noted(has_glance, earliest, marks[index], scout.steps - period)
    }
  }

  longest
}

fn mark(cookbook: ProofOnly<Cookbook>, tape: Tape) -> Mark {
  proved require cookbook.follows(tape)
  claim is_mark(cookbook.recipes, result, cookbook.shift.plates_after(tape.steps))

  Mark { glance: glance(tape), sketch: sketch(tape) }
}

// A hash of the tape's size and its first few plates.
inline fn glance(tape: Tape) -> Glance {
  proved require tape.seen.is_valid()
  claim result == glance_of(u64(tape.size), tape.seen.items())

  count = min(tape.seen.size(), max_bits)
  front = tape.seen.read(0, count)
  proof has_one_number(front, tape.seen.items()[..count])
  Int(mixed(mixed(0, u64(tape.size)), front) >> (64 - glance_bits))
}

// A hash of the tape's size and of plates from all along it.
fn sketch(tape: Tape) -> u64 {
  proved require tape.seen.is_valid()
  claim result == sketch_of(u64(tape.size), tape.seen.items(), sketch_samples + 1)

  size = tape.seen.size()
  count = min(size, max_bits)
  var hash = u64(tape.size)
  for sample in 0..sketch_samples + 1 {
    invariant hash == sketch_of(u64(tape.size), tape.seen.items(), sample)

    at = (size - count) * sample / sketch_samples
    codes = tape.seen.read(at, count)
    proof has_one_number(codes, tape.seen.items()[at..at + count])
    hash = mixed(hash, codes)
  }

  hash
}

inline fn mixed(hash: u64, more: u64) -> u64 {
  (hash.rotate_left(29) ^ more) *% 0x9e37_79b9_7f4a_7c15
}
