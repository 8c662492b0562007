// Short notes on what a tape looked like at regular steps of its run. They can show that a tape
// isn't in a loop, which would otherwise take as many steps again as the run has made.
import ./bits { max_bits }
import ./tape { Cookbook, Tape }

// This has many factors, so that it's a whole number of most tables' leaps.
const first_spacing = 5760
const max_marks = 4096

// Tapes that look alike have the same glance and the same sketch. The glance is the quicker of the
// two, and the sketch is wrong less often.
data Mark { glance: Glance, sketch: u64 }

const glance_bits = 17
type Glance = Int where 0 <= it < 1 << glance_bits

const sketch_samples = 8

// There's a mark for every `spacing` steps, from the start.
pub type Trail { marks: List<Mark>, spacing: Size }

pub fn Trail.new(start: Tape) -> Trail { Trail { marks: [mark(start)], spacing: first_spacing } }

// The step at which `add` wants the tape.
pub inline fn Trail.next_step(self) -> Size { @marks.size * @spacing }

pub fn Trail.add(edit self, tape: Tape) {
  require tape.steps == @next_step()

  @marks.push(mark(tape))

  // A search costs time for each mark and for each step of the spacing, so they're kept in balance.
  if @marks.size > min(@spacing / 4, max_marks) {
    @marks = List.filled_by(@marks.size.ceil_div(2), index => @marks[2 * index])
    @spacing *= 2
  }
}

// If the tape has already been as it is now, its loop is at most this long. For within `spacing`
// more steps, it's either back here or at a mark that was left one loop before. Returns 0 if it's
// at neither.
pub fn Trail.longest_loop(self, cookbook: Cookbook, tape: Tape) -> Size {
  var has_glance = [u64(0); 1 << (glance_bits - 6)], earliest = Map<u64, Size>()
  for index, mark in @marks + [mark(tape)] {
    has_glance[mark.glance >> 6] |= u64(1) << (mark.glance & 63)
    _ = earliest.get_or_insert(mark.sketch, min(index * @spacing, tape.steps))
  }

  var scout = copy tape, longest: Size = 0
  for _ in 0..@spacing {
    if cookbook.step(edit scout) is not :worked { return 0 }
    look = glance(scout)
    if (has_glance[look >> 6] >> (look & 63)) & 1 == 1
        and earliest.get(sketch(scout)) is some(step) {
      longest = max(longest, scout.steps - step)
    }
  }

  longest
}

fn mark(tape: Tape) -> Mark { Mark { glance: glance(tape), sketch: sketch(tape) } }

// A hash of the tape's size and its first few plates.
inline fn glance(tape: Tape) -> Glance {
  front = tape.seen.read(0, min(tape.seen.size(), max_bits))
  Int(mixed(mixed(0, u64(tape.size)), front) >> (64 - glance_bits))
}

// A hash of the tape's size and of plates from all along it.
fn sketch(tape: Tape) -> u64 {
  size = tape.seen.size()
  count = min(size, max_bits)
  var hash = u64(tape.size)
  for sample in 0..=sketch_samples {
    hash = mixed(hash, tape.seen.read((size - count) * sample / sketch_samples, count))
  }

  hash
}

inline fn mixed(hash: u64, more: u64) -> u64 {
  (hash.rotate_left(29) ^ more) *% 0x9e37_79b9_7f4a_7c15
}
