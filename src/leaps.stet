// Makes many steps on a tape with each look in a table. A chunk is the codes for a few steps, and
// the table has what those steps append for every chunk, whatever the tape lacks.
//
// What the tape lacks goes round modulo the handful, so it's kept as an angle, in which 2^64 is a
// full turn. One addition then moves it on, and the next look doesn't have to wait for this one.
import ./bits { Bits, max_bits }
import ./recipes { Recipes }

// A leap is this many chunks, whose codes are read together and appended together.
const chunks_per_leap = 2

// What they append has to fit in one write, behind what's already in the tail's byte.
pub const max_chunk_bits = (max_bits - 7) / chunks_per_leap

// A chunk's row has a slot for each angle, by its top bits, and a last one for the chunk's turn.
type SlotBits = Int where 1 <= it <= 6

// An entry has the codes to append in its highest bits, and how many bits they take in its lowest
// byte. This count says that the chunk has a step that the table can't make, such as a stop.
const unknown: u64 = 64

pub type Leaps {
  handful: Size,
  slot_bits: SlotBits,
  chunk_steps: Size,
  chunk_bits: Size,
  slots: List<u64>,
}

// Returns a table of up to 2^`size_bits` slots, unless not even one step fits.
pub fn Leaps.new(recipes: Recipes, size_bits: Size) -> Leaps? {
  (handful, width, longest_rule) = (recipes.handful, recipes.alphabet.width, recipes.longest_quick)
  slot_bits = try SlotBits.of(u64(handful).bit_width())
  steps =
    min((size_bits - slot_bits) / width, max_chunk_bits / width * handful / max(longest_rule, 1))

  if steps <= 0 { return none }
  var single = Leaps.blank(handful, slot_bits, 1, width)
  for code in 0..1 << width {
    for lacking in 0..handful {
      slot = (code << slot_bits) + single.slot(single.angle(lacking))
      if recipes.effect(code, lacking) is some(step) {
        single.slots[slot] = step.codes.rotate_right(step.count) | u64(step.count)
        single.slots[single.turn_slot(code)] = single.angle((-step.plates).floor_mod(handful))
      } else {
        single.slots[slot] = unknown
      }
    }
  }

  single.repeated(steps)
}

fn Leaps.blank(handful: Size, slot_bits: SlotBits, chunk_steps: Size, chunk_bits: Size) -> Leaps {
  slots = List.filled(1 << (chunk_bits + slot_bits), u64(0))
  Leaps { handful, slot_bits, chunk_steps, chunk_bits, slots }
}

// Angles are rounded up, by so little that no number of turns in one call adds up to a slot.
inline fn Leaps.angle(self, lacking: Size) -> u64 {
  u64(lacking) *% (u64.max_value() / u64(@handful) +% 1)
}

inline fn Leaps.slot(self, angle: u64) -> Size { Int(angle >> (64 - @slot_bits)) }

inline fn Leaps.turn_slot(self, chunk: Size) -> Size { ((chunk + 1) << @slot_bits) - 1 }

fn Leaps.repeated(self, times: Size) -> Leaps {
  if times == 1 { return copy self }
  half = @repeated(times / 2)
  if times % 2 == 0 { half.then(half) } else { half.then(half.then(self)) }
}

// Returns the table for a chunk of this one's followed by a chunk of the next one's.
fn Leaps.then(self, next: Leaps) -> Leaps {
  steps = @chunk_steps + next.chunk_steps
  var both = Leaps.blank(@handful, @slot_bits, steps, @chunk_bits + next.chunk_bits)
  angles = List.filled_by(@handful, lacking => @angle(lacking))
  for second in 0..1 << next.chunk_bits {
    for first in 0..1 << @chunk_bits {
      chunk = (second << @chunk_bits) + first
      turn = @slots[@turn_slot(first)]
      both.slots[@turn_slot(chunk)] = turn +% next.slots[@turn_slot(second)]
      for angle in angles {
        a = @slots[(first << @slot_bits) + @slot(angle)]
        b = next.slots[(second << @slot_bits) + @slot(angle +% turn)]
        both.slots[(chunk << @slot_bits) + @slot(angle)] = if (a | b) & unknown != 0 {
          unknown
        } else {
          ((a & ~255) >> Int(b & 63)) | (b +% (a & 255))
        }
      }
    }
  }

  both
}

// How many steps each leap makes.
pub inline fn Leaps.steps(self) -> Size { chunks_per_leap * @chunk_steps }

// Makes `count` leaps, or as many as come before a step that the table can't make, and returns how
// many that was. The codes for all of them have to be there already.
pub simd fn Leaps.make(self, edit seen: Bits, edit lacking: Size, count: Size) -> Size {
  require count * chunks_per_leap * @chunk_bits <= seen.size()

  seen.make_room(count * max_bits)
  slots = @slots[..]
  edit bytes = seen.bytes[..]
  slot_bits = @slot_bits
  chunk_bits = @chunk_bits & 63
  turn_slot = (u64(1) << slot_bits) - 1
  row_mask = u64(slots.size - 1) - turn_slot
  var head = u64(seen.head), tail = u64(seen.tail), angle = @angle(lacking), made: Size = 0

  // The latest codes are in the highest bits, and they go back at least to the tail's byte.
  var latest = u64(bytes[Int(tail >> 3)]).rotate_right(Int(tail & 7))
  while made < count {
    var codes = (bytes.load_le64(Int(head >> 3)) >> Int(head & 7)) <<% slot_bits
    var unwritten = tail & 7, next_angle = angle
    for _ in 0..chunks_per_leap {
      row = codes & row_mask
      entry = slots[Int(row | (next_angle >> (64 - slot_bits)))]
      next_angle = next_angle +% slots[Int(row | turn_slot)]
      latest = (latest >> Int(entry & 63)) | entry
      unwritten = unwritten +% entry
      codes = codes >> chunk_bits
    }

    unwritten &= 255
    if unwritten > max_bits { break }
    bytes.store_le64(Int(tail >> 3), (latest >> 8) >> (max_bits - Int(unwritten)))
    tail = (tail & ~7) +% unwritten
    head = head +% u64(chunks_per_leap * chunk_bits)
    angle = next_angle
    made += 1
  }

  (seen.head, seen.tail) = (Int(head), Int(tail))
  lacking = Int(angle.mul_high(u64(@handful)))
  made
}
