// Makes many steps on a tape with each look in a table. A chunk is the codes for a few steps, and
// the table has what those steps append for every chunk, whatever the tape lacks.
//
// What the tape lacks goes round modulo the handful, so it's kept as an angle, in which 2^64 is a
// full turn. One addition then moves it on, and the next look doesn't have to wait for this one.
import ./bits {
  Bits, bits_in, bits_in_split, bits_join, bits_of, bits_split, ends_at, fits, joined,
  load_has_bits, mask_keeps, max_bits, store_appends,
}
import ./recipes { Recipes, turn_moves_on, work_goes_on, yields_join }

part proofs/leaps

// A leap is this many chunks, whose codes are read together and appended together.
const chunks_per_leap = 2

// What they append has to fit in one write, behind what's already in the tail's byte.
pub const max_chunk_bits = (max_bits - 7) / chunks_per_leap

// No table has more than 2^this slots, so that both chunks' codes are in one load.
const max_table_bits = 24

// A chunk's row has a slot for each angle, by its top bits, and a last one for the chunk's turn.
type SlotBits = Int where 1 <= it <= 6

// An entry has the codes to append in its highest bits, and how many bits they take in its lowest
// byte. This count says that the chunk has a step that the table can't make, such as a stop.
const unknown: u64 = 64

pub type Leaps {
  handful: Size,
  slot_bits: SlotBits,
  chunk_steps: Size,
  chunk_bits: Size,
  slots: List<u64>,
}

// Returns a table of up to 2^`size_bits` slots, unless not even one step fits.
pub fn Leaps.new(recipes: Recipes, size_bits: Size) -> Leaps? {
  require size_bits <= max_table_bits
  claim if result is some(leaps) { leaps.is_for(recipes) }

  (handful, width, longest_rule) = (recipes.handful, recipes.alphabet.width, recipes.longest_quick)
  slot_bits = try SlotBits.of(u64(handful).bit_width())
  steps =
    min((size_bits - slot_bits) / width, max_chunk_bits / width * handful / max(longest_rule, 1))

  if steps <= 0 { return none }
  single = Leaps { handful, slot_bits, chunk_steps: 1, chunk_bits: width, slots: [] }
  var slots = List.filled((1 << width) << slot_bits, u64(0))
  for code in 0..1 << width {
    invariant every earlier in 0..code {
      single.is_row(recipes, row_in(slots, earlier, slot_bits), chunk_input(earlier, width), 1)
    }

    spec before = slots
    single.fill_step(recipes, code, edit slots[code << slot_bits..(code + 1) << slot_bits])
    proof rows_stay(before, slots, code, slot_bits)
  }

  Leaps { ..single, slots }.repeated(proof_only(recipes), steps)
}

// Fills the row for one step.
fn Leaps.fill_step(self, recipes: Recipes, code: Size, edit row: [u64]) {
  proved require @handful == recipes.handful and @handful < 1 << @slot_bits
  proved require code < 1 << recipes.alphabet.width and row.size == 1 << @slot_bits
  spec input = chunk_input(code, recipes.alphabet.width)
  claim @is_row(recipes, row, input, 1)

  var turn: u64 = 0
  for lacking in 0..@handful {
    invariant drift(turn, @handful) <= step_drift
    invariant every earlier in 0..lacking {
      is_entry(recipes, input, earlier, @entry(row, earlier), turn)
    }

    angle = @angle(lacking)
    proof slot_is_right(angle, @handful, @slot_bits)
    proof slots_are_apart(lacking, @handful, @slot_bits)
    if recipes.effect(code, lacking) is some(step) and step.count <= max_chunk_bits {
      proof entry_is_made(step.codes, step.count)
      row[@slot(angle)] = step.codes.rotate_right(step.count) | u64(step.count)
      turn = @angle((-step.plates).floor_mod(@handful))
    } else {
      row[@slot(angle)] = unknown
    }
  }

  proof slots_are_apart(@handful - 1, @handful, @slot_bits)
  row[row.size - 1] = turn
}

// Angles are rounded up, by so little that no number of turns in one call adds up to a slot.
inline fn Leaps.angle(self, lacking: Size) -> u64 {
  proved require lacking < @handful < 64
  claim reading(result, @handful) == lacking and drift(result, @handful) <= step_drift

  proof angle_is_close(lacking, @handful)
  u64(lacking) *% (u64.max_value() / u64(@handful) +% 1)
}

inline fn Leaps.slot(self, angle: u64) -> Size { Int(angle >> (64 - @slot_bits)) }

inline fn Leaps.row(self, chunk: Size) -> [u64] {
  claim result == @row_for(chunk) and result.size == 1 << @slot_bits

  @slots[chunk << @slot_bits..(chunk + 1) << @slot_bits]
}

fn Leaps.repeated(self, recipes: ProofOnly<Recipes>, times: Size) -> Leaps {
  proved require @is_for(recipes)
    and @chunk_steps == 1
    and 0 < times
    and times * @chunk_bits <= max_table_bits
  claim result.is_for(recipes) and result.chunk_steps == times and result.slot_bits == @slot_bits
  decreases times

  if times == 1 { return copy self }
  half = @repeated(recipes, times / 2)
  if times % 2 == 0 {
    half.then(recipes, half)
  } else {
    half.then(recipes, half.then(recipes, self))
  }
}

// Returns the table for a chunk of this one's followed by a chunk of the next one's.
fn Leaps.then(self, recipes: ProofOnly<Recipes>, next: Leaps) -> Leaps {
  proved require @is_for(recipes) and next.is_for(recipes) and next.slot_bits == @slot_bits
  proved require @chunk_bits + next.chunk_bits <= max_table_bits
  claim result.is_for(recipes) and result.slot_bits == @slot_bits
  claim result.chunk_steps == @chunk_steps + next.chunk_steps

  (chunk_steps, chunk_bits) = (@chunk_steps + next.chunk_steps, @chunk_bits + next.chunk_bits)
  angles =
    List.filled_by(@handful, lacking => u64(lacking) *% (u64.max_value() / u64(@handful) +% 1))
  prove every lacking in 0..@handful {
    reading(angles[lacking], @handful) == lacking and drift(angles[lacking], @handful) <= step_drift
  } by {
    angle_is_close(lacking, @handful)
  }

  var slots = List.filled((1 << chunk_bits) << @slot_bits, u64(0))
  for chunk in 0..1 << chunk_bits {
    invariant every earlier in 0..chunk {
      @is_row(
        recipes,
        row_in(slots, earlier, @slot_bits),
        chunk_input(earlier, chunk_bits),
        chunk_steps,
      )
    }

    spec before = slots
    proof chunk_splits(chunk, @chunk_bits, next.chunk_bits)
    (first, second) = (chunk & ((1 << @chunk_bits) - 1), chunk >> @chunk_bits)
    edit row = slots[chunk << @slot_bits..(chunk + 1) << @slot_bits]
    @fill_both(recipes, first, next, second, angles, edit row)
    proof rows_stay(before, slots, chunk, @slot_bits)
  }

  Leaps { handful: @handful, slot_bits: @slot_bits, chunk_steps, chunk_bits, slots }
}

// Fills the row for this table's chunk `first`, followed by the next one's chunk `second`.
inline fn Leaps.fill_both(
  self,
  recipes: ProofOnly<Recipes>,
  first: Size,
  next: Leaps,
  second: Size,
  angles: [u64],
  edit row: [u64],
) {
  proved require @is_for(recipes) and next.is_for(recipes) and next.slot_bits == @slot_bits
  proved require first < 1 << @chunk_bits
    and second < 1 << next.chunk_bits
    and row.size == 1 << @slot_bits
  proved require angles.size == @handful and every lacking, angle in angles {
    reading(angle, @handful) == lacking and drift(angle, @handful) <= step_drift
  }

  spec front = chunk_input(first, @chunk_bits)
  spec back = chunk_input(second, next.chunk_bits)
  claim @is_row(recipes, row, front + back, @chunk_steps + next.chunk_steps)

  (a_row, b_row) = (@row(first), next.row(second))
  prove @is_row(recipes, a_row, front, @chunk_steps)
    and @is_row(recipes, b_row, back, next.chunk_steps)
  (a_turn, b_turn) = (a_row[a_row.size - 1], b_row[b_row.size - 1])
  proof angles_add(a_turn, b_turn, @handful)
  for lacking, angle in angles {
    invariant every earlier in 0..lacking {
      is_entry(recipes, front + back, earlier, @entry(row, earlier), a_turn +% b_turn)
    }

    proof angles_add(angle, a_turn, @handful)
    proof reads_below_handful(angle +% a_turn, @handful)
    proof slot_is_right(angle, @handful, @slot_bits)
    proof slot_is_right(angle +% a_turn, @handful, @slot_bits)
    proof slots_are_apart(lacking, @handful, @slot_bits)
    (a, b) = (a_row[@slot(angle)], b_row[@slot(angle +% a_turn)])
    prove is_entry(recipes, front, lacking, a, a_turn)
    prove is_entry(recipes, back, reading(angle +% a_turn, @handful), b, b_turn)
    row[@slot(angle)] = if (a & 255) + (b & 255) > max_chunk_bits {
      unknown
    } else {
      proof entries_join(a, b)
      proof looks_join(recipes, front, lacking, a, a_turn, back, b, b_turn)
      ((a & ~255) >> Int(b & 63)) | (b +% (a & 255))
    }
  }

  proof slots_are_apart(@handful - 1, @handful, @slot_bits)
  row[row.size - 1] = a_turn +% b_turn
}

// How many steps each leap makes.
pub inline fn Leaps.steps(self) -> Size { chunks_per_leap * @chunk_steps }

// These pick out a row and its turn. They're worked out once, before the leaps begin.
data Masks { row: u64, turn_slot: u64 }

spec fn Leaps.has_masks(self, masks: Masks) -> Bool {
  masks.turn_slot == (1 << @slot_bits) - 1 and masks.row == @slots.size - 1 - masks.turn_slot
}

// Returns the entry for the chunk that's above a slot's bits in `codes`, and turns the angle on.
inline fn Leaps.look_up(
  self,
  recipes: ProofOnly<Recipes>,
  masks: Masks,
  codes: u64,
  edit angle: u64,
) -> u64 {
  proved require @has_masks(masks)
  proved require @is_for(recipes) and drift(angle, @handful) < 1 << 57
  spec turn = turn_in(@row_for(@chunk_in(codes)))
  spec lacking = reading(old angle, @handful)
  claim is_entry(recipes, chunk_input(@chunk_in(codes), @chunk_bits), lacking, result, turn)
  claim reading(angle, @handful) == (lacking + reading(turn, @handful)) % @handful
  claim drift(angle, @handful) <= drift(old angle, @handful) + max_table_bits * step_drift

  (row, turn_slot) = (codes & masks.row, masks.turn_slot)
  spec chunk = @chunk_in(codes)
  proof reads_below_handful(angle, @handful)
  proof slot_is_right(angle, @handful, @slot_bits)
  proof masks_find_slot(codes, angle >> (64 - @slot_bits), @chunk_bits, @slot_bits)
  proof masks_find_slot(codes, turn_slot, @chunk_bits, @slot_bits)
  prove @is_row(recipes, @row_for(chunk), chunk_input(chunk, @chunk_bits), @chunk_steps)
  entry = @slots[Int(row | (angle >> (64 - @slot_bits)))]
  proof angles_add(angle, turn, @handful)
  angle = angle +% @slots[Int(row | turn_slot)]
  entry
}

// Makes `count` leaps, or as many as come before a step that the table can't make, and returns how
// many that was. The codes for all of them have to be there already.
pub simd fn Leaps.make(
  self,
  recipes: ProofOnly<Recipes>,
  edit seen: Bits,
  edit lacking: Size,
  count: Size,
) -> Size {
  require count * chunks_per_leap * @chunk_bits <= seen.size()
  proved require @is_for(recipes) and seen.is_valid() and lacking < @handful and count < 1 << 32
  spec before = (old seen).items()
  claim result <= count and seen.is_valid()
  claim recipes.has_worked(
    before,
    old lacking,
    result * @steps() * recipes.alphabet.width,
    seen.items(),
    lacking,
  )

  seen.make_room(count * max_bits)
  spec start = seen
  edit bytes = seen.bytes[..]
  chunk_bits = @chunk_bits & 63
  turn_slot = (u64(1) << @slot_bits) - 1
  masks = Masks { row: u64(@slots.size - 1) - turn_slot, turn_slot }
  var head = u64(seen.head), tail = u64(seen.tail), angle = @angle(lacking), made: Size = 0

  // The latest codes are in the highest bits, and they go back at least to the tail's byte.
  var latest = u64(bytes[Int(tail >> 3)]).rotate_right(Int(tail & 7))
  while made < count {
    invariant made <= count and head == start.head + made * 2 * chunk_bits
    invariant start.tail <= tail <= start.tail + made * max_bits
    invariant ends_at(bytes, Int(tail)) and top(latest, Int(tail) % 8) == bytes[Int(tail) / 8]
    invariant drift(angle, @handful) <= (made + 1) * 2 * max_table_bits * step_drift
    invariant recipes.has_worked(
      before,
      lacking,
      made * 2 * chunk_bits,
      bits_in(bytes, Int(head), Int(tail)),
      reading(angle, @handful),
    )
    decreases count - made

    prove (made + 1) * 2 * chunk_bits <= count * 2 * chunk_bits
    spec now = bits_in(bytes, Int(head), Int(tail))
    spec was = bytes
    word = bytes.load_le64(Int(head >> 3)) >> Int(head & 7)
    proof load_has_bits(bytes, Int(head), 2 * chunk_bits)
    prove bits_of(word, 2 * chunk_bits) == now[..2 * chunk_bits]
    var next_angle = angle
    (a, b) = @look_up_both(recipes, masks, word, edit next_angle)
    proof counts_add(tail & 7, a, b)
    unwritten = ((tail & 7) +% a +% b) & 255
    if unwritten > max_bits { break }

    next = (((latest >> Int(a & 63)) | a) >> Int(b & 63)) | b
    bytes.store_le64(Int(tail >> 3), (next >> 8) >> (max_bits - Int(unwritten)))
    proof leap_is_stored(was, bytes, Int(head) + 2 * chunk_bits, Int(tail), latest, a, b)
    spec output = bits_of(joined(codes_in(a), count_in(a), codes_in(b)), count_in(a) + count_in(b))
    proof work_goes_on(
      recipes,
      before,
      lacking,
      made * 2 * chunk_bits,
      now,
      reading(angle, @handful),
      2 * chunk_bits,
      output,
    )
    prove bits_in(was, Int(head) + 2 * chunk_bits, Int(tail)) == now[2 * chunk_bits..]
    prove (tail & ~7) +% unwritten == tail + count_in(a) + count_in(b)
    tail = (tail & ~7) +% unwritten
    head = head +% u64(chunks_per_leap * chunk_bits)
    (latest, angle) = (next, next_angle)
    made += 1
  }

  (seen.head, seen.tail) = (Int(head), Int(tail))
  lacking = Int(angle.mul_high(u64(@handful)))
  made
}

// Returns the entries for the two chunks that the word begins with.
inline fn Leaps.look_up_both(
  self,
  recipes: ProofOnly<Recipes>,
  masks: Masks,
  word: u64,
  edit angle: u64,
) -> (u64, u64) {
  proved require @has_masks(masks)
  proved require @is_for(recipes) and drift(angle, @handful) < 1 << 56
  spec input = bits_of(word, 2 * @chunk_bits)
  spec lacking = reading(old angle, @handful)
  claim (result.0 == unknown or is_known(result.0)) and (result.1 == unknown or is_known(result.1))
  claim drift(angle, @handful) <= drift(old angle, @handful) + 2 * max_table_bits * step_drift
  claim if result is (a, b) and a != unknown and b != unknown {
    recipes.yields(
      input,
      lacking,
      joined(codes_in(a), count_in(a), codes_in(b)),
      count_in(a) + count_in(b),
    ) and reading(angle, @handful) == recipes.lacking_after(lacking, recipes.weight(input))
  }

  codes = word <<% @slot_bits
  a = @look_up(recipes, masks, codes, edit angle)
  b = @look_up(recipes, masks, codes >> (@chunk_bits & 63), edit angle)
  spec first = @chunk_in(codes)
  spec second = @chunk_in(codes >> @chunk_bits)
  proof chunks_are_read(self, word)
  proof if a != unknown and b != unknown {
    looks_join(
      recipes,
      chunk_input(first, @chunk_bits),
      lacking,
      a,
      turn_in(@row_for(first)),
      chunk_input(second, @chunk_bits),
      b,
      turn_in(@row_for(second)),
    )
  }

  (a, b)
}
