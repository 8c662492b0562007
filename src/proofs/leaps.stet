// What a table of leaps holds, and why its angles and entries add up.
part of leaps

// How many plates an angle stands for, and how far it has drifted past that, times the handful.
spec fn reading(angle: u64, handful: Int) -> Int { Int(angle) * handful / (1 << 64) }

spec fn drift(angle: u64, handful: Int) -> Int { Int(angle) * handful % (1 << 64) }

// No step drifts further than this.
const step_drift = 4096

proof fn angles_add(a: u64, b: u64, handful: Int) {
  require handful > 0 and drift(a, handful) + drift(b, handful) < 1 << 64
  claim drift(a +% b, handful) == drift(a, handful) + drift(b, handful)
  claim reading(a +% b, handful) == (reading(a, handful) + reading(b, handful)) % handful
}

proof fn reads_below_handful(angle: u64, handful: Int) {
  require handful > 0
  claim 0 <= reading(angle, handful) < handful and drift(angle, handful) >= 0
}

proof fn angle_is_close(lacking: Int, handful: Int) {
  require 0 <= lacking < handful < 64

  spec angle = u64(lacking) *% (u64.max_value() / u64(handful) +% 1)
  claim reading(angle, handful) == lacking and drift(angle, handful) <= step_drift
}

spec fn slot_for(lacking: Int, handful: Int, slot_bits: SlotBits) -> Int {
  if handful > 0 { lacking * (1 << slot_bits) / handful } else { 0 }
}

proof fn slot_is_right(angle: u64, handful: Int, slot_bits: SlotBits) {
  require 0 < handful < 1 << slot_bits and drift(angle, handful) < 1 << 58
  claim Int(angle >> (64 - slot_bits)) == slot_for(reading(angle, handful), handful, slot_bits)
}

// Each number that's lacking has a slot to itself, and none has the turn's.
proof fn slots_are_apart(lacking: Int, handful: Int, slot_bits: SlotBits) {
  require 0 <= lacking < handful < 1 << slot_bits

  spec slot = slot_for(lacking, handful, slot_bits)
  claim 0 <= slot < (1 << slot_bits) - 1
  claim every other in 0..lacking { 0 <= slot_for(other, handful, slot_bits) < slot }
}

spec fn count_in(entry: u64) -> Int { Int(entry & 255) }

// The highest `count` bits.
spec fn top(word: u64, count: Int) -> u64 {
  if 0 <= count <= max_bits { (word >> 8) >> (max_bits - count) } else { 0 }
}

spec fn codes_in(entry: u64) -> u64 { top(entry, count_in(entry)) }

// There's nothing between its codes and its count.
spec fn is_known(entry: u64) -> Bool {
  count_in(entry) <= max_chunk_bits and (entry >> 8) <<% (8 + count_in(entry)) == 0
}

proof fn entry_is_made(codes: u64, count: Int) {
  require count <= max_chunk_bits and fits(codes, count)

  spec entry = codes.rotate_right(count) | u64(count)
  claim count_in(entry) == count and codes_in(entry) == codes and is_known(entry)
}

proof fn top_fits(word: u64, count: Int) {
  require 0 <= count <= max_bits
  claim fits(top(word, count), count) by bits
}

proof fn entries_join(a: u64, b: u64) {
  require is_known(a) and is_known(b) and count_in(a) + count_in(b) <= max_chunk_bits

  spec entry = ((a & ~255) >> Int(b & 63)) | (b +% (a & 255))
  claim count_in(entry) == count_in(a) + count_in(b) and is_known(entry)
  claim codes_in(entry) == joined(codes_in(a), count_in(a), codes_in(b))

  prove b +% (a & 255) == (b & ~255) | ((a & 255) + (b & 255)) by bits
  prove Int(b & 63) == count_in(b) by bits
  parts_join(a, count_in(a), b, count_in(b))
}

proof fn parts_join(a: u64, a_count: Int, b: u64, b_count: Int) {
  require a_count >= 0 and b_count >= 0 and a_count + b_count <= max_chunk_bits
  require (a >> 8) <<% (8 + a_count) == 0 and (b >> 8) <<% (8 + b_count) == 0

  spec count = a_count + b_count
  spec entry = ((a & ~255) >> b_count) | ((b & ~255) | u64(count))
  claim count_in(entry) == count and (entry >> 8) <<% (8 + count) == 0 by { cases b_count, a_count }
  claim top(entry, count) == joined(top(a, a_count), a_count, top(b, b_count))
}

spec fn is_entry(recipes: Recipes, input: [Bool], lacking: Int, entry: u64, turn: u64) -> Bool {
  entry == unknown
    or is_known(entry)
      and recipes.yields(input, lacking, codes_in(entry), count_in(entry))
      and reading(turn, recipes.handful) == recipes.lacking_after(0, recipes.weight(input))
}

spec fn Leaps.entry(self, row: [u64], lacking: Int) -> u64 {
  row.get(slot_for(lacking, @handful, @slot_bits)) else unknown
}

spec fn turn_in(row: [u64]) -> u64 { row.last() else 0 }

spec fn Leaps.is_row(self, recipes: Recipes, row: [u64], input: [Bool], steps: Int) -> Bool {
  drift(turn_in(row), @handful) <= steps * step_drift and every lacking in 0..@handful {
    is_entry(recipes, input, lacking, @entry(row, lacking), turn_in(row))
  }
}

spec fn row_in(slots: [u64], chunk: Int, slot_bits: SlotBits) -> [u64] {
  end = (chunk + 1) << slot_bits
  if chunk >= 0 and end <= slots.size { slots[chunk << slot_bits..end] } else { [] }
}

spec fn Leaps.row_for(self, chunk: Int) -> [u64] { row_in(@slots, chunk, @slot_bits) }

spec fn chunk_input(chunk: Int, size: Int) -> [Bool] {
  bits_of(u64.wrap(chunk.clamp(0, 1 << 32)), size)
}

spec fn Leaps.has_shape_for(self, recipes: Recipes) -> Bool {
  @handful == recipes.handful
    and @handful < 1 << @slot_bits
    and 0 < @chunk_steps <= @chunk_bits <= max_table_bits
    and @chunk_bits == @chunk_steps * recipes.alphabet.width
    and @slots.size == (1 << @chunk_bits) << @slot_bits
}

// Whether every entry that isn't unknown has what the recipes append.
pub spec fn Leaps.is_for(self, recipes: Recipes) -> Bool {
  @has_shape_for(recipes) and every chunk in 0..1 << @chunk_bits {
    @is_row(recipes, @row_for(chunk), chunk_input(chunk, @chunk_bits), @chunk_steps)
  }
}

proof fn rows_stay(before: [u64], after: [u64], chunk: Int, slot_bits: SlotBits) {
  require chunk >= 0 and chunk << slot_bits <= before.size and after.size == before.size
  require after[..chunk << slot_bits] == before[..chunk << slot_bits]
  claim every earlier in 0..chunk {
    row_in(after, earlier, slot_bits) == row_in(before, earlier, slot_bits)
  }
}

proof fn chunk_splits(chunk: Int, low: Int, high: Int) {
  require 0 <= low <= max_table_bits
    and 0 <= high <= max_table_bits - low
    and 0 <= chunk < 1 << (low + high)

  spec first = chunk & ((1 << low) - 1)
  spec second = chunk >> low
  claim 0 <= first < 1 << low and 0 <= second < 1 << high
  claim chunk_input(chunk, low + high) == chunk_input(first, low) + chunk_input(second, high)

  bits_split(u64(chunk), low, high)
}

// Two looks, one after the other, give what both chunks append.
proof fn looks_join(
  recipes: Recipes,
  first: [Bool],
  lacking: Int,
  a: u64,
  a_turn: u64,
  second: [Bool],
  b: u64,
  b_turn: u64,
) {
  spec handful = recipes.handful
  spec next = (lacking + reading(a_turn, handful)) % handful

  require lacking >= 0 and a != unknown and is_entry(recipes, first, lacking, a, a_turn)
  require b != unknown and is_entry(recipes, second, next, b, b_turn)

  spec weight = recipes.weight(first + second)
  claim recipes.yields(
    first + second,
    lacking,
    joined(codes_in(a), count_in(a), codes_in(b)),
    count_in(a) + count_in(b),
  )
  claim (next + reading(b_turn, handful)) % handful == recipes.lacking_after(lacking, weight)
  claim (reading(a_turn, handful) + reading(b_turn, handful)) % handful
    == recipes.lacking_after(0, weight)

  turn_moves_on(recipes, lacking, recipes.weight(first))
  yields_join(recipes, first, lacking, codes_in(a), count_in(a), second, codes_in(b), count_in(b))
}

// The chunk that's above a slot's bits.
spec fn Leaps.chunk_in(self, codes: u64) -> Int {
  if @chunk_bits < 64 { Int((codes >> @slot_bits) & ((u64(1) << @chunk_bits) - 1)) } else { 0 }
}

proof fn masks_find_slot(codes: u64, slot: u64, chunk_bits: Int, slot_bits: SlotBits) {
  require 0 <= chunk_bits <= max_table_bits and slot < 1 << slot_bits

  spec chunk = (codes >> slot_bits) & ((u64(1) << chunk_bits) - 1)
  spec row_mask = u64(((1 << chunk_bits) << slot_bits) - 1) - ((u64(1) << slot_bits) - 1)
  claim chunk < 1 << chunk_bits by bits
  claim (codes & u64(row_mask)) | slot == (Int(chunk) << slot_bits) + Int(slot) by bits
}

proof fn chunks_are_read(leaps: Leaps, word: u64) {
  require leaps.chunk_bits <= max_table_bits

  spec size = leaps.chunk_bits
  spec codes = word <<% leaps.slot_bits
  claim chunk_input(leaps.chunk_in(codes), size) + chunk_input(leaps.chunk_in(codes >> size), size)
    == bits_of(word, 2 * size)

  mask_keeps(word, size)
  mask_keeps(word >> size, size)
}

proof fn entry_goes_on_top(latest: u64, count: Int, entry: u64) {
  require 0 <= count < 32 and is_known(entry)
  claim top((latest >> Int(entry & 63)) | entry, count + count_in(entry))
    == joined(top(latest, count), count, codes_in(entry))

  parts_go_on_top(latest, count, entry, count_in(entry))
}

proof fn parts_go_on_top(latest: u64, count: Int, entry: u64, more: Int) {
  require 0 <= count < 32 and 0 <= more <= max_chunk_bits and (entry >> 8) <<% (8 + more) == 0
  claim top((latest >> more) | entry, count + more)
    == joined(top(latest, count), count, top(entry, more))
}

proof fn last_byte_is_on_top(latest: u64, count: Int) {
  require 0 <= count <= max_bits
  claim top(latest, count % 8) == top(latest, count) >> (8 * (count / 8)) by bits
}

proof fn joins_regroup(a: u64, a_count: Int, b: u64, b_count: Int, c: u64) {
  require 0 <= a_count < 8 and 0 <= b_count <= max_chunk_bits
  claim joined(joined(a, a_count, b), a_count + b_count, c)
    == joined(a, a_count, joined(b, b_count, c)) by bits
}

proof fn counts_add(filled: u64, a: u64, b: u64) {
  require filled < 8 and count_in(a) <= 64 and count_in(b) <= 64
  claim (filled +% a +% b) & 255 == filled + count_in(a) + count_in(b) by bits
}

// A leap's one store appends what its two entries have.
proof fn leap_is_stored(
  before: [u8],
  after: [u8],
  head: Int,
  tail: Int,
  latest: u64,
  a: u64,
  b: u64,
) {
  spec next = (((latest >> Int(a & 63)) | a) >> Int(b & 63)) | b
  spec count = count_in(a) + count_in(b)

  require 0 <= head <= tail and ends_at(before, tail) and top(latest, tail % 8) == before[tail / 8]
  require is_known(a) and is_known(b)
  require tail / 8 + 8 <= after.size and after[..tail / 8] == before[..tail / 8]
  require after.load_le64(tail / 8) == top(next, tail % 8 + count)

  claim ends_at(after, tail + count) and top(next, (tail + count) % 8) == after[(tail + count) / 8]
  claim bits_in(after, head, tail + count)
    == bits_in(before, head, tail) + bits_of(joined(codes_in(a), count_in(a), codes_in(b)), count)

  entry_goes_on_top(latest, tail % 8, a)
  entry_goes_on_top((latest >> Int(a & 63)) | a, tail % 8 + count_in(a), b)
  joins_regroup(u64(before[tail / 8]), tail % 8, codes_in(a), count_in(a), codes_in(b))
  top_fits(a, count_in(a))
  bits_join(codes_in(a), count_in(a), codes_in(b), count_in(b))
  store_appends(before, after, tail, joined(codes_in(a), count_in(a), codes_in(b)), count)
  last_byte_is_on_top(next, tail % 8 + count)
  bits_in_split(before, head, tail)
}
