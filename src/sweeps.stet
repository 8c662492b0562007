// Makes hundreds of steps on a tape at once, in vector lanes. It's for up to four dishes, short
// rules and small handfuls, whose table of what a nibble of codes appends fits in one vector.
//
// A sweep reads 64 bytes of codes. A running sum gives what the tape lacks at each nibble, and with
// that each is looked up. Neighbors are then joined, until every four bytes have made one word.
import ./bits {
  Bits, bit_in, bits_in, bits_of, bits_split, byte_of_load, ends_at, fits, joined, mask_keeps,
  max_bits, store_appends,
}
import ./recipes { Effect, Recipes, work_goes_on, work_starts, works_join, yields_join }

part proofs/sweeps

const max_handful = 4

// A word comes from this many bits of codes.
pub const word_bits = 32
const words_per_sweep = 16
const sweep_bytes = 64

// This count of bits says that the nibble has a step that the table can't make. It's more than a
// word can have, and two of them still fit in a byte.
const unknown: u8 = 100

type Lanes = [u8; sweep_bytes]

// `codes` and `counts` go by 16 * lacking + nibble. `turns` goes by nibble, and is what that adds
// to `lacking`, modulo the handful. `remainders` has each number modulo the handful, and `rows` 16
// times that.
pub type Sweeps { codes: Lanes, counts: Lanes, turns: Lanes, remainders: Lanes, rows: Lanes }

// Returns none if the rules don't fit.
pub fn Sweeps.new(recipes: Recipes) -> Sweeps? {
  claim if result is some(sweeps) { sweeps.is_for(recipes) }

  (handful, width, longest_rule) = (recipes.handful, recipes.alphabet.width, recipes.longest_quick)
  if handful > max_handful or width > 2 { return none }
  if (4 / width * longest_rule).ceil_div(handful) * width > 8 { return none }
  var sweeps = Sweeps {
    codes: [0; 64],
    counts: [unknown; 64],
    turns: [0; 64],
    remainders: [0; 64],
    rows: [0; 64],
  }

  for number in 0..64 {
    sweeps.remainders[number] = u8(number % handful)
    sweeps.rows[number] = u8(16 * (number % handful))
  }

  for place in 0..16 * handful {
    (lacking, nibble) = (place / 16, place % 16)
    all = nibble_effect(recipes, nibble, lacking) else continue
    if all.count > 8 { continue }
    sweeps.codes[place] = u8(all.codes)
    sweeps.counts[place] = u8(all.count)
    sweeps.turns[nibble] = u8((-all.plates).floor_mod(handful))
  }

  sweeps
}

fn nibble_effect(recipes: Recipes, nibble: Size, lacking: Size) -> Effect? {
  proved require nibble < 16 and lacking < recipes.handful and recipes.alphabet.width <= 2
  spec input = bits_of(u64(nibble), 4)
  claim if result is some(all) {
    recipes.yields(input, lacking, all.codes, all.count) and all.plates == recipes.weight(input)
  }

  (handful, width) = (recipes.handful, recipes.alphabet.width)
  var all = Effect { codes: 0, count: 0, plates: 0 }, offset = 0
  while offset < 4 {
    invariant 0 <= offset <= 4 and (width == 1 or offset % 2 == 0)
    invariant all.plates == recipes.weight(bits_of(u64(nibble), offset))
    decreases 4 - offset

    code = (u64(nibble) >> offset) & ((u64(1) << width) - 1)
    proof bits_split(u64(nibble), offset, width)
    proof mask_keeps(u64(nibble) >> offset, width)
    step = try recipes.effect(Int(code), (lacking - all.plates).floor_mod(handful))
    count = all.count + step.count
    proof if count <= 64 {
      yields_join(
        recipes,
        bits_of(u64(nibble), offset),
        lacking,
        all.codes,
        all.count,
        bits_of(code, width),
        step.codes,
        step.count,
      )
    }

    all = Effect {
      codes: all.codes | (step.codes <<% all.count),
      count,
      plates: all.plates + step.plates,
    }

    offset += width
  }

  all
}

// Each pass goes over this many sweeps. Short passes keep the processor busier than one long one.
const batch_size = 8
const batch_bytes = batch_size * sweep_bytes
const batch_words = batch_size * words_per_sweep

// A batch's stores all fall within this many bytes of the tail.
const window_bytes = 8 * batch_words + 8

// `low` and `high` have where each byte's nibbles are in the tables. `words` has what each four
// bytes append, and `counts` how many bits that is.
data Batch {
  low: [u8; batch_bytes] = [0; batch_bytes],
  high: [u8; batch_bytes] = [0; batch_bytes],
  words: [u64; batch_words] = [0; batch_words],
  counts: [u32; batch_words] = [0; batch_words],
}

// Works through `count` words' worth of codes, or as many as come before an unknown step, and
// returns how many that was. The codes for all of them have to be there already.
pub simd fn Sweeps.make(
  self,
  recipes: ProofOnly<Recipes>,
  edit seen: Bits,
  edit lacking: Size,
  count: Size,
) -> Size {
  require count * word_bits <= seen.size() and lacking < max_handful
  proved require @is_for(recipes) and seen.is_valid() and lacking < recipes.handful
  spec before = (old seen).items()
  claim result <= count and seen.is_valid()
  claim recipes.has_worked(before, old lacking, result * word_bits, seen.items(), lacking)

  // The last sweep may read past the tail, though nothing comes of what it finds there.
  seen.make_room(64 * count + 8 * window_bytes)
  var batch = Batch {}, made: Size = 0
  proof work_starts(recipes, before, lacking)
  while made < count {
    invariant (seen.tail + 64 * (count - made)) / 8 + window_bytes <= seen.bytes.size
    decreases count - made

    wanted = min(count - made, batch_words)
    spec now = seen.items()
    spec was_lacking = lacking
    written = @make_batch(recipes, edit seen, edit lacking, wanted, edit batch)
    proof work_goes_on(
      recipes,
      before,
      old lacking,
      made * word_bits,
      now,
      was_lacking,
      written * word_bits,
      batch.output(written),
    )
    made += written
    if written < wanted { break }
  }

  made
}

inline fn Sweeps.make_batch(
  self,
  recipes: ProofOnly<Recipes>,
  edit seen: Bits,
  edit lacking: Size,
  wanted: Size,
  edit batch: Batch,
) -> Size {
  require wanted <= batch_words
  proved require @is_for(recipes) and seen.is_valid() and lacking < recipes.handful
  proved require wanted * word_bits <= seen.items().size
    and seen.tail / 8 + window_bytes <= seen.bytes.size
  spec before = (old seen).items()
  claim result <= wanted and seen.is_valid() and seen.tail <= old seen.tail + 64 * result
  claim seen.bytes.size == old seen.bytes.size
  claim seen.items() == before[result * word_bits..] + batch.output(result)
  claim recipes.works(before[..result * word_bits], old lacking, batch.output(result))
  claim lacking == recipes.lacking_after(old lacking, recipes.weight(before[..result * word_bits]))

  sweeps = wanted.ceil_div(words_per_sweep)
  @find_places(proof_only(recipes.handful), seen.bytes, seen.head, u8(lacking), sweeps, edit batch)
  @spell(sweeps, edit batch)
  spec reading = Reading {
    handful: recipes.handful,
    bytes: seen.bytes,
    head: seen.head,
    lacking,
    low: batch.low,
    high: batch.high,
    count: sweeps * sweep_bytes,
  }

  prove every k in 0..wanted {
    batch.counts[k] > 64 or fits(batch.words[k], batch.counts[k])
  } by {
    word_spans(self, recipes, reading, 4 * k)
  }

  written = batch.write(edit seen, wanted)
  proof batch_works(self, recipes, reading, batch, written)
  prove reading.input(0, 4 * written) == before[..written * word_bits]
  if written > 0 {
    lacking = @lacking_after(proof_only(recipes.handful), batch.high[4 * written - 1])
  }

  seen.drop(written * word_bits)
  written
}

// Returns what the tape lacks after the nibble that has this place in the tables.
inline fn Sweeps.lacking_after(self, handful: ProofOnly<Int>, place: u8) -> Size {
  proved require @counts_by(handful)
  claim result == @next_row(place, handful)

  @remainders[Int(place >> 4) + @turns[Int(place & 15)]]
}

inline fn Sweeps.find_places(
  self,
  handful: ProofOnly<Int>,
  bytes: [u8],
  head: Size,
  lacking: u8,
  sweeps: Size,
  edit batch: Batch,
) {
  require sweeps <= batch_size
  proved require @counts_by(handful) and lacking < handful
  claim @have_places(handful, bytes, head, lacking, batch.low, batch.high, sweeps * sweep_bytes)

  var carried = [lacking; 64]
  for sweep in 0..sweeps {
    spec start = sweep * sweep_bytes

    invariant @have_places(handful, bytes, head, lacking, batch.low, batch.high, start)
    invariant every k in 0..64 {
      carried[k] == @row_before(handful, batch.high, lacking, start)
    }

    input = read(bytes, (head >> 3) + sweep * sweep_bytes, head & 7)
    (low, high) = @places(handful, input, edit carried)
    for k in 0..64 { batch.low[sweep * sweep_bytes + k] = low[k] }
    for k in 0..64 { batch.high[sweep * sweep_bytes + k] = high[k] }
  }
}

// Returns the places of one sweep's low and high nibbles. Each lane of `carried` has what's
// lacking.
inline fn Sweeps.places(
  self,
  handful: ProofOnly<Int>,
  input: Lanes,
  edit carried: Lanes,
) -> (Lanes, Lanes) {
  spec from = (old carried)[0]
  proved require @counts_by(handful)
    and carried[0] < handful
    and every k in 0..64 { carried[k] == carried[0] }
  claim every k in 0..64 {
    @are_places(
      handful,
      input[k],
      @row_before(handful, result.1, from, k),
      result.0[k],
      result.1[k],
      @next_row(result.1[k], handful),
    )
  }

  claim every k in 0..64 { carried[k] == @next_row(result.1[63], handful) }

  var low = [u8(0); 64], high = [u8(0); 64], turns = [u8(0); 64]
  for k in 0..64 { low[k] = input[k] & 15 }
  for k in 0..64 { high[k] = input[k] >> 4 }
  low_turns = look_up(@turns, low)
  high_turns = look_up(@turns, high)
  prove every k in 0..64 {
    low_turns[k] == @turns[Int(input[k] & 15)] and low_turns[k] < 4
  }

  prove every k in 0..64 {
    high_turns[k] == @turns[Int(input[k] >> 4)] and high_turns[k] < 4
  }

  for k in 0..64 { turns[k] = low_turns[k] +% high_turns[k] }

  // The sums stay below 64: eight bytes' turns are at most 48, and nine remainders at most 27.
  sums = @running_sums(handful, turns)
  var after = [u8(0); 64], last = [u8(0); 64]
  for k in 0..64 { last[k] = sums[63] }
  for k in 0..64 { after[k] = sums[k] +% carried[k] }
  for k in 0..64 { last[k] = last[k] +% carried[k] }
  prove every k in 0..64 { after[k] == sums[k] + from and last[k] == after[63] }
  carried = look_up(@remainders, last)

  // Every handful divides 12, so adding that changes no remainder.
  var before_high = [u8(0); 64], before_low = [u8(0); 64]
  for k in 0..64 { before_high[k] = after[k] +% 12 -% high_turns[k] }
  for k in 0..64 { before_low[k] = before_high[k] -% low_turns[k] }
  low_rows = look_up(@rows, before_low)
  high_rows = look_up(@rows, before_high)
  var low_places = [u8(0); 64], high_places = [u8(0); 64]
  for k in 0..64 { low_places[k] = low[k] | low_rows[k] }
  for k in 0..64 { high_places[k] = high[k] | high_rows[k] }
  prove every k in 0..64 {
    @are_places(
      handful,
      input[k],
      (lane(sums, k - 1) + from) % handful,
      low_places[k],
      high_places[k],
      Int(after[k]) % handful,
    )
  } by {
    prove (lane(sums, k) - lane(sums, k - 1) - lane(turns, k) + lane(turns, k - 64)) % handful == 0
    places_follow(self, handful, input[k], lane(sums, k - 1) + from, after[k])
  }

  prove every k in 0..64 {
    @next_row(high_places[k], handful) == Int(after[k]) % handful
  }

  prove every k in 0..64 {
    @row_before(handful, high_places, from, k) == (lane(sums, k - 1) + from) % handful
  }

  (low_places, high_places)
}

// Adds up the turns as far as each lane, give or take whole handfuls.
inline fn Sweeps.running_sums(self, handful: ProofOnly<Int>, turns: Lanes) -> Lanes {
  proved require @counts_by(handful) and is_at_most(turns, 6)
  claim adds_up(result, turns, 64, handful) and is_at_most(result, 24)

  twos = plus_earlier(turns, 1)
  fours = plus_earlier(twos, 2)
  proof sums_double(twos, fours, turns, 2, handful)
  prove is_at_most(fours, 24)
  eights = plus_earlier(fours, 4)
  proof sums_double(fours, eights, turns, 4, handful)
  reduced = look_up(@remainders, eights)
  proof remainders_add_up(eights, reduced, turns, 8, handful)
  prove is_at_most(reduced, 3)
  sixteens = plus_earlier(reduced, 8)
  proof sums_double(reduced, sixteens, turns, 8, handful)
  prove is_at_most(sixteens, 6)
  halves = plus_earlier(sixteens, 16)
  proof sums_double(sixteens, halves, turns, 16, handful)
  all = plus_earlier(halves, 32)
  proof sums_double(halves, all, turns, 32, handful)
  all
}

// Joins what each byte's two nibbles append, then each two bytes, and then each four. A wider lane
// holds an even and an odd one of the last round's, so little has to move between lanes.
inline fn Sweeps.spell(self, sweeps: Size, edit batch: Batch) {
  require sweeps <= batch_size
  claim @has_words(batch, sweeps * words_per_sweep)

  for sweep in 0..sweeps {
    invariant @has_words(batch, sweep * words_per_sweep)

    var low = [u8(0); 64], high = [u8(0); 64], counts8 = [u8(0); 64]
    for k in 0..64 { low[k] = batch.low[sweep * sweep_bytes + k] }
    for k in 0..64 { high[k] = batch.high[sweep * sweep_bytes + k] }
    (low_counts, high_counts) = (look_up(@counts, low), look_up(@counts, high))
    for k in 0..64 { counts8[k] = low_counts[k] +% high_counts[k] }

    (even, odd) = join_nibbles(look_up(@codes, low), low_counts, look_up(@codes, high))
    spec start = sweep * sweep_bytes
    prove every k in 0..64 { counts8[k] == @byte_count(batch.low, batch.high, start + k) }
    prove every k in 0..32 { even[k] == @byte_codes(batch.low, batch.high, start + 2 * k) }
    prove every k in 0..32 {
      odd[k] == @byte_codes(batch.low, batch.high, start + 2 * k + 1)
    }

    (front, back, sums) = join_bytes(even, odd, counts8)
    prove every k in 0..32 { sums[k] == @pair_count(batch.low, batch.high, start + 2 * k) }

    (words, counts) = join_pairs(front, back, sums)

    at = sweep * words_per_sweep
    for k in 0..16 { batch.counts[at + k] = counts[k] }
    for k in 0..16 { batch.words[at + k] = words[k] }
  }
}

// Returns the codes for the even bytes, and for the odd ones.
inline fn join_nibbles(low: Lanes, low_counts: Lanes, high: Lanes) -> ([u16; 32], [u16; 32]) {
  claim every k in 0..32 {
    result.0[k] == join8(low[2 * k], low_counts[2 * k], high[2 * k])
  }

  claim every k in 0..32 {
    result.1[k] == join8(low[2 * k + 1], low_counts[2 * k + 1], high[2 * k + 1])
  }

  (a, b, n) = (as_u16s(low), as_u16s(high), as_u16s(low_counts))
  var even = [u16(0); 32], odd = [u16(0); 32]
  for k in 0..32 { even[k] = (a[k] & 255) | ((b[k] & 255) <<% Int(n[k] & 15)) }
  for k in 0..32 {
    odd[k] = (a[k] >> 8) | ((b[k] >> 8) <<% Int((n[k] >> 8) & 15))
  }

  (even, odd)
}

// Returns the codes for each word's first two bytes and for its last two, and each two's count.
inline fn join_bytes(
  even: [u16; 32],
  odd: [u16; 32],
  counts: Lanes,
) -> ([u32; 16], [u32; 16], [u16; 32]) {
  claim every k in 0..16 {
    result.0[k] == join16(even[2 * k], counts[4 * k], odd[2 * k])
  }

  claim every k in 0..16 {
    result.1[k] == join16(even[2 * k + 1], counts[4 * k + 2], odd[2 * k + 1])
  }

  claim every k in 0..32 { result.2[k] == Int(counts[2 * k]) + Int(counts[2 * k + 1]) }

  counts16 = as_u16s(counts)
  var sums = [u16(0); 32], front = [u32(0); 16], back = [u32(0); 16]
  for k in 0..32 { sums[k] = (counts16[k] & 255) +% (counts16[k] >> 8) }
  (c, d, m) = (as_u32s(even), as_u32s(odd), as_u32s(counts16))

  for k in 0..16 {
    front[k] = (c[k] & 0xffff) | ((d[k] & 0xffff) <<% Int(m[k] & 31))
  }

  for k in 0..16 {
    back[k] = (c[k] >> 16) | ((d[k] >> 16) <<% Int((m[k] >> 16) & 31))
  }

  (front, back, sums)
}

// Returns each word's codes and its count.
inline fn join_pairs(front: [u32; 16], back: [u32; 16], sums: [u16; 32]) -> ([u64; 16], [u32; 16]) {
  claim every k in 0..16 { result.0[k] == join32(front[k], sums[2 * k], back[k]) }
  claim every k in 0..16 { result.1[k] == Int(sums[2 * k]) + Int(sums[2 * k + 1]) }

  sums32 = as_u32s(sums)
  var words = [u64(0); 16], counts = [u32(0); 16]
  for k in 0..16 { counts[k] = (sums32[k] & 0xffff) +% (sums32[k] >> 16) }
  for k in 0..16 {
    words[k] = u64(front[k]) | (u64(back[k]) <<% Int(sums32[k] & 63))
  }

  (words, counts)
}

// Appends the first `wanted` words, or those before an unknown step, and returns how many that was.
inline fn Batch.write(self, edit seen: Bits, wanted: Size) -> Size {
  require wanted <= batch_words
  proved require seen.is_valid() and seen.tail / 8 + window_bytes <= seen.bytes.size
  proved require every k in 0..wanted { @counts[k] > 64 or fits(@words[k], @counts[k]) }
  claim result <= wanted and every k in 0..result { @counts[k] <= 64 }
  claim seen.is_valid() and seen.items() == (old seen).items() + @output(result)
  claim seen.tail <= old seen.tail + 64 * result and seen.bytes.size == old seen.bytes.size

  edit window = seen.bytes[seen.tail >> 3..(seen.tail >> 3) + window_bytes]
  var end = u64(seen.tail & 7), unwritten = u64(window[0]), written: Size = 0, most: u32 = 0
  spec first = bits_in(window, 0, Int(end))
  for k, count in @counts[..wanted] {
    invariant every earlier in 0..k { @counts[earlier] <= most }

    most = max(most, count)
  }

  if most <= max_bits {
    for k in 0..wanted {
      invariant is_filled(window, end, unwritten, first + @output(k)) and end < 8 + 64 * k

      put(edit window, edit end, edit unwritten, @words[k], @counts[k])
    }

    written = wanted
  }

  // A word that's too long for one store takes two.
  while written < wanted and @counts[written] <= 64 {
    invariant written <= wanted and every k in 0..written { @counts[k] <= 64 }
    invariant is_filled(window, end, unwritten, first + @output(written)) and end < 8 + 64 * written
    decreases wanted - written

    front = min(@counts[written], 32)
    proof word_has_halves(@words[written], @counts[written])
    put(edit window, edit end, edit unwritten, @words[written] & 0xffff_ffff, front)
    put(edit window, edit end, edit unwritten, @words[written] >> 32, @counts[written] - front)
    written += 1
  }

  seen.tail = (seen.tail & ~7) + Int(end)
  proof window_appends(old seen, seen, @output(written))
  written
}

// Stores a word at the bit `end`, behind what's `unwritten` of that byte.
inline fn put(edit window: [u8], edit end: u64, edit unwritten: u64, word: u64, count: u32) {
  proved require is_filled(window, end, unwritten, bits_in(window, 0, end))
  proved require fits(word, count) and count <= max_bits and end < 1 << 32
  claim is_filled(window, end, unwritten, bits_in(old window, 0, old end) + bits_of(word, count))
  claim end == old end + count

  filled = end & 7
  unwritten |= word <<% Int(filled)
  window.store_le64(Int(end >> 3), unwritten)
  proof store_appends(old window, window, end, word, count)
  unwritten = unwritten >> Int((filled +% u64(count)) & 56)
  end = end +% u64(count)
}

// Returns the codes that start `skipped` bits into the byte `at`.
inline fn read(bytes: [u8], at: Size, skipped: Int) -> Lanes {
  require 0 <= skipped < 8
  claim every k in 0..64 { result[k] == byte_at(bytes, 8 * (at + k) + skipped) }

  input = bytes[at..at + sweep_bytes + 8]
  var later = [u64(0); 8], words = [u64(0); 8], lanes = [u8(0); 64]
  for k in 0..8 { later[k] = input.load_le64(8 * k + 8) <<% 1 }
  for k in 0..8 {
    words[k] = (input.load_le64(8 * k) >> skipped) | (later[k] <<% (63 - skipped))
  }

  for k in 0..64 { lanes[k] = u8.wrap(words[k / 8] >> (8 * (k % 8))) }
  prove every k in 0..64 { lanes[k] == byte_at(bytes, 8 * (at + k) + skipped) } by {
    lane_is_byte(input, 8 * (k / 8), skipped, k % 8)
    prove byte_at(input, 8 * k + skipped) == byte_at(bytes, 8 * (at + k) + skipped)
  }

  lanes
}

inline fn look_up(table: Lanes, indexes: Lanes) -> Lanes {
  claim every k in 0..64 { result[k] == table[Int(indexes[k] & 63)] }

  var found = [u8(0); 64]
  for k in 0..64 { found[k] = table[Int(indexes[k] & 63)] }
  found
}

// Adds to each lane the one that's `distance` before it.
inline fn plus_earlier(lanes: Lanes, distance: Int) -> Lanes {
  proved require distance > 0 and is_at_most(lanes, 127)
  claim every k in 0..64 { result[k] == lane(lanes, k) + lane(lanes, k - distance) }

  var sums = [u8(0); 64]
  for k in 0..64 {
    sums[k] = lanes[k] +% if k >= distance { lanes[(k - distance) & 63] } else { 0 }
  }

  sums
}

// These two take a vector's bytes as wider lanes, which costs nothing.
inline fn as_u16s(lanes: Lanes) -> [u16; 32] {
  claim every k in 0..32 {
    result[k] & 255 == lanes[2 * k] and result[k] >> 8 == lanes[2 * k + 1]
  }

  var wider = [u16(0); 32]
  for k in 0..32 { wider[k] = u16(lanes[2 * k]) | (u16(lanes[2 * k + 1]) << 8) }
  wider
}

inline fn as_u32s(lanes: [u16; 32]) -> [u32; 16] {
  claim every k in 0..16 {
    result[k] & 0xffff == lanes[2 * k] and result[k] >> 16 == lanes[2 * k + 1]
  }

  var wider = [u32(0); 16]
  for k in 0..16 { wider[k] = u32(lanes[2 * k]) | (u32(lanes[2 * k + 1]) << 16) }
  wider
}
