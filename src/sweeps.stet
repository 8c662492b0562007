// Makes hundreds of steps on a tape at once, in vector lanes. It's for up to four dishes, short
// rules and small handfuls, whose table of what a nibble of codes appends fits in one vector.
//
// A sweep reads 64 bytes of codes. A running sum gives what the tape lacks at each nibble, and with
// that each is looked up. Neighbors are then joined, until every four bytes have made one word.
import ./bits { Bits, max_bits }
import ./recipes { Effect, Recipes }

const max_handful = 4

// A word comes from this many bits of codes.
pub const word_bits = 32
const words_per_sweep = 16
const sweep_bytes = 64

// This count of bits says that the nibble has a step that the table can't make. It's more than a
// word can have, and two of them still fit in a byte.
const unknown: u8 = 100

type Lanes = [u8; sweep_bytes]

// `codes` and `counts` go by 16 * lacking + nibble. `turns` goes by nibble, and is what that adds
// to `lacking`, modulo the handful. `remainders` has each number modulo the handful, and `rows` 16
// times that.
pub type Sweeps { codes: Lanes, counts: Lanes, turns: Lanes, remainders: Lanes, rows: Lanes }

// Returns none if the rules don't fit.
pub fn Sweeps.new(recipes: Recipes) -> Sweeps? {
  (handful, width, longest_rule) = (recipes.handful, recipes.alphabet.width, recipes.longest_quick)
  if handful > max_handful or width > 2 { return none }
  if (4 / width * longest_rule).ceil_div(handful) * width > 8 { return none }
  var sweeps = Sweeps {
    codes: [0; 64],
    counts: [unknown; 64],
    turns: [0; 64],
    remainders: [0; 64],
    rows: [0; 64],
  }

  for number in 0..64 {
    sweeps.remainders[number] = u8(number % handful)
    sweeps.rows[number] = u8(16 * (number % handful))
  }

  for nibble in 0..16 {
    for lacking in 0..handful {
      all = nibble_effect(recipes, nibble, lacking) else continue
      sweeps.codes[16 * lacking + nibble] = u8(all.codes)
      sweeps.counts[16 * lacking + nibble] = u8(all.count)
      sweeps.turns[nibble] = u8((-all.plates).floor_mod(handful))
    }
  }

  sweeps
}

fn nibble_effect(recipes: Recipes, nibble: Size, lacking: Size) -> Effect? {
  (handful, width) = (recipes.handful, recipes.alphabet.width)
  var all = Effect { codes: 0, count: 0, plates: 0 }
  for offset in 0..4 by width {
    code = (nibble >> offset) & ((1 << width) - 1)
    step = try recipes.effect(code, (lacking - all.plates).floor_mod(handful))
    all.codes |= step.codes << all.count
    all.count += step.count
    all.plates += step.plates
  }

  all
}

// Each pass goes over this many sweeps. Short passes keep the processor busier than one long one.
const batch_size = 8
const batch_bytes = batch_size * sweep_bytes
const batch_words = batch_size * words_per_sweep

// A batch's stores all fall within this many bytes of the tail.
const window_bytes = 8 * batch_words + 8

// `low` and `high` have where each byte's nibbles are in the tables. `words` has what each four
// bytes append, and `counts` how many bits that is.
data Batch {
  low: [u8; batch_bytes] = [0; batch_bytes],
  high: [u8; batch_bytes] = [0; batch_bytes],
  words: [u64; batch_words] = [0; batch_words],
  counts: [u32; batch_words] = [0; batch_words],
}

// Works through `count` words' worth of codes, or as many as come before an unknown step, and
// returns how many that was. The codes for all of them have to be there already.
pub simd fn Sweeps.make(self, edit seen: Bits, edit lacking: Size, count: Size) -> Size {
  require count * word_bits <= seen.size() and lacking < max_handful

  // The last sweep may read past the tail, though nothing comes of what it finds there.
  seen.make_room(64 * count + 8 * window_bytes)
  var batch = Batch {}, made: Size = 0
  while made < count {
    wanted = min(count - made, batch_words)
    sweeps = wanted.ceil_div(words_per_sweep)
    @find_places(seen.bytes[seen.head >> 3..], seen.head & 7, u8(lacking), sweeps, edit batch)
    @spell(sweeps, edit batch)
    written = batch.write(edit seen, wanted)
    if written > 0 { lacking = @lacking_after(batch.high[4 * written - 1]) }
    seen.head += written * word_bits
    made += written
    if written < wanted { break }
  }

  made
}

// Returns what the tape lacks after the nibble that has this place in the tables.
inline fn Sweeps.lacking_after(self, place: u8) -> Size {
  @remainders[Int(place >> 4) + @turns[Int(place & 15)]]
}

inline fn Sweeps.find_places(
  self,
  bytes: [u8],
  skipped: Int,
  lacking: u8,
  sweeps: Size,
  edit batch: Batch,
) {
  require sweeps <= batch_size and 0 <= skipped < 8

  var carried = [lacking; 64]
  for sweep in 0..sweeps {
    input = read(bytes, sweep * sweep_bytes, skipped)
    var low = [u8(0); 64], high = [u8(0); 64], turns = [u8(0); 64]
    for k in 0..64 { low[k] = input[k] & 15 }
    for k in 0..64 { high[k] = input[k] >> 4 }
    low_turns = look_up(@turns, low)
    high_turns = look_up(@turns, high)
    for k in 0..64 { turns[k] = low_turns[k] +% high_turns[k] }

    // The sums stay below 64: eight bytes' turns are at most 48, and nine remainders at most 27.
    sums = look_up(@remainders, plus_earlier(plus_earlier(plus_earlier(turns, 1), 2), 4))
    var after = plus_earlier(plus_earlier(plus_earlier(sums, 8), 16), 32), last = [u8(0); 64]
    for k in 0..64 { last[k] = after[63] }
    for k in 0..64 { after[k] = after[k] +% carried[k] }
    for k in 0..64 { last[k] = last[k] +% carried[k] }
    carried = look_up(@remainders, last)

    // Every handful divides 12, so adding that changes no remainder.
    var before_high = [u8(0); 64], before_low = [u8(0); 64]
    for k in 0..64 { before_high[k] = after[k] +% 12 -% high_turns[k] }
    for k in 0..64 { before_low[k] = before_high[k] -% low_turns[k] }
    low_rows = look_up(@rows, before_low)
    high_rows = look_up(@rows, before_high)
    for k in 0..64 { batch.low[sweep * sweep_bytes + k] = low[k] | low_rows[k] }
    for k in 0..64 { batch.high[sweep * sweep_bytes + k] = high[k] | high_rows[k] }
  }
}

// Joins what each byte's two nibbles append, then each two bytes, and then each four. A wider lane
// holds an even and an odd one of the last round's, so little has to move between lanes.
inline fn Sweeps.spell(self, sweeps: Size, edit batch: Batch) {
  require sweeps <= batch_size

  for sweep in 0..sweeps {
    var low = [u8(0); 64], high = [u8(0); 64], counts8 = [u8(0); 64]
    for k in 0..64 { low[k] = batch.low[sweep * sweep_bytes + k] }
    for k in 0..64 { high[k] = batch.high[sweep * sweep_bytes + k] }
    (low_counts, high_counts) = (look_up(@counts, low), look_up(@counts, high))
    for k in 0..64 { counts8[k] = low_counts[k] +% high_counts[k] }

    (a, b) = (as_u16s(look_up(@codes, low)), as_u16s(look_up(@codes, high)))
    (n, counts16) = (as_u16s(low_counts), as_u16s(counts8))
    var even = [u16(0); 32], odd = [u16(0); 32], sums = [u16(0); 32]
    for k in 0..32 { even[k] = (a[k] & 255) | ((b[k] & 255) <<% Int(n[k] & 15)) }
    for k in 0..32 {
      odd[k] = (a[k] >> 8) | ((b[k] >> 8) <<% Int((n[k] >> 8) & 15))
    }

    for k in 0..32 { sums[k] = (counts16[k] & 255) +% (counts16[k] >> 8) }

    (c, d, m, counts32) = (as_u32s(even), as_u32s(odd), as_u32s(counts16), as_u32s(sums))
    var front = [u32(0); 16], back = [u32(0); 16]
    for k in 0..16 {
      front[k] = (c[k] & 0xffff) | ((d[k] & 0xffff) <<% Int(m[k] & 31))
    }

    for k in 0..16 {
      back[k] = (c[k] >> 16) | ((d[k] >> 16) <<% Int((m[k] >> 16) & 31))
    }

    at = sweep * words_per_sweep
    for k in 0..16 {
      batch.counts[at + k] = (counts32[k] & 0xffff) +% (counts32[k] >> 16)
    }

    for k in 0..16 {
      batch.words[at + k] = u64(front[k]) | (u64(back[k]) <<% Int(counts32[k] & 63))
    }
  }
}

// Appends the first `wanted` words, or those before an unknown step, and returns how many that was.
inline fn Batch.write(self, edit seen: Bits, wanted: Size) -> Size {
  require wanted <= batch_words

  edit window = seen.bytes[seen.tail >> 3..(seen.tail >> 3) + window_bytes]
  var end = u64(seen.tail & 7), unwritten = u64(window[0]), written: Size = 0, most: u32 = 0
  for count in @counts[..wanted] { most = max(most, count) }
  if most <= max_bits {
    for k in 0..wanted {
      put(edit window, edit end, edit unwritten, @words[k], @counts[k])
    }

    written = wanted
  }

  // A word that's too long for one store takes two.
  while written < wanted and @counts[written] <= 64 {
    front = min(@counts[written], 32)
    put(edit window, edit end, edit unwritten, @words[written] & 0xffff_ffff, front)
    put(edit window, edit end, edit unwritten, @words[written] >> 32, @counts[written] - front)
    written += 1
  }

  seen.tail = (seen.tail & ~7) + Int(end)
  written
}

// Stores a word at the bit `end`, behind what's `unwritten` of that byte.
inline fn put(edit window: [u8], edit end: u64, edit unwritten: u64, word: u64, count: u32) {
  filled = end & 7
  unwritten |= word <<% Int(filled)
  window.store_le64(Int(end >> 3), unwritten)
  unwritten = unwritten >> Int((filled +% u64(count)) & 56)
  end = end +% u64(count)
}

// Returns the codes that start `skipped` bits into the byte `at`.
inline fn read(bytes: [u8], at: Size, skipped: Int) -> Lanes {
  require 0 <= skipped < 8

  input = bytes[at..at + sweep_bytes + 8]
  var words = [u64(0); 8], lanes = [u8(0); 64]
  for k in 0..8 { words[k] = input.load_le64(8 * k + 8) <<% 1 }
  for k in 0..8 {
    words[k] = (input.load_le64(8 * k) >> skipped) | (words[k] <<% (63 - skipped))
  }

  for k in 0..64 { lanes[k] = u8.wrap(words[k / 8] >> (8 * (k % 8))) }
  lanes
}

inline fn look_up(table: Lanes, indexes: Lanes) -> Lanes {
  var found = [u8(0); 64]
  for k in 0..64 { found[k] = table[Int(indexes[k] & 63)] }
  found
}

// Adds to each lane the one that's `distance` before it.
inline fn plus_earlier(lanes: Lanes, distance: Int) -> Lanes {
  var sums = [u8(0); 64]
  for k in 0..64 {
    sums[k] = lanes[k] +% if k >= distance { lanes[(k - distance) & 63] } else { 0 }
  }

  sums
}

// These two take a vector's bytes as wider lanes, which costs nothing.
inline fn as_u16s(lanes: Lanes) -> [u16; 32] {
  var wider = [u16(0); 32]
  for k in 0..32 { wider[k] = u16(lanes[2 * k]) | (u16(lanes[2 * k + 1]) << 8) }
  wider
}

inline fn as_u32s(lanes: [u16; 32]) -> [u32; 16] {
  var wider = [u32(0); 16]
  for k in 0..16 { wider[k] = u32(lanes[2 * k]) | (u32(lanes[2 * k + 1]) << 16) }
  wider
}
