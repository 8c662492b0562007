// What a sweep's tables and lanes hold.
part of sweeps

// Whether the steps for the input append the codes, and take what's lacking from `from` to `to`.
spec fn spans(recipes: Recipes, input: [Bool], from: Int, codes: u64, count: Int, to: Int) -> Bool {
  recipes.yields(input, from, codes, count)
    and to == recipes.lacking_after(from, recipes.weight(input))
}

proof fn spans_join(
  recipes: Recipes,
  a: [Bool],
  from: Int,
  a_codes: u64,
  a_count: Int,
  middle: Int,
  b: [Bool],
  b_codes: u64,
  b_count: Int,
  to: Int,
) {
  require spans(recipes, a, from, a_codes, a_count, middle)
    and spans(recipes, b, middle, b_codes, b_count, to)
  require a_count + b_count <= 64
  claim spans(recipes, a + b, from, joined(a_codes, a_count, b_codes), a_count + b_count, to)

  yields_join(recipes, a, from, a_codes, a_count, b, b_codes, b_count)
}

spec fn is_entry(recipes: Recipes, place: Int, codes: u8, count: u8, turn: u8) -> Bool {
  input = bits_of(u64(place.floor_mod(16)), 4)
  count == unknown
    or count <= 8
      and recipes.yields(input, place / 16, u64(codes), count)
      and turn == recipes.lacking_after(0, recipes.weight(input))
}

spec fn Sweeps.counts_by(self, handful: Int) -> Bool {
  0 < handful <= max_handful
    and (every nibble in 0..16 { @turns[nibble] < handful })
    and every number in 0..64 {
      @remainders[number] == number % handful and @rows[number] == 16 * (number % handful)
    }
}

spec fn Sweeps.has_entries_for(self, recipes: Recipes) -> Bool {
  every place in 0..64 {
    is_entry(recipes, place, @codes[place], @counts[place], @turns[place % 16])
  }
}

// Whether every entry that isn't unknown has what the recipes append.
pub spec fn Sweeps.is_for(self, recipes: Recipes) -> Bool {
  recipes.alphabet.width <= 2 and @counts_by(recipes.handful) and @has_entries_for(recipes)
}

// What's lacking after the nibble that has this place.
spec fn Sweeps.next_row(self, place: u8, handful: Int) -> Int {
  (Int(place) / 16 + @turns[Int(place) % 16]) % max(handful, 1)
}

// The eight bits from `at` on.
spec fn byte_at(bytes: [u8], at: Int) -> u8 {
  if at < 0 or at / 8 + 1 >= bytes.size { return 0 }
  u8.wrap((u64(bytes[at / 8]) | (u64(bytes[at / 8 + 1]) << 8)) >> (at % 8))
}

proof fn byte_has_bits(bytes: [u8], at: Int) {
  require at >= 0 and at / 8 + 1 < bytes.size
  claim bits_of(u64(byte_at(bytes, at)), 8) == bits_in(bytes, at, at + 8)
}

proof fn lane_is_byte(bytes: [u8], at: Int, skipped: Int, k: Int) {
  require 0 <= at and at + 16 <= bytes.size and 0 <= skipped < 8 and 0 <= k < 8

  spec word =
    (bytes.load_le64(at) >> skipped) | ((bytes.load_le64(at + 8) <<% 1) <<% (63 - skipped))
  claim u8.wrap(word >> (8 * k)) == byte_at(bytes, 8 * (at + k) + skipped)

  byte_of_load(bytes, at, k)
  if k < 7 { byte_of_load(bytes, at, k + 1) } else { byte_of_load(bytes, at + 8, 0) }
  byte_of_two_words(bytes.load_le64(at), bytes.load_le64(at + 8), skipped, k)
}

proof fn byte_of_two_words(low: u64, high: u64, skipped: Int, k: Int) {
  require 0 <= skipped < 8 and 0 <= k < 8

  spec next = if k < 7 { (low >> (8 * (k + 1))) & 255 } else { (high >> 0) & 255 }
  claim u8.wrap(((low >> skipped) | ((high <<% 1) <<% (63 - skipped))) >> (8 * k))
    == u8.wrap((((low >> (8 * k)) & 255) | (next << 8)) >> skipped)
}

spec fn lane(lanes: Lanes, k: Int) -> Int {
  if 0 <= k < 64 { lanes[k] } else { 0 }
}

// Whether each lane adds up the last `count` turns, give or take whole handfuls. It says so by how
// one lane differs from the one before.
spec fn adds_up(sums: Lanes, turns: Lanes, count: Int, handful: Int) -> Bool {
  handful > 0 and every k in 0..64 {
    (lane(sums, k) - lane(sums, k - 1) - lane(turns, k) + lane(turns, k - count)) % handful == 0
  }
}

spec fn is_at_most(lanes: Lanes, most: Int) -> Bool {
  every k in 0..64 { lanes[k] <= most }
}

proof fn sums_double(before: Lanes, after: Lanes, turns: Lanes, count: Int, handful: Int) {
  require 0 < handful <= max_handful and count > 0 and adds_up(before, turns, count, handful)
  require every k in 0..64 { after[k] == lane(before, k) + lane(before, k - count) }
  claim adds_up(after, turns, 2 * count, handful)
}

proof fn remainders_add_up(before: Lanes, after: Lanes, turns: Lanes, count: Int, handful: Int) {
  require 0 < handful <= max_handful and adds_up(before, turns, count, handful)
  require every k in 0..64 { after[k] == before[k] % handful }
  claim adds_up(after, turns, count, handful)
}

// Whether a byte's two places have its nibbles, and take what's lacking from `from` to `to`.
spec fn Sweeps.are_places(
  self,
  handful: Int,
  byte: u8,
  from: Int,
  low: u8,
  high: u8,
  to: Int,
) -> Bool {
  0 <= from < handful
    and low == 16 * from + byte % 16
    and high == 16 * @next_row(low, handful) + byte / 16
    and to == @next_row(high, handful)
}

proof fn places_follow(sweeps: Sweeps, handful: Int, byte: u8, earlier: Int, after: u8) {
  require sweeps.counts_by(handful) and earlier >= 0 and after <= 27

  spec low_turn = sweeps.turns[Int(byte & 15)]
  spec high_turn = sweeps.turns[Int(byte >> 4)]

  require (Int(after) - earlier - low_turn - high_turn) % handful == 0

  spec before_high = after +% 12 -% high_turn
  spec low = (byte & 15) | sweeps.rows[Int((before_high -% low_turn) & 63)]
  spec high = (byte >> 4) | sweeps.rows[Int(before_high & 63)]
  claim sweeps.are_places(handful, byte, earlier % handful, low, high, Int(after) % handful)

  rows_follow(earlier, low_turn, high_turn, after, handful)
  prove high == 16 * ((earlier % handful + low_turn) % handful) + byte / 16
}

proof fn rows_follow(earlier: Int, low: Int, high: Int, after: Int, handful: Int) {
  require 0 < handful <= max_handful
    and earlier >= 0
    and after >= 0
    and 0 <= low < 4
    and 0 <= high < 4
  require (after - earlier - low - high) % handful == 0

  spec middle = (earlier % handful + low) % handful
  claim (after + 12 - high - low) % handful == earlier % handful
  claim (after + 12 - high) % handful == middle
  claim (middle + high) % handful == after % handful
}

// What's lacking before the byte `at`.
spec fn Sweeps.row_before(self, handful: Int, high: [u8], lacking: Int, at: Int) -> Int {
  if 0 < at <= high.size { @next_row(high[at - 1], handful) } else { lacking }
}

// Whether these are the places of the first `count` bytes from the bit `head` on.
spec fn Sweeps.have_places(
  self,
  handful: Int,
  bytes: [u8],
  head: Int,
  lacking: Int,
  low: [u8],
  high: [u8],
  count: Int,
) -> Bool {
  count <= min(low.size, high.size) and every at in 0..count {
    @are_places(
      handful,
      byte_at(bytes, head + 8 * at),
      @row_before(handful, high, lacking, at),
      low[at],
      high[at],
      @next_row(high[at], handful),
    )
  }
}

// These three join two neighbors' codes, in lanes of each width.
spec fn join8(a: u8, count: u8, b: u8) -> u16 { u16(a) | (u16(b) <<% Int(count & 15)) }

spec fn join16(a: u16, count: u8, b: u16) -> u32 { u32(a) | (u32(b) <<% Int(count & 31)) }

spec fn join32(a: u32, count: u16, b: u32) -> u64 { u64(a) | (u64(b) <<% Int(count & 63)) }

proof fn narrow_joins_are_exact(a: u8, count: u8, b: u8) {
  require count <= 8
  claim join8(a, count, b) == joined(u64(a), count, u64(b))
}

proof fn middle_joins_are_exact(a: u16, count: u8, b: u16) {
  require count <= 16
  claim join16(a, count, b) == joined(u64(a), count, u64(b))
}

// What the byte `at` appends, then the two from there on, and then the four.
spec fn Sweeps.byte_codes(self, low: [u8], high: [u8], at: Int) -> u16 {
  (first, second) = (Int((low.get(at) else 0) & 63), Int((high.get(at) else 0) & 63))
  join8(@codes[first], @counts[first], @codes[second])
}

spec fn Sweeps.byte_count(self, low: [u8], high: [u8], at: Int) -> u8 {
  @counts[Int((low.get(at) else 0) & 63)] +% @counts[Int((high.get(at) else 0) & 63)]
}

spec fn Sweeps.pair_codes(self, low: [u8], high: [u8], at: Int) -> u32 {
  join16(@byte_codes(low, high, at), @byte_count(low, high, at), @byte_codes(low, high, at + 1))
}

spec fn Sweeps.pair_count(self, low: [u8], high: [u8], at: Int) -> u16 {
  u16(@byte_count(low, high, at)) + u16(@byte_count(low, high, at + 1))
}

spec fn Sweeps.word_codes(self, low: [u8], high: [u8], at: Int) -> u64 {
  join32(@pair_codes(low, high, at), @pair_count(low, high, at), @pair_codes(low, high, at + 2))
}

spec fn Sweeps.word_count(self, low: [u8], high: [u8], at: Int) -> Int {
  Int(@pair_count(low, high, at)) + Int(@pair_count(low, high, at + 2))
}

spec fn Sweeps.has_words(self, batch: Batch, count: Int) -> Bool {
  count <= batch_words and every k in 0..count {
    batch.words[k] == @word_codes(batch.low, batch.high, 4 * k)
      and batch.counts[k] == @word_count(batch.low, batch.high, 4 * k)
  }
}

proof fn nibble_spans(sweeps: Sweeps, recipes: Recipes, place: u8) {
  require sweeps.is_for(recipes) and place < 64

  spec count = sweeps.counts[Int(place)]
  claim count == unknown
    or count <= 8
      and spans(
        recipes,
        bits_of(u64(place % 16), 4),
        Int(place) / 16,
        u64(sweeps.codes[Int(place)]),
        count,
        sweeps.next_row(place, recipes.handful),
      )

  prove is_entry(recipes, place, sweeps.codes[Int(place)], count, sweeps.turns[Int(place) % 16])
}

proof fn byte_has_nibbles(byte: u8) {
  claim bits_of(u64(byte), 8) == bits_of(u64(byte % 16), 4) + bits_of(u64(byte / 16), 4)
}

// What a batch began with, and the places that were found for it.
spec data Reading {
  handful: Int,
  bytes: [u8],
  head: Int,
  lacking: Int,
  low: [u8],
  high: [u8],
  count: Int,
}

spec fn Reading.is_right(self, sweeps: Sweeps, recipes: Recipes) -> Bool {
  sweeps.is_for(recipes)
    and @handful == recipes.handful
    and @head >= 0
    and @head / 8 + @count < @bytes.size
    and sweeps.have_places(@handful, @bytes, @head, @lacking, @low, @high, @count)
}

spec fn Reading.input(self, from: Int, to: Int) -> [Bool] {
  bits_in(@bytes, @head + 8 * from, @head + 8 * to)
}

spec fn Reading.row(self, sweeps: Sweeps, at: Int) -> Int {
  sweeps.row_before(@handful, @high, @lacking, at)
}

proof fn inputs_join(reading: Reading, from: Int, middle: Int, to: Int) {
  require from <= middle <= to
  claim reading.input(from, to) == reading.input(from, middle) + reading.input(middle, to)
}

proof fn byte_spans(sweeps: Sweeps, recipes: Recipes, reading: Reading, at: Int) {
  require reading.is_right(sweeps, recipes) and 0 <= at < reading.count

  spec count = sweeps.byte_count(reading.low, reading.high, at)
  spec codes = u64(sweeps.byte_codes(reading.low, reading.high, at))
  claim count >= unknown
    or count <= 16
      and spans(
        recipes,
        reading.input(at, at + 1),
        reading.row(sweeps, at),
        codes,
        count,
        reading.row(sweeps, at + 1),
      )

  byte = byte_at(reading.bytes, reading.head + 8 * at)
  (low, high) = (reading.low[at], reading.high[at])
  prove sweeps.are_places(
    reading.handful,
    byte,
    reading.row(sweeps, at),
    low,
    high,
    reading.row(sweeps, at + 1),
  )
  prove low < 64 and high < 64 and low & 63 == low and high & 63 == high
  nibble_spans(sweeps, recipes, low)
  nibble_spans(sweeps, recipes, high)
  if count < unknown {
    byte_has_bits(reading.bytes, reading.head + 8 * at)
    byte_has_nibbles(byte)
    narrow_joins_are_exact(sweeps.codes[Int(low)], sweeps.counts[Int(low)], sweeps.codes[Int(high)])
    spans_join(
      recipes,
      bits_of(u64(byte % 16), 4),
      reading.row(sweeps, at),
      u64(sweeps.codes[Int(low)]),
      sweeps.counts[Int(low)],
      Int(high) / 16,
      bits_of(u64(byte / 16), 4),
      u64(sweeps.codes[Int(high)]),
      sweeps.counts[Int(high)],
      reading.row(sweeps, at + 1),
    )
  }
}

proof fn pair_spans(sweeps: Sweeps, recipes: Recipes, reading: Reading, at: Int) {
  require reading.is_right(sweeps, recipes) and 0 <= at and at + 2 <= reading.count

  spec count = sweeps.pair_count(reading.low, reading.high, at)
  spec codes = u64(sweeps.pair_codes(reading.low, reading.high, at))
  claim count >= unknown
    or count <= 32
      and spans(
        recipes,
        reading.input(at, at + 2),
        reading.row(sweeps, at),
        codes,
        count,
        reading.row(sweeps, at + 2),
      )

  byte_spans(sweeps, recipes, reading, at)
  byte_spans(sweeps, recipes, reading, at + 1)
  if count < unknown {
    (a, a_count) = (
      sweeps.byte_codes(reading.low, reading.high, at),
      sweeps.byte_count(reading.low, reading.high, at),
    )
    (b, b_count) = (
      sweeps.byte_codes(reading.low, reading.high, at + 1),
      sweeps.byte_count(reading.low, reading.high, at + 1),
    )
    middle_joins_are_exact(a, a_count, b)
    inputs_join(reading, at, at + 1, at + 2)
    spans_join(
      recipes,
      reading.input(at, at + 1),
      reading.row(sweeps, at),
      u64(a),
      a_count,
      reading.row(sweeps, at + 1),
      reading.input(at + 1, at + 2),
      u64(b),
      b_count,
      reading.row(sweeps, at + 2),
    )
  }
}

proof fn word_spans(sweeps: Sweeps, recipes: Recipes, reading: Reading, at: Int) {
  require reading.is_right(sweeps, recipes) and 0 <= at and at + 4 <= reading.count

  spec count = sweeps.word_count(reading.low, reading.high, at)
  spec codes = sweeps.word_codes(reading.low, reading.high, at)
  claim count > 64
    or spans(
      recipes,
      reading.input(at, at + 4),
      reading.row(sweeps, at),
      codes,
      count,
      reading.row(sweeps, at + 4),
    )

  pair_spans(sweeps, recipes, reading, at)
  pair_spans(sweeps, recipes, reading, at + 2)
  if count <= 64 {
    (a, a_count) = (
      sweeps.pair_codes(reading.low, reading.high, at),
      sweeps.pair_count(reading.low, reading.high, at),
    )
    (b, b_count) = (
      sweeps.pair_codes(reading.low, reading.high, at + 2),
      sweeps.pair_count(reading.low, reading.high, at + 2),
    )
    inputs_join(reading, at, at + 2, at + 4)
    spans_join(
      recipes,
      reading.input(at, at + 2),
      reading.row(sweeps, at),
      u64(a),
      a_count,
      reading.row(sweeps, at + 2),
      reading.input(at + 2, at + 4),
      u64(b),
      b_count,
      reading.row(sweeps, at + 4),
    )
  }
}

// All that the first `count` words append.
spec fn Batch.output(self, count: Int) -> [Bool] {
  if count <= 0 or count > batch_words { return [] }
  @output(count - 1) + bits_of(@words[count - 1], @counts[count - 1])
}

proof fn batch_works(sweeps: Sweeps, recipes: Recipes, reading: Reading, batch: Batch, count: Int) {
  require reading.is_right(sweeps, recipes) and 0 <= 4 * count <= reading.count
  require 0 <= reading.lacking < recipes.handful
    and reading.low == batch.low
    and reading.high == batch.high
  require sweeps.has_words(batch, count) and every k in 0..count { batch.counts[k] <= 64 }

  spec input = reading.input(0, 4 * count)
  claim recipes.works(input, reading.lacking, batch.output(count))
  claim reading.row(sweeps, 4 * count)
    == recipes.lacking_after(reading.lacking, recipes.weight(input))

  if count > 0 {
    at = 4 * (count - 1)
    batch_works(sweeps, recipes, reading, batch, count - 1)
    word_spans(sweeps, recipes, reading, at)
    inputs_join(reading, 0, at, at + 4)
    works_join(
      recipes,
      reading.input(0, at),
      reading.lacking,
      batch.output(count - 1),
      reading.input(at, at + 4),
      bits_of(batch.words[count - 1], batch.counts[count - 1]),
    )
  }
}

// Whether the window has these bits up to `end`, and `unwritten` is its byte there.
spec fn is_filled(window: [u8], end: Int, unwritten: u64, items: [Bool]) -> Bool {
  ends_at(window, end) and unwritten == window[end / 8] and bits_in(window, 0, end) == items
}

proof fn word_has_halves(word: u64, count: Int) {
  require fits(word, count)

  spec front = min(count, 32)
  claim fits(word & 0xffff_ffff, front) and fits(word >> 32, count - front) by bits
  claim bits_of(word, count)
    == bits_of(word & 0xffff_ffff, front) + bits_of(word >> 32, count - front)
}

// What's appended in a window at the tail's byte is appended to the whole queue.
proof fn window_appends(before: Bits, after: Bits, output: [Bool]) {
  spec start = before.tail / 8

  require before.is_valid() and start + window_bytes <= before.bytes.size
  require after.head == before.head and after.tail == before.tail + output.size
  require output.size <= 64 * batch_words and after.bytes.size == before.bytes.size
  require after.bytes[..start] == before.bytes[..start]

  spec was = before.bytes[start..start + window_bytes]
  spec now = after.bytes[start..start + window_bytes]
  spec end = before.tail % 8 + output.size

  require bits_in(now, 0, end) == bits_in(was, 0, before.tail % 8) + output and ends_at(now, end)

  claim after.is_valid() and after.items() == before.items() + output

  prove every at in before.head..after.tail {
    bit_in(after.bytes, at)
      == if at < before.tail { bit_in(before.bytes, at) } else { output[at - before.tail] }
  } by {
    if at >= 8 * start {
      prove bit_in(after.bytes, at) == bits_in(now, 0, end)[at - 8 * start]
    }
  }
}
