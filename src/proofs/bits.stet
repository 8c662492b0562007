// Numbers and bytes, as lists of bits.
part of bits

// The number's lowest bits.
pub spec fn bits_of(number: u64, count: Int) -> [Bool] {
  opaque

  claim result.size == max(count, 0)
  claim every i in 0..count { result[i] == has_bit(number, i) }

  range_list(0, count).map(i => has_bit(number, i))
}

// Whether the number has no more than `count` bits.
pub spec fn fits(number: u64, count: Int) -> Bool {
  count == 64 or 0 <= count < 64 and number >> count == 0
}

pub spec fn holds(number: u64, bits: [Bool]) -> Bool {
  fits(number, bits.size) and bits_of(number, bits.size) == bits
}

pub spec fn number_of(bits: [Bool]) -> u64 {
  opaque

  if bits.size == 0 {
    0
  } else {
    (number_of(bits[1..]) <<% 1) | if bits[0] { 1 } else { 0 }
  }
}

pub proof fn has_one_number(number: u64, bits: [Bool]) {
  require holds(number, bits)
  claim number == number_of(bits)
  decreases bits.size

  if bits.size > 0 {
    shifted_fits(number, 1, bits.size - 1)
    has_one_number(number >> 1, bits[1..])
  }
}

pub proof fn shifted_fits(number: u64, low: Int, high: Int) {
  require 0 <= low < 64 and high >= 0 and fits(number, low + high)
  claim fits(number >> low, high) by bits
}

pub proof fn bits_split(number: u64, low: Int, high: Int) {
  require 0 <= low < 64 and high >= 0 and low + high <= 64
  claim bits_of(number, low + high) == bits_of(number, low) + bits_of(number >> low, high)
}

proof fn bit_of_shifted(number: u64, low: Int, i: Int) {
  require 0 <= low < 64 and 0 <= i < 64
  claim has_bit(number >> low, i) == has_bit(number, low + i) by bits
}

pub proof fn mask_keeps(number: u64, count: Int) {
  require 0 <= count < 64
  claim holds(number & ((u64(1) << count) - 1), bits_of(number, count))
}

pub spec fn joined(low: u64, low_count: Int, high: u64) -> u64 {
  if 0 <= low_count < 64 { low | (high <<% low_count) } else { low }
}

pub proof fn bits_join(low: u64, low_count: Int, high: u64, high_count: Int) {
  require fits(low, low_count) and fits(high, high_count) and low_count + high_count <= 64
  claim holds(joined(low, low_count, high), bits_of(low, low_count) + bits_of(high, high_count))

  both = joined(low, low_count, high)
  prove fits(both, low_count + high_count) by bits
}

pub spec fn bit_in(bytes: [u8], at: Int) -> Bool {
  0 <= at < 8 * bytes.size and has_bit(u64(bytes[at / 8]), at % 8)
}

pub spec fn bits_in(bytes: [u8], from: Int, to: Int) -> [Bool] {
  opaque

  claim result.size == max(to - from, 0)
  claim every i in 0..to - from { result[i] == bit_in(bytes, from + i) }

  range_list(from, to).map(at => bit_in(bytes, at))
}

pub proof fn bit_of_load(bytes: [u8], at: Int, i: Int) {
  require 0 <= at and at + 8 <= bytes.size and 0 <= i < 64
  claim has_bit(bytes.load_le64(at), i) == bit_in(bytes, 8 * at + i)

  byte_of_load(bytes, at, i / 8)
}

pub proof fn byte_of_load(bytes: [u8], at: Int, k: Int) {
  require 0 <= at and at + 8 <= bytes.size and 0 <= k < 8
  claim (bytes.load_le64(at) >> (8 * k)) & 255 == bytes[at + k]
}

// A load and a shift give the bits from any position on.
pub proof fn load_has_bits(bytes: [u8], at: Int, count: Int) {
  require 0 <= at and at / 8 + 8 <= bytes.size and 0 <= count <= max_bits
  claim bits_of(bytes.load_le64(at / 8) >> (at % 8), count) == bits_in(bytes, at, at + count)

  word = bytes.load_le64(at / 8)
  prove every i in 0..count { has_bit(word >> (at % 8), i) == bit_in(bytes, at + i) } by {
    bit_of_shifted(word, at % 8, i)
    bit_of_load(bytes, at / 8, at % 8 + i)
  }
}

// Whether the rest of the tail's byte is 0.
pub spec fn ends_at(bytes: [u8], tail: Int) -> Bool {
  0 <= tail < 8 * bytes.size and fits(u64(bytes[tail / 8]), tail % 8)
}

// Storing the tail's byte again, with a number behind it, appends that number's bits.
pub proof fn store_appends(before: [u8], after: [u8], tail: Int, number: u64, count: Int) {
  require ends_at(before, tail) and fits(number, count) and count <= max_bits
  require tail / 8 + 8 <= after.size and after[..tail / 8] == before[..tail / 8]

  spec word = joined(u64(before[tail / 8]), tail % 8, number)

  require after.load_le64(tail / 8) == word

  claim bits_in(after, 0, tail + count) == bits_in(before, 0, tail) + bits_of(number, count)
  claim ends_at(after, tail + count)
  claim after[(tail + count) / 8] == word >> (8 * ((tail % 8 + count) / 8))

  bits_join(u64(before[tail / 8]), tail % 8, number, count)
  prove every at in 0..tail + count {
    bit_in(after, at) == if at < tail { bit_in(before, at) } else { has_bit(number, at - tail) }
  } by {
    if at >= tail / 8 * 8 { bit_of_load(after, tail / 8, at - tail / 8 * 8) }
  }

  filled = tail % 8 + count
  byte_of_load(after, tail / 8, filled / 8)
  last_byte_fits(word, filled)
}

proof fn last_byte_fits(word: u64, count: Int) {
  require 0 <= count < 64 and fits(word, count)

  spec last = word >> (8 * (count / 8))
  claim fits(last, count % 8) and last & 255 == last by bits
}

pub proof fn bits_in_split(bytes: [u8], from: Int, to: Int) {
  require 0 <= from <= to
  claim bits_in(bytes, from, to) == bits_in(bytes, 0, to)[from..]
}

// The highest bit in which two numbers differ.
proof fn highest_difference(a: u64, b: u64, count: Int) {
  require count < 64 and fits(a, count) and fits(b, count) and a != b

  spec top = (a ^ b).bit_width() - 1
  claim 0 <= top < count and has_bit(a, top) != has_bit(b, top) by bits
  claim every i in 0..64 { i <= top or has_bit(a, i) == has_bit(b, i) } by bits
}
