// A rolling hash of a row of plates, which follows the belt at a fixed cost for each plate. Equal
// rows have equal fingerprints. Different rows may have them too, so a match proves nothing.
import ../menu { Dish }

// The base is odd, so it has an inverse modulo 2^64, and multiplying by that divides by it.
const base: u64 = 0x9e37_79b9_7f4a_7c15
const inverse: u64 = 0xf1de_83e1_9937_733d

// `sum` adds up each plate's number times base^position, and `scale` is base^size.
pub type Fingerprint { sum: u64, scale: u64 }

spec fn sum_of(plates: [Dish]) -> u64 {
  if plates.size == 0 { 0 } else { u64(Int(plates[0])) +% base *% sum_of(plates[1..]) }
}

spec fn scale_of(size: Int) -> u64 {
  if size <= 0 { 1 } else { base *% scale_of(size - 1) }
}

pub spec fn Fingerprint.is_of(self, plates: [Dish]) -> Bool {
  @sum == sum_of(plates) and @scale == scale_of(plates.size)
}

pub fn Fingerprint.of(plates: [Dish]) -> Fingerprint {
  claim result.is_of(plates)

  var fingerprint = Fingerprint { sum: 0, scale: 1 }
  for position, dish in plates {
    invariant fingerprint.is_of(plates[..position])

    proof sums_join(plates[..position], [dish])
    fingerprint.append(Fingerprint { sum: u64(Int(dish)), scale: base })
  }

  fingerprint
}

pub spec fn Fingerprint.joined(self, next: Fingerprint) -> Fingerprint {
  Fingerprint { sum: @sum +% @scale *% next.sum, scale: @scale *% next.scale }
}

pub inline fn Fingerprint.append(edit self, next: Fingerprint) {
  claim self == (old self).joined(next)

  @sum = @sum +% @scale *% next.sum
  @scale = @scale *% next.scale
}

pub spec fn Fingerprint.without(self, dish: Dish) -> Fingerprint {
  Fingerprint { sum: (@sum -% u64(Int(dish))) *% inverse, scale: @scale *% inverse }
}

pub inline fn Fingerprint.remove_first(edit self, dish: Dish) {
  claim self == (old self).without(dish)

  @sum = (@sum -% u64(Int(dish))) *% inverse
  @scale = @scale *% inverse
}

pub inline fn Fingerprint.matches(self, other: Fingerprint) -> Bool { @sum == other.sum }

pub proof fn follows_append(a: Fingerprint, front: [Dish], b: Fingerprint, back: [Dish]) {
  require a.is_of(front) and b.is_of(back)
  claim a.joined(b).is_of(front + back)

  sums_join(front, back)
}

pub proof fn follows_removal(fingerprint: Fingerprint, plates: [Dish]) {
  require fingerprint.is_of(plates) and plates.size > 0
  claim fingerprint.without(plates[0]).is_of(plates[1..])

  inverse_divides(sum_of(plates[1..]))
}

proof fn inverse_divides(number: u64) {
  claim (base *% number) *% inverse == number

  regroup(base, number, inverse)
}

proof fn regroup(a: u64, b: u64, c: u64) { claim (a *% b) *% c == (a *% c) *% b }

proof fn sums_join(front: [Dish], back: [Dish]) {
  claim sum_of(front + back) == sum_of(front) +% scale_of(front.size) *% sum_of(back)
  claim scale_of(front.size + back.size) == scale_of(front.size) *% scale_of(back.size)

  if front.size > 0 {
    sums_join(front[1..], back)
    base_spreads(sum_of(front[1..]), scale_of(front.size - 1), sum_of(back))
    base_spreads(0, scale_of(front.size - 1), scale_of(back.size))
  }
}

proof fn base_spreads(a: u64, b: u64, c: u64) {
  claim base *% (a +% b *% c) == base *% a +% (base *% b) *% c
}

expect base *% inverse == 1

test "it depends on the plates, and not on how they got there" (
  gone: List<Dish>,
  kept: List<Dish>,
  added: List<Dish>,
) {
  var fingerprint = Fingerprint.of(gone + kept)
  for dish in gone { fingerprint.remove_first(dish) }
  fingerprint.append(Fingerprint.of(added))
  expect fingerprint == Fingerprint.of(kept + added)
}

test "it tells rows apart by their order" {
  expect not Fingerprint.of([:roll, :tuna]).matches(Fingerprint.of([:tuna, :roll]))
}
