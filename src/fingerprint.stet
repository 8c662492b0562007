// A rolling hash of a row of plates, which follows the belt at a fixed cost for each plate. Equal
// rows have equal fingerprints. Different rows may have them too, so a match proves nothing.
import ./menu { Dish }

// The base is odd, so it has an inverse modulo 2^64, and multiplying by that divides by it.
const base: u64 = 0x9e37_79b9_7f4a_7c15
const inverse: u64 = 0xf1de_83e1_9937_733d

// `sum` adds up each plate's number times base^position, and `scale` is base^size.
pub type Fingerprint { sum: u64, scale: u64 }

pub fn Fingerprint.of(plates: [Dish]) -> Fingerprint {
  var fingerprint = Fingerprint { sum: 0, scale: 1 }
  for dish in plates {
    fingerprint.append(Fingerprint { sum: u64(Int(dish)), scale: base })
  }

  fingerprint
}

pub inline fn Fingerprint.append(edit self, next: Fingerprint) {
  @sum = @sum +% @scale *% next.sum
  @scale = @scale *% next.scale
}

pub inline fn Fingerprint.remove_first(edit self, dish: Dish) {
  @sum = (@sum -% u64(Int(dish))) *% inverse
  @scale = @scale *% inverse
}

pub inline fn Fingerprint.matches(self, other: Fingerprint) -> Bool { @sum == other.sum }

expect base *% inverse == 1

test "it depends on the plates, and not on how they got there" (
  gone: List<Dish>,
  kept: List<Dish>,
  added: List<Dish>,
) {
  var fingerprint = Fingerprint.of(gone + kept)
  for dish in gone { fingerprint.remove_first(dish) }
  fingerprint.append(Fingerprint.of(added))
  expect fingerprint == Fingerprint.of(kept + added)
}

test "it tells rows apart by their order" {
  expect not Fingerprint.of([:roll, :tuna]).matches(Fingerprint.of([:tuna, :roll]))
}
