// Why a tape that's in a loop has to meet one of its trail's marks.
part of trail

spec fn sample_of(bits: [Bool], sample: Int) -> u64 {
  count = min(bits.size, max_bits)
  at = (bits.size - count) * sample.clamp(0, sketch_samples) / sketch_samples
  number_of(bits[at..at + count])
}

spec fn glance_of(size: u64, bits: [Bool]) -> Int {
  Int(mixed(mixed(0, size), sample_of(bits, 0)) >> (64 - glance_bits))
}

spec fn sketch_of(size: u64, bits: [Bool], samples: Int) -> u64 {
  if samples <= 0 {
    size
  } else {
    mixed(sketch_of(size, bits, samples - 1), sample_of(bits, samples - 1))
  }
}

// Whether this is the mark of any tape that stands for these plates.
spec fn is_mark(recipes: Recipes, mark: Mark, plates: [Dish]) -> Bool {
  size = u64(min(plates.size, 1 << 56))
  bits = recipes.encoded(plates, 0)
  mark.glance == glance_of(size, bits) and mark.sketch == sketch_of(size, bits, sketch_samples + 1)
}

// Whether the trail has all of the run's marks before the next one is due.
pub spec fn Trail.is_for(self, recipes: Recipes, shift: Shift) -> Bool {
  @spacing > 0
    and every index, mark in @marks { is_mark(recipes, mark, shift.plates_after(index * @spacing)) }
}

spec fn has_glance_at(glances: [u64], glance: Glance) -> Bool {
  glance / 64 < glances.size and has_bit(glances[glance / 64], glance % 64)
}

spec fn is_noted(glances: [u64], earliest: Map<u64, Size>, mark: Mark, step: Int) -> Bool {
  has_glance_at(glances, mark.glance) and earliest.get(mark.sketch) is some(found) and found <= step
}

// How many steps take a tape at `step` to where the next mark was left, one period before.
spec fn wait(step: Int, period: Int, spacing: Int) -> Int {
  require spacing > 0 and 0 < period <= step
  claim 0 < result <= spacing

  min(spacing - (step - period) % spacing, period)
}

// Returns the index of that mark, counting the tape's own as the last.
spec fn awaited(step: Int, period: Int, spacing: Int, count: Int) -> Int {
  require spacing > 0 and 0 < period <= step < count * spacing

  spec landing = step - period + wait(step, period, spacing)
  claim 0 <= result <= count and min(result * spacing, step) == landing
  claim if result < count { result * spacing == landing } else { landing == step }

  if wait(step, period, spacing) == period { count } else { (step - period) / spacing + 1 }
}
