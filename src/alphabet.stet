// A code of a few bits for each dish that can reach a shift's belt.
import ./bits { bits_of, fits, has_one_number, number_of }
import ./menu { Dish, dish_count }
import ./shift { Shift }

pub type CodeWidth = Int where 1 <= it <= 5

pub type Alphabet {
  pub readonly dishes: List<Dish>,
  codes: [u8; dish_count],
  pub readonly width: CodeWidth,
}
  claim every dish in @dishes {
    @codes[Int(dish)] < @dishes.size and @dishes[Int(@codes[Int(dish)])] == dish
  }
  claim @dishes.size <= 1 << @width

pub spec fn Alphabet.knows(self, plates: [Dish]) -> Bool {
  every dish in plates { @dishes.has(dish) }
}

// Whether every plate of the shift's run has a code.
pub spec fn Alphabet.is_for(self, shift: Shift) -> Bool {
  @knows(shift.order.plates()) and every dish in @dishes { @knows(shift.chef.rule(dish)) }
}

pub fn Alphabet.new(shift: Shift) -> Alphabet {
  claim result.is_for(shift)

  dishes = reachable_dishes(shift)
  var codes = [u8(0); dish_count]
  for code, dish in dishes { codes[Int(dish)] = u8(code) }

  Alphabet { width: u64(max(dishes.size - 1, 1)).bit_width(), dishes, codes }
}

fn reachable_dishes(shift: Shift) -> List<Dish> {
  claim every dish in shift.order.plates() { result.has(dish) }
  claim every dish in result {
    every other in shift.chef.rule(dish) { result.has(other) }
  }

  var dishes = shift.order.dishes(), is_listed = [false; dish_count], next: Size = 0
  for dish in dishes { is_listed[Int(dish)] = true }
  while next < dishes.size {
    invariant every dish: Dish { not is_listed[Int(dish)] or dishes.has(dish) }
    invariant every i in 0..next {
      every other in shift.chef.rule(dishes[i]) { dishes.has(other) }
    }

    decreases dishes.size - next + is_listed.count(listed => not listed)

    spec before = dishes
    spec unlisted = is_listed.count(listed => not listed)
    if shift.chef.rules.get(dishes[next]) is some(rule) {
      for position, dish in rule.plates {
        invariant every i in 0..position { dishes.has(rule.plates[i]) }
        invariant dishes.size + is_listed.count(listed => not listed) == before.size + unlisted

        if not replace(edit is_listed[Int(dish)], true) { dishes.push(dish) }
      }
    }

    next += 1
  }

  dishes
}

pub spec fn Alphabet.code_bits(self, dish: Dish) -> [Bool] {
  bits_of(u64(@codes[Int(dish)]), @width)
}

pub inline fn Alphabet.code(self, dish: Dish) -> u64 {
  proved require @dishes.has(dish)
  claim fits(result, @width) and bits_of(result, @width) == @code_bits(dish)

  u64(@codes[Int(dish)])
}

// The dishes' codes, one after another.
pub spec fn Alphabet.packed(self, dishes: [Dish]) -> [Bool] {
  claim result.size == dishes.size * @width

  if dishes.size == 0 { [] } else { @code_bits(dishes[0]) + @packed(dishes[1..]) }
}

pub spec fn Alphabet.dish_of(self, code: [Bool]) -> Dish {
  if number_of(code) < @dishes.size { @dishes[Int(number_of(code))] } else { :avocado }
}

pub spec fn Alphabet.unpacked(self, codes: [Bool]) -> [Dish] {
  decreases codes.size

  if codes.size < @width { [] } else { [@dish_of(codes[..@width])] + @unpacked(codes[@width..]) }
}

pub proof fn codes_read_back(alphabet: Alphabet, dish: Dish) {
  require alphabet.dishes.has(dish)

  spec code = number_of(alphabet.code_bits(dish))
  claim code < alphabet.dishes.size and alphabet.dishes[Int(code)] == dish
  claim fits(u64(alphabet.codes[Int(dish)]), alphabet.width)

  has_one_number(u64(alphabet.codes[Int(dish)]), alphabet.code_bits(dish))
}

pub proof fn packed_joins(alphabet: Alphabet, front: [Dish], back: [Dish]) {
  claim alphabet.packed(front + back) == alphabet.packed(front) + alphabet.packed(back)

  if front.size > 0 { packed_joins(alphabet, front[1..], back) }
}

pub proof fn packed_splits(alphabet: Alphabet, dishes: [Dish], count: Int) {
  require 0 <= count <= dishes.size

  spec all = alphabet.packed(dishes)
  claim count * alphabet.width <= all.size
  claim all[..count * alphabet.width] == alphabet.packed(dishes[..count])
  claim all[count * alphabet.width..] == alphabet.packed(dishes[count..])
}

pub proof fn packed_has_code(alphabet: Alphabet, dishes: [Dish], index: Int) {
  require 0 <= index < dishes.size

  spec at = index * alphabet.width
  claim at + alphabet.width <= alphabet.packed(dishes).size
  claim alphabet.packed(dishes)[at..at + alphabet.width] == alphabet.code_bits(dishes[index])
}

// Nothing is lost by packing: the same dishes come out, in the same order.
pub proof fn packed_reads_back(alphabet: Alphabet, dishes: [Dish]) {
  require alphabet.knows(dishes)
  claim alphabet.unpacked(alphabet.packed(dishes)) == dishes

  if dishes.size > 0 {
    packed_reads_back(alphabet, dishes[1..])
    codes_read_back(alphabet, dishes[0])
  }
}

pub proof fn unpacked_joins(alphabet: Alphabet, front: [Bool], back: [Bool]) {
  require front.size == alphabet.unpacked(front).size * alphabet.width
  claim alphabet.unpacked(front + back) == alphabet.unpacked(front) + alphabet.unpacked(back)
  decreases front.size

  if front.size >= alphabet.width { unpacked_joins(alphabet, front[alphabet.width..], back) }
}

pub proof fn knows_every_plate(alphabet: Alphabet, shift: Shift, steps: Int) {
  require alphabet.is_for(shift)
  claim alphabet.knows(shift.plates_after(steps)) and alphabet.knows(shift.seen_after(steps))
  decreases max(steps, 0)

  if steps > 0 { knows_every_plate(alphabet, shift, steps - 1) }
}
