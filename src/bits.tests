type Change = push(u64, BitCount) | push_many(u64) | drop(u8)

pub fn queue_of(model: [Bool]) -> Bits {
  var bits = Bits.new()
  for bit in model { bits.push(u64(Int(bit)), 1) }
  bits
}

fn push_both(edit bits: Bits, edit model: List<Bool>, number: u64, count: BitCount) {
  bits.push(number & ((u64(1) << count) - 1), count)
  for i in 0..count { model.push((number >> i) & 1 == 1) }
}

test "bits leave in the order they arrived, however often they're moved" (changes: List<Change>) {
  var bits = Bits.new(), model = List<Bool>()
  for change in changes.first_items(20) {
    match change {
      :push(number, count) => push_both(edit bits, edit model, number, count)
      :push_many(number) => for i in 0..20 {
        push_both(edit bits, edit model, number.rotate_left(i), 55)
      }
      :drop(share) => {
        count = model.size * Int(share) / 255
        bits.drop(count)
        model.remove_range(0, count)
      }
    }

    expect List.filled_by(bits.size(), offset => bits.read(offset, 1) == 1) == model
  }
}

test "the first and the last difference are found wherever they are" {
  model = List.filled_by(130, i => i % 3 == 0)
  changed = each(0..130)
  var other = model + [true]
  other[changed] = not other[changed]
  other[changed / 2] = not model[changed / 2]
  expect queue_of(model).first_difference(queue_of(other)) == changed / 2
  expect queue_of(model).first_difference(queue_of(model[..changed])) is none
  expect queue_of(model).last_difference(queue_of(other)) == changed
  expect queue_of(model).last_difference(queue_of(model[..changed])) is none
}
