type SmallCapacity = Int where 1 <= it <= 30
type Change = append(List<Dish>) | fill(Dish) | remove(u8) | swap_for_copy

fn belt_of(plates: List<Dish>, capacity: Capacity) -> Belt {
  var belt = Belt.new(capacity)
  belt.load(Batch.new(plates))
  belt
}

test "it acts like a plain list" (capacity: SmallCapacity, changes: List<Change>) {
  var belt = Belt.new(capacity), spare = Belt.new(capacity), model = List<Dish>()
  for change in changes {
    room = capacity - model.size
    match change {
      :append(plates) => {
        belt.append(Batch.new(plates.first_items(room)))
        model.extend(plates.first_items(room))
      }
      :fill(dish) => {
        belt.append(Batch.new(List.filled(room, dish)))
        model.grow_by(room, dish)
      }
      :remove(wanted) => {
        count = Int(wanted) % (model.size + 1)
        belt.remove(count)
        model.remove_range(0, count)
      }
      :swap_for_copy => {
        spare.copy_from(belt)
        swap(edit belt, edit spare)
      }
    }

    expect belt.to_list() == model
    expect List.filled_by(belt.size, position => belt.at(position)) == model
    expect belt.matches(belt_of(model, capacity))
  }
}

// The batch sizes are on both sides of a tray's, and each starts at many different slots.
test "a full belt goes round and round without losing a plate" {
  capacity = 21
  count = each(1..=capacity)
  dishes = List.filled_by(capacity + 60 * count, i => Dish.all[i % Dish.all.size])
  var belt = belt_of(dishes[..capacity], capacity)
  for start in count..=60 * count by count {
    belt.remove(count)
    belt.append(Batch.new(dishes[start + capacity - count..start + capacity]))
    expect belt.to_list() == dishes[start..start + capacity]
  }
}

test "belts match only if their plates do" (a: List<Dish>, b: List<Dish>) {
  capacity = a.size + b.size + 1
  expect belt_of(a, capacity).matches(belt_of(b, capacity)) == (a == b)
}

// A Thue-Morse row and its opposite are known to collide under every hash of this kind.
test "belts with the same fingerprint and different plates don't match" {
  rows = [0, 1].map(parity => {
    List.filled_by(2048, i => if u64(i).count_ones() % 2 == parity { Dish.roll } else { Dish.tuna })
  })

  expect Fingerprint.of(rows[0]) == Fingerprint.of(rows[1])
  expect not belt_of(rows[0], 2048).matches(belt_of(rows[1], 2048))
}
