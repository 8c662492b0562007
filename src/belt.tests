type SmallCapacity = Int where 1 <= it <= 30
type Change = append(List<Dish>) | fill(Dish) | remove(u8) | swap_for_copy

pub fn belt_of(plates: List<Dish>, capacity: Capacity) -> Belt {
  var belt = Belt.new(capacity)
  belt.load(plates)
  belt
}

test "it acts like a plain list" (capacity: SmallCapacity, changes: List<Change>) {
  var belt = Belt.new(capacity), spare = Belt.new(capacity), model = List<Dish>()
  for change in changes {
    room = capacity - model.size
    match change {
      :append(plates) => {
        belt.append(Batch.new(plates.first_items(room)))
        model.extend(plates.first_items(room))
      }
      :fill(dish) => {
        belt.append(Batch.new(List.filled(room, dish)))
        model.grow_by(room, dish)
      }
      :remove(wanted) => {
        count = Int(wanted) % (model.size + 1)
        belt.remove(count)
        model.remove_range(0, count)
      }
      :swap_for_copy => {
        spare.load(belt.to_list())
        swap(edit belt, edit spare)
      }
    }

    expect belt.to_list() == model
    expect List.filled_by(belt.size, position => belt.at(position)) == model
  }
}

// The batch sizes are on both sides of a tray's, and each starts at many different slots.
test "a full belt goes round and round without losing a plate" {
  capacity = 21
  count = each(1..=capacity)
  dishes = List.filled_by(capacity + 60 * count, i => Dish.all[i % Dish.all.size])
  var belt = belt_of(dishes[..capacity], capacity)
  for start in count..=60 * count by count {
    belt.remove(count)
    belt.append(Batch.new(dishes[start + capacity - count..start + capacity]))
    expect belt.to_list() == dishes[start..start + capacity]
  }
}
