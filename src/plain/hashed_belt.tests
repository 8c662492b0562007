import ../belt { belt_of }
import ../chef { Rules }
import ../menu { Dish }

fn hashed(plates: List<Dish>, capacity: Size) -> HashedBelt {
  HashedBelt(belt_of(plates, capacity))
}

type Few = Int where 1 <= it <= 5
type Small = Int where 1 <= it <= 30

test "a belt that's worked matches a new one with its plates" (
  order: List<Dish>,
  appended: List<List<Dish>>,
  handful: Few,
  spare_room: Small,
) {
  var rules = Rules.new()
  for index, dish in Dish.all { rules.set(dish, appended.get(index % 4) else [dish, :roll]) }
  chef = Chef { rules, handful }
  capacity = order.size + spare_room
  var belt = hashed(order, capacity), ring = belt_of(order, capacity)
  for _ in 0..60 {
    expect belt.step(chef) == chef.step(edit ring)
    expect belt.matches(hashed(ring.to_list(), capacity))
  }
}

test "belts match only if their plates do" (a: List<Dish>, b: List<Dish>) {
  capacity = a.size + b.size + 1
  expect hashed(a, capacity).matches(hashed(b, capacity)) == (a == b)
}

// A Thue-Morse row and its opposite are known to collide under every hash of this kind.
test "belts with the same fingerprint and different plates don't match" {
  rows = [0, 1].map(parity => {
    List.filled_by(2048, i => if u64(i).count_ones() % 2 == parity { Dish.roll } else { Dish.tuna })
  })

  expect Fingerprint.of(rows[0]) == Fingerprint.of(rows[1])
  expect not hashed(rows[0], 2048).matches(hashed(rows[1], 2048))
}
