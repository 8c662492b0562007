// The belt: a bounded queue of plates, kept in a ring. `watch` makes the steps that it shows on
// one.
import ./menu { Dish }

pub const max_capacity = 100_000_000

pub type Capacity = Int where 1 <= it <= max_capacity

// A batch of up to this many plates goes on the belt in a single store.
const tray_size = 8

// What stands in a slot that has no plate.
const filler = Dish.avocado

// A row of plates that's made ready once, to be appended many times. `tray` has the first few
// again, padded to a fixed size.
pub type Batch { pub readonly plates: List<Dish>, tray: [Dish; tray_size] }
  claim every i in 0..min(@plates.size, tray_size) { @tray[i] == @plates[i] }

pub fn Batch.new(take plates: List<Dish>) -> Batch {
  claim result.plates == old plates

  var tray = [filler; tray_size]
  for i in 0..min(plates.size, tray_size) { tray[i] = plates[i] }
  Batch { plates, tray }
}

// The plates start at slot `head`, and wrap round to slot 0. The ring is a tray longer than the
// capacity, so that a tray's padding always lands on empty slots.
pub type Belt {
  slots: List<Dish>,
  head: Size,
  pub readonly size: Size,
  pub readonly capacity: Capacity,
}
  claim @slots.size == @capacity + tray_size and @head < @slots.size and @size <= @capacity

// The plates from front to back, which is all that other modules' claims know about a belt.
pub spec fn Belt.plates(self) -> [Dish] {
  claim result.size == @size

  around(@slots, @head, @size)
}

spec fn around(slots: [Dish], head: Int, size: Int) -> [Dish] {
  require 0 <= head <= slots.size and 0 <= size <= slots.size

  end = head + size
  if end <= slots.size { slots[head..end] } else { slots[head..] + slots[..end - slots.size] }
}

pub fn Belt.new(capacity: Capacity) -> Belt {
  claim result.size == 0 and result.capacity == capacity

  slots = List.filled(capacity + tray_size, filler)
  Belt { slots, head: 0, size: 0, capacity }
}

// Returns the plate that has `position` others in front of it.
pub inline fn Belt.at(self, position: Size) -> Dish {
  require position < @size
  claim result == @plates()[position]

  @slots[wrapped(@head + position, @slots.size)]
}

pub inline fn Belt.remove(edit self, count: Size) {
  require count <= @size

  // The plates that leave are the ones that came first, and the rest keep their order.
  claim @plates() == (old self).plates()[count..]
  claim @capacity == old @capacity

  @head = wrapped(@head + count, @slots.size)
  @size -= count
  prove around(@slots, @head, @size) == (old self).plates()[count..]
}

pub inline fn Belt.append(edit self, batch: Batch) {
  require @size + batch.plates.size <= @capacity

  // The new plates go behind the old ones, and none of those is overwritten.
  claim @plates() == (old self).plates() + batch.plates
  claim @capacity == old @capacity

  tail = wrapped(@head + @size, @slots.size)
  if batch.plates.size <= tray_size and tail + tray_size <= @slots.size {
    @slots[tail..tail + tray_size].copy_from(batch.tray)
  } else {
    before_end = min(batch.plates.size, @slots.size - tail)
    @slots[tail..tail + before_end].copy_from(batch.plates[..before_end])
    @slots[..batch.plates.size - before_end].copy_from(batch.plates[before_end..])
  }

  @size += batch.plates.size
  prove around(@slots, @head, @size) == (old self).plates() + batch.plates
}

// Replaces the belt's plates.
pub fn Belt.load(edit self, plates: [Dish]) {
  require plates.size <= @capacity
  claim @plates() == plates and @capacity == old @capacity

  @slots[..plates.size].copy_from(plates)
  @head = 0
  @size = plates.size
}

// Only the tests and their plain run call this.
pub fn Belt.to_list(self) -> List<Dish> {
  claim result == @plates()

  before_end = min(@size, @slots.size - @head)
  var plates = copy @slots[@head..@head + before_end]
  plates.extend(@slots[..@size - before_end])
  plates
}

// This is `slot % ring_size` without a division, for a slot that's less than a lap past the end.
inline fn wrapped(slot: Size, ring_size: Size) -> Size {
  if slot >= ring_size { slot - ring_size } else { slot }
}
