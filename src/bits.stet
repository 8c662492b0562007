// A queue of bits. The first bit of a number is its lowest.
import ./memory

part proofs/bits

// This many bits can be read or written at once, wherever in a byte they start.
pub const max_bits = 56

pub type BitCount = Int where 0 <= it <= max_bits

// The bits from `head` up to `tail` are in use, and the rest of the tail's byte is 0. There are
// always 8 bytes from that one on, so that a whole u64 can be loaded or stored there.
pub data Bits { bytes: List<u8>, head: Size, tail: Size }

pub spec fn Bits.is_valid(self) -> Bool {
  @head <= @tail and @tail / 8 + 8 <= @bytes.size and ends_at(@bytes, @tail)
}

// The bits from front to back.
pub spec fn Bits.items(self) -> [Bool] { bits_in(@bytes, @head, @tail) }

pub fn Bits.new() -> Bits {
  claim result.is_valid() and result.items() == []

  Bits { bytes: List.filled(8, u8(0)), head: 0, tail: 0 }
}

pub inline fn Bits.size(self) -> Size { @tail - @head }

// Returns `count` bits, from `offset` bits behind the head.
pub inline fn Bits.read(self, offset: Size, count: BitCount) -> u64 {
  proved require @is_valid() and offset + count <= @items().size
  claim holds(result, @items()[offset..offset + count])

  at = @head + offset
  proof load_has_bits(@bytes, at, count)
  proof mask_keeps(@bytes.load_le64(at >> 3) >> (at & 7), count)
  (@bytes.load_le64(at >> 3) >> (at & 7)) & ((u64(1) << count) - 1)
}

pub inline fn Bits.push(edit self, number: u64, count: BitCount) {
  proved require @is_valid() and fits(number, count)
  claim @is_valid() and @items() == (old self).items() + bits_of(number, count)

  @make_room(count)
  spec before = @bytes
  @bytes.store_le64(@tail >> 3, u64(@bytes[@tail >> 3]) | (number <<% (@tail & 7)))
  proof store_appends(before, @bytes, @tail, number, count)
  @tail += count
}

// Appends `count` of another queue's bits, from `offset` bits behind its head.
pub inline fn Bits.extend(edit self, other: Bits, offset: Size, count: Size) {
  proved require @is_valid() and other.is_valid() and offset + count <= other.items().size
  claim @is_valid() and @items() == (old self).items() + other.items()[offset..offset + count]

  var from = offset, left = count
  loop {
    invariant @is_valid() and offset <= from and left >= 0 and from + left == offset + count
    invariant @items() == (old self).items() + other.items()[offset..from]
    decreases left

    part = min(left, max_bits)
    @push(other.read(from, part), part)
    if left == part { break }
    (from, left) = (from + part, left - part)
  }
}

// Takes `count` bits off the front.
pub inline fn Bits.drop(edit self, count: Size) {
  proved require @is_valid() and count <= @items().size
  claim @is_valid() and @items() == (old self).items()[count..]

  @head += count
}

// Makes sure that `count` more bits fit behind the tail.
pub inline fn Bits.make_room(edit self, count: Size) {
  proved require @is_valid()
  claim @is_valid() and @items() == (old self).items() and (@tail + count) / 8 + 8 <= @bytes.size

  if ((@tail + count) >> 3) + 8 > @bytes.size { @move_to_start(count) }
}

fn Bits.move_to_start(edit self, room: Size) {
  proved require @is_valid()
  claim @is_valid() and @items() == (old self).items() and (@tail + room) / 8 + 8 <= @bytes.size

  gone = @head >> 3
  used = (@tail >> 3) + 1 - gone
  @bytes.copy_items(gone, 0, used)
  (@head, @tail) = (@head - 8 * gone, @tail - 8 * gone)
  needed = used + memory.spare_bytes(used) + room / 8 + 256
  if needed > @bytes.size { memory.grow_block(edit @bytes, needed) }
}

// This is `copy`, for `Tape.duplicate`.
pub fn Bits.duplicate(self) -> Bits {
  claim identical(result, self)

  Bits { bytes: memory.copy_block(@bytes), head: @head, tail: @tail }
}

// Whether the queues have the same bits, as far as they both go.
pub spec fn Bits.agrees_with(self, other: Bits) -> Bool {
  (mine, theirs) = (@items(), other.items())
  every at in 0..min(mine.size, theirs.size) { mine[at] == theirs[at] }
}

// Whether the queues differ in the `max_bits` from `offset` on, as far as they both go.
pub inline fn Bits.differs_near(self, other: Bits, offset: Size) -> Bool {
  proved require @is_valid() and other.is_valid()
  spec mine = @items()
  spec theirs = other.items()
  claim result == any at in offset..min(offset + max_bits, min(mine.size, theirs.size)) {
    mine[at] != theirs[at]
  }

  count = min(min(@size(), other.size()) - offset, max_bits)
  if count <= 0 { return false }
  (a, b) = (@read(offset, count), other.read(offset, count))
  a != b
}

// Returns the first offset at which both queues have a bit, and those bits differ.
pub fn Bits.first_difference(self, other: Bits) -> Size? {
  proved require @is_valid() and other.is_valid()
  spec mine = @items()
  spec theirs = other.items()
  claim if result is some(at) { at < min(mine.size, theirs.size) and mine[at] != theirs[at] }
  claim every at in 0..(result else min(mine.size, theirs.size)) { mine[at] == theirs[at] }

  var offset: Size = 0
  while offset < min(@size(), other.size()) {
    invariant every at in 0..min(offset, min(mine.size, theirs.size)) { mine[at] == theirs[at] }
    decreases max(@size() - offset, 0)

    if @differs_near(other, offset) {
      while @read(offset, 1) == other.read(offset, 1) {
        invariant offset < min(mine.size, theirs.size) and not @agrees_with(other)
        invariant every at in 0..offset { mine[at] == theirs[at] }
        decreases mine.size - offset

        offset += 1
      }

      return offset
    }

    offset += max_bits
  }

  none
}

// Returns the last offset at which both queues have a bit, and those bits differ.
pub fn Bits.last_difference(self, other: Bits) -> Size? {
  proved require @is_valid() and other.is_valid()
  spec mine = @items()
  spec theirs = other.items()
  claim if result is some(at) { at < min(mine.size, theirs.size) and mine[at] != theirs[at] }
  claim every at in (result else -1) + 1..min(mine.size, theirs.size) { mine[at] == theirs[at] }

  var end = min(@size(), other.size())
  while end > 0 {
    invariant every at in end..min(mine.size, theirs.size) { mine[at] == theirs[at] }
    decreases end

    count = min(end, max_bits)
    end -= count
    (a, b) = (@read(end, count), other.read(end, count))

    if a != b {
      proof highest_difference(a, b, count)
      return end + (a ^ b).bit_width() - 1
    }
  }

  none
}
