// A queue of bits. The first bit of a number is its lowest.

// This many bits can be read or written at once, wherever in a byte they start.
pub const max_bits = 56

pub type BitCount = Int where 0 <= it <= max_bits

// The bits from `head` up to `tail` are in use, and the rest of the tail's byte is 0. There are
// always 8 bytes from that one on, so that a whole u64 can be loaded or stored there.
pub data Bits { bytes: List<u8>, head: Size, tail: Size }

pub fn Bits.new() -> Bits { Bits { bytes: List.filled(8, u8(0)), head: 0, tail: 0 } }

pub inline fn Bits.size(self) -> Size { @tail - @head }

// Returns `count` bits, from `offset` bits behind the head.
pub inline fn Bits.read(self, offset: Size, count: BitCount) -> u64 {
  at = @head + offset
  (@bytes.load_le64(at >> 3) >> (at & 7)) & ((u64(1) << count) - 1)
}

// The number mustn't have more than `count` bits.
pub inline fn Bits.push(edit self, number: u64, count: BitCount) {
  @make_room(count)
  @bytes.store_le64(@tail >> 3, u64(@bytes[@tail >> 3]) | (number <<% (@tail & 7)))
  @tail += count
}

// Makes sure that `count` more bits fit behind the tail.
pub inline fn Bits.make_room(edit self, count: Size) {
  if ((@tail + count) >> 3) + 8 > @bytes.size { @move_to_start(count) }
}

// A quarter more than the bits need is kept free, so that they're seldom moved.
fn Bits.move_to_start(edit self, room: Size) {
  gone = @head >> 3
  used = (@tail >> 3) + 1 - gone
  @bytes.copy_items(gone, 0, used)
  (@head, @tail) = (@head - 8 * gone, @tail - 8 * gone)
  needed = used + used / 4 + room / 8 + 256
  if needed > @bytes.size {
    @bytes.reserve_exact(needed - @bytes.size)
    @bytes.grow_to(needed, 0)
  }
}

// Returns the last offset at which both queues have a bit, and those bits differ.
pub fn Bits.last_difference(self, other: Bits) -> Size? {
  var end = min(@size(), other.size())
  while end > 0 {
    count = min(end, max_bits)
    end -= count
    difference = @read(end, count) ^ other.read(end, count)
    if difference != 0 { return end + difference.bit_width() - 1 }
  }

  none
}
