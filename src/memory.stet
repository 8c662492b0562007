// What keeps the program within 260 MB on the largest belt. test/memory_of_*.sh measure that.
//
// The largest belt takes 95 MB at a byte for each plate, and up to 60 MB as a tape. So there's room
// for three tapes, or for one and a written belt, or for two written belts, beside the rules and an
// order of many words. The code keeps to that in three ways:
//
// 1. It frees a belt before it makes the next, and makes plates again in place of keeping them.
//    That's why functions `take` their tapes and endings, and why only one order is open at a time.
// 2. A tape's bytes only come from this module, so that they go back to the system when they're
//    freed. `copy` wouldn't see to that, so a tape can only be copied by its `duplicate`.
// 3. Anything else that's large has its room reserved at once, since growing would leave freed
//    blocks with the allocator. So `copy` is right for a row that won't grow, and one that will
//    starts from `deque_with_room`.

// A quarter more for each of three tapes wouldn't leave room for an order of many words.
const max_spare_bytes = 8 << 20

// Returns how much a queue keeps free behind the bytes that it uses, so that they're seldom moved.
pub inline fn spare_bytes(used: Size) -> Size { min(used / 4, max_spare_bytes) }

// Adds zeros to a queue's bytes, up to the size.
pub inline fn grow_block(edit bytes: List<u8>, size: Size) {
  require size > bytes.size

  bytes.reserve_exact(block_size(size) - bytes.size)
  bytes.grow_to(size, 0)
}

pub fn copy_block(bytes: [u8]) -> List<u8> {
  claim result == bytes

  var block = List<u8>()
  block.reserve_exact(block_size(bytes.size))
  block.extend(bytes)
  block
}

// The allocator keeps freed blocks of up to 32 MB, such as the rules' text, in a heap. It serves
// any block from there that fits, and only gives the heap's free memory back when it maps a new
// one. So a large queue reserves more than that heap has room for. What's never written takes no
// memory.
fn block_size(needed: Size) -> Size {
  if needed < 4 << 20 { needed } else { max(needed, 256 << 20) }
}

pub fn deque_with_room<T>(count: Size) -> Deque<T> {
  claim result.size == 0

  var items = Deque<T>()
  items.reserve(count)
  items
}
