// Compares a queue of bits with a copy of it that keeps moving on, as a tape does when it's
// searched for a loop. Comparing them in full at every step would take the square of their length
// if they nearly repeat, and a hash would only help until plates were chosen to fool it.
//
// So the matcher remembers where its long comparisons failed, and looks there first. Long
// comparisons can only follow each other closely where both queues repeat one pattern, and then
// they all fail where one of the two breaks it. So whatever the bits are, the comparisons of about
// one length read each bit just a few times between them, and only a few of them are remembered.
import ./bits { Bits }

// A comparison that failed `offset` bits behind the heads. `place` is where that was in the moving
// queue, counting the bits that had already left it.
data Miss { offset: Size, place: Size }

pub type Matcher { misses: List<Miss> }

pub fn Matcher.new() -> Matcher { Matcher { misses: [] } }

// Whether the queues have the same bits, as far as they both go. `gone` is how many have left the
// moving one. It only saves time, as the misses do: it takes every bit to rule a match in.
pub inline fn Matcher.matches(edit self, fixed: Bits, moving: Bits, gone: Size) -> Bool {
  proved require fixed.is_valid() and moving.is_valid()
  claim result == fixed.agrees_with(moving)

  if fixed.differs_near(moving, 0) { return false }
  for miss in reverse @misses {
    if fixed.differs_near(moving, miss.offset) { return false }
    if miss.place >= gone and fixed.differs_near(moving, miss.place - gone) { return false }
  }

  offset = fixed.first_difference(moving) else return true
  @misses.retain(miss => miss.place >= gone)
  @misses.push(Miss { offset, place: gone + offset })
  false
}
