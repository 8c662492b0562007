// A ring with a fingerprint of its plates, so that the plain run can compare belts at every step.
import ../belt { Belt }
import ../chef { Chef, Step }
import ./fingerprint { Fingerprint }

pub type HashedBelt { pub readonly ring: Belt, fingerprint: Fingerprint }
  claim @fingerprint.is_of(@ring.plates())

pub fn HashedBelt.new(take ring: Belt) -> HashedBelt {
  claim identical(result.ring, old ring)

  HashedBelt { fingerprint: Fingerprint.of(ring.to_list()), ring }
}

// This is `Chef.step`, and keeps the fingerprint up to date.
pub inline fn HashedBelt.step(edit self, chef: Chef) -> Step {
  spec before = (old @ring).plates()
  claim (result is :stopped) == chef.stops_at(before)
  claim (result is :overflowed)
    == (not chef.stops_at(before) and chef.next(before).size > @ring.capacity)
  claim @ring.plates() == if result is :worked { chef.next(before) } else { before }
  claim @ring.capacity == old @ring.capacity

  if chef.is_done(@ring) { return :stopped }
  var next = @fingerprint
  for position in 0..chef.handful {
    proof fingerprint.follows_removal(next, before[position..])
    next.remove_first(@ring.at(position))
  }

  rule = chef.rules.get(@ring.at(0)) else panic("a chef who isn't done has a rule")
  appended = Fingerprint.of(rule.plates)
  proof fingerprint.follows_append(next, before[chef.handful..], appended, rule.plates)
  next.append(appended)
  step = chef.step(edit @ring)
  if step is :worked { @fingerprint = next }
  step
}

// Whether two belts have the same plates in the same order. The fingerprints only save time: they
// can rule a match out, but it takes the plates themselves to rule one in.
pub inline fn HashedBelt.matches(self, other: HashedBelt) -> Bool {
  claim result == (@ring.plates() == other.ring.plates())

  @fingerprint.matches(other.fingerprint) and have_same_plates(@ring, other.ring)
}

fn have_same_plates(a: Belt, b: Belt) -> Bool {
  claim result == (a.plates() == b.plates())

  if a.size != b.size { return false }
  for position in 0..a.size {
    if a.at(position) != b.at(position) { return false }
  }

  true
}
