// The chef, who works the belt one step at a time by the player's rules.
import ./belt { Batch, Belt, Capacity }
import ./menu { Dish, dish_count }

// How many plates the chef takes off in each step.
pub type Handful = Capacity

// Rules are written out in full, so this bounds their memory, and the time to get ready for a run.
pub const max_rule_size = 100_000

// What to append for each dish, if the player has said.
pub type Rules { by_dish: List<Batch?> } where by_dish.size == dish_count
  claim every rule in @by_dish {
    rule is not some(batch) or batch.plates.size <= max_rule_size
  }

pub fn Rules.new() -> Rules { Rules { by_dish: List.filled(dish_count, none) } }

pub fn Rules.set(edit self, dish: Dish, take plates: List<Dish>) {
  proved require plates.size <= max_rule_size
  claim @get(dish) is some(rule) and rule.plates == old plates
  claim every other: Dish { other == dish or @get(other) == (old self).get(other) }

  @by_dish[Int(dish)] = Batch.new(plates)
}

pub inline fn Rules.get(self, dish: Dish) -> read Batch? {
  rule = try @by_dish[Int(dish)]
  rule
}

pub data Chef { rules: Rules, handful: Handful }

pub type Step = worked | stopped | overflowed

// The chef stops when there's less than a handful left, or no rule for the dish in front.
pub spec fn Chef.stops_at(self, plates: [Dish]) -> Bool {
  plates.size < @handful or @rules.get(plates[0]) is none
}

// What one step makes of the plates, on a belt with no limit.
pub spec fn Chef.next(self, plates: [Dish]) -> [Dish] {
  if plates.size < @handful { return plates }
  rule = @rules.get(plates[0]) else return plates
  plates[@handful..] + rule.plates
}

pub spec fn Chef.has_rule(self, dish: Dish) -> Bool { @rules.get(dish) is not none }

pub spec fn Chef.rule(self, dish: Dish) -> [Dish] {
  if @rules.get(dish) is some(rule) { rule.plates } else { [] }
}

// All that the chef appends on seeing these dishes.
pub spec fn Chef.appends(self, dishes: [Dish]) -> [Dish] { dishes.flat_map(dish => @rule(dish)) }

// The plates that the chef will look at, if the first `skipped` of them end an earlier handful.
pub spec fn Chef.seen(self, plates: [Dish], skipped: Int) -> [Dish] {
  require skipped >= 0
  decreases max(plates.size - skipped, 0)
  claim plates.size <= skipped + result.size * @handful
  claim result.size == 0 or skipped + (result.size - 1) * @handful < plates.size
  claim every i in 0..result.size {
    skipped + i * @handful < plates.size and result[i] == plates[skipped + i * @handful]
  }

  if skipped >= plates.size { [] } else { [plates[skipped]] + @seen(plates, skipped + @handful) }
}

pub inline fn Chef.is_done(self, belt: Belt) -> Bool {
  claim result == @stops_at(belt.plates())

  belt.size < @handful or @rules.get(belt.at(0)) is none
}

pub inline fn Chef.step(self, edit belt: Belt) -> Step {
  spec before = (old belt).plates()
  claim (result is :stopped) == @stops_at(before)
  claim (result is :overflowed) == (not @stops_at(before) and @next(before).size > belt.capacity)

  // A step that isn't made leaves every plate where it was.
  claim belt.plates() == if result is :worked { @next(before) } else { before }
  claim belt.capacity == old belt.capacity

  if belt.size < @handful { return :stopped }
  rule = @rules.get(belt.at(0)) else return :stopped
  if belt.size - @handful + rule.plates.size > belt.capacity { return :overflowed }
  belt.remove(@handful)
  belt.append(rule)
  :worked
}
