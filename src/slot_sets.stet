// Sets of an event's slots. A plan makes hundreds of searches for each player, so these have to be
// quick.

// It has a bit for each slot.
pub type SlotSet { bits: u16 }

const width = 16

pub spec fn SlotSet.has(self, slot: Int) -> Bool {
  opaque
  0 <= slot < width and ((@bits >> slot) & 1) == 1
}

pub fn SlotSet.empty() -> SlotSet {
  claim every slot in 0..width { not result.has(slot) }

  SlotSet { bits: 0 }
}

// Those of the first `count` slots that pass the test.
pub fn SlotSet.of(count: Size, passes: fn(Size) -> Bool) -> SlotSet {
  require count <= width
  claim every slot in 0..count { result.has(slot) == passes(slot) }

  var slots = SlotSet.empty()
  for slot in 0..count { slots = slots.setting(slot, passes(slot)) }
  slots
}

pub fn SlotSet.setting(self, slot: Size, is_in: Bool) -> SlotSet {
  require slot < width
  claim every other in 0..width {
    result.has(other) == if other == slot { is_in } else { @has(other) }
  }

  SlotSet { bits: (@bits & ~(u16(1) << slot)) | (u16(is_in) << slot) }
}

pub fn SlotSet.union(self, other: SlotSet) -> SlotSet {
  claim every slot in 0..width { result.has(slot) == (@has(slot) or other.has(slot)) }

  SlotSet { bits: @bits | other.bits }
}

// The later slots each move down one, as they do when a slot is removed from a list.
pub fn SlotSet.without(self, slot: Size) -> SlotSet {
  require slot < width
  claim every other in 0..width - 1 {
    result.has(other) == if other < slot { @has(other) } else { @has(other + 1) }
  }

  earlier = (u16(1) << slot) - 1
  SlotSet { bits: (@bits & earlier) | ((@bits >> 1) & ~earlier) }
}

// Returns the first slot that `other` doesn't have, or a number past every slot if there's none.
pub fn SlotSet.first_outside(self, other: SlotSet) -> Size {
  claim result <= width and if result < width { @has(result) and not other.has(result) }
  claim every slot in 0..result {
    if @has(slot) { other.has(slot) }
  }

  (@bits & ~other.bits).trailing_zeros()
}

pub fn set_in_each(edit sets: [SlotSet], slot: Size, is_in: [Bool]) {
  require slot < width, is_in.size == sets.size
  claim every i, set in sets {
    every other in 0..width {
      set.has(other) == if other == slot { is_in[i] } else { (old sets)[i].has(other) }
    }
  }

  for i in 0..sets.size { sets[i] = sets[i].setting(slot, is_in[i]) }
}
