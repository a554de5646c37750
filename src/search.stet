// Searches a collection for its cheapest team.
//
// A character is a position in a catalog that is sorted by cost. A collection is a list with a
// level for each position, which is 0 if the player doesn't have that character.
//
// A character costs the same in any slot. So it's enough to offer them cheapest first, and to keep
// each one for whom the others can make room by changing slots.
part proofs/search

import ./catalog { Cost, Level, is_within_cap, max_cost }

pub const max_slots = 12
pub const above_any_team = max_slots * max_cost + 1

// What each character costs. The search would miss the cheapest team if they were out of order.
pub type Costs = List<Cost> where it.is_sorted()

// What one slot asks for. `suits` says of each character whether it has the right tags.
pub data Need { suits: List<Bool>, min_level: Level, max_level: Level? }

pub fn Need.accepts(self, character: Size, level: Int) -> Bool {
  require character < @suits.size

  level >= @min_level and @suits[character] and is_within_cap(level, @max_level)
}

pub spec fn qualifies(need: Need, levels: [Int], character: Int) -> Bool {
  0 <= character < levels.size
    and character < need.suits.size
    and need.suits[character]
    and levels[character] >= need.min_level
    and is_within_cap(levels[character], need.max_level)
}

pub type Price = Int where 0 <= it <= above_any_team

pub data Proposal {
  // The character in each slot. As many slots as possible are filled.
  members: List<Size?>,
  // For each slot, the cost of the cheapest spare character who could cover for its member, or
  // `above_any_team` if nobody could. These are the evidence that no team was missed.
  prices: List<Price>,
}

// Think of a price as what a slot pays. No slot that would take this character pays over `most`.
pub spec fn is_offered_at_most(
  needs: [Need],
  levels: [Int],
  prices: [Price],
  character: Int,
  most: Int,
) -> Bool {
  prices.size == needs.size and every slot, need in needs {
    if qualifies(need, levels, character) { prices[slot] <= most }
  }
}

// Each member qualifies for its slot, which pays at least its cost, and no other would pay it more.
pub spec fn members_are_content(
  costs: [Cost],
  needs: [Need],
  levels: [Int],
  members: [Size?],
  prices: [Price],
) -> Bool {
  members.size == needs.size
    and prices.size == needs.size
    and costs.size == levels.size
    and every slot in 0..members.size {
      match members[slot] {
        none => prices[slot] == above_any_team
        some(member) => qualifies(needs[slot], levels, member)
          and costs[member] <= prices[slot]
          and is_offered_at_most(needs, levels, prices, member, prices[slot])
      }
    }
}

// Nobody has two slots, no member would rather move, and nobody who is left out is offered more
// than they cost. teams.stet proves that such a proposal passes its check.
pub spec fn Proposal.is_stable(self, costs: [Cost], needs: [Need], levels: [Int]) -> Bool {
  members_are_content(costs, needs, levels, @members, @prices) and every character, cost in costs {
    has_one_seat_at_most(@members, character)
      and (@members.has(character) or is_offered_at_most(needs, levels, @prices, character, cost))
  }
}

spec fn has_one_seat_at_most(members: [Size?], character: Int) -> Bool {
  every slot in 0..members.size {
    every earlier in 0..slot { members[slot] != character or members[earlier] != character }
  }
}

pub fn propose(costs: Costs, needs: [Need], levels: [Int]) -> Proposal {
  require needs.size <= max_slots
  proved require costs.size == levels.size, every need in needs { need.suits.size == levels.size }
  claim never panics except ["deep recursion"]
  claim terminates
  claim result.is_stable(costs, needs, levels)

  prove every later in 0..costs.size {
    every earlier in 0..later { costs[earlier] <= costs[later] }
  }

  var members = List.filled<Size?>(needs.size, none)
  var prices = List.filled<Price>(needs.size, above_any_team)

  // A bit for each slot that has turned somebody away, and so can never make room again.
  var settled = 0
  for character, level in levels {
    invariant members_are_content(costs, needs, levels, members, prices)
    invariant only_settled_are_priced(costs, prices, settled, character)
    invariant are_seated_or_refused(costs, needs, levels, members, prices, character)

    if level == 0 { continue }

    proof seats_are_counted(members)
    var tried = settled
    if seat(character, needs, levels, edit members, edit tried) { continue }
    for slot in 0..needs.size {
      if has_bit(tried & ~settled, slot) { prices[slot] = costs[character] }
    }

    settled = tried
    if settled == (1 << needs.size) - 1 {
      prove every slot in 0..needs.size { is_in(settled, slot) }
      break
    }
  }

  Proposal { members, prices }
}

fn has_bit(slots: Int, slot: Size) -> Bool { (slots & (1 << slot)) != 0 }

// Puts a character in a slot that isn't in `tried`, and moves others along if it has to. If there's
// no way, it returns false and nobody has moved.
fn seat(
  character: Size,
  needs: [Need],
  levels: [Int],
  edit members: [Size?],
  edit tried: Int,
) -> Bool {
  require members.size == needs.size, needs.size <= max_slots, character < levels.size
  proved require every need in needs { need.suits.size == levels.size }
  proved require every member in members {
    if member is some(seated) { seated < levels.size }
  }

  decreases untried(tried, needs.size)
  claim terminates
  claim never panics except ["deep recursion"]
  claim every slot in 0..needs.size {
    if is_in(old tried, slot) { is_in(tried, slot) and members[slot] == (old members)[slot] }
  }

  claim every slot, need in needs {
    members[slot] == (old members)[slot]
      or (members[slot] is some(member) and qualifies(need, levels, member))
  }

  // The character gains a seat, and nobody loses one.
  claim if result {
    every other in 0..levels.size {
      seats_of(members, other) == seats_of(old members, other) + Int(other == character)
    }
  }

  claim if not result {
    members == old members
      and is_confined(needs, levels, character, tried)
      and are_stuck(needs, levels, members, old tried, tried)
  }

  for slot, need in needs {
    invariant members == old members and are_stuck(needs, levels, members, old tried, tried)
    invariant every other in 0..needs.size {
      if is_in(old tried, other) { is_in(tried, other) }
    }

    // So if the loop runs out, every slot that would take the character has been tried.
    invariant every other in 0..slot {
      if qualifies(needs[other], levels, character) { is_in(tried, other) }
    }

    if has_bit(tried, slot) or not need.accepts(character, levels[character]) { continue }

    tried |= 1 << slot
    proof fewer_are_untried(old tried, tried, slot, needs.size)

    // allow(deep-input): each call adds a slot to `tried`, and there are at most 12.
    if members[slot] is some(member) and not seat(member, needs, levels, edit members, edit tried) {
      continue
    }

    members[slot] = character
    return true
  }

  false
}
