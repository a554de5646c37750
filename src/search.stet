// Searches a list of characters for its cheapest team.
//
// Here a character is a position in that list, which is sorted by cost, and `fits` has the slots
// that each could fill. So a search takes no longer for a larger catalog.
//
// A character costs the same in any slot. So it's enough to offer them cheapest first, and to keep
// each one for whom the others can make room by changing slots.
part proofs/search

import ./catalog { Cost, max_cost }
import ./slot_sets { SlotSet }

pub const max_slots = 12
pub const above_any_team = max_slots * max_cost + 1

// What each character costs. The search would miss the cheapest team if they were out of order.
pub type Costs = List<Cost> where it.is_sorted()

pub spec fn can_fill(fits: [SlotSet], character: Int, slot: Int) -> Bool {
  0 <= character < fits.size and fits[character].has(slot)
}

pub data Proposal {
  // The character in each slot. As many slots as possible are filled.
  members: List<Size?>,
  // For each slot, a cost below which no spare character could cover for its member. These are the
  // evidence that no team was missed.
  prices: ProofOnly<List<Int>>,
}

// Think of a price as what a slot pays. No slot that would take this character pays over `most`.
pub spec fn is_offered_at_most(fits: [SlotSet], prices: [Int], character: Int, most: Int) -> Bool {
  every slot, price in prices {
    if can_fill(fits, character, slot) { price <= most }
  }
}

// Each member can fill its slot, which pays at least its cost, and no other would pay it more.
pub spec fn members_are_content(
  costs: [Cost],
  fits: [SlotSet],
  members: [Size?],
  prices: [Int],
) -> Bool {
  prices.size == members.size and costs.size == fits.size and every slot in 0..members.size {
    match members[slot] {
      none => prices[slot] == above_any_team
      some(member) => can_fill(fits, member, slot)
        and costs[member] <= prices[slot]
        and is_offered_at_most(fits, prices, member, prices[slot])
    }
  }
}

// Nobody has two slots, no member would rather move, and nobody who is left out is offered more
// than they cost. teams.stet proves that no team beats such a proposal.
pub spec fn is_stable(costs: [Cost], fits: [SlotSet], members: [Size?], prices: [Int]) -> Bool {
  members_are_content(costs, fits, members, prices) and every character, cost in costs {
    has_one_seat_at_most(members, character)
      and (members.has(character) or is_offered_at_most(fits, prices, character, cost))
  }
}

spec fn has_one_seat_at_most(members: [Size?], character: Int) -> Bool {
  every slot in 0..members.size {
    every earlier in 0..slot { members[slot] != character or members[earlier] != character }
  }
}

pub fn propose(costs: Costs, fits: [SlotSet], team_size: Size) -> Proposal {
  require team_size <= max_slots
  proved require costs.size == fits.size
  claim never panics except ["deep recursion"]
  claim terminates
  claim result.members.size == team_size and is_stable(costs, fits, result.members, result.prices)

  prove every later in 0..costs.size {
    every earlier in 0..later { costs[earlier] <= costs[later] }
  }

  var members = List.filled<Size?>(team_size, none), vacancies: Int = team_size
  spec var prices: List<Int> = range_list(0, team_size).map(_ => above_any_team)

  // The slots that have turned somebody away, and so can never make room again.
  var settled = SlotSet.empty()
  for character in 0..fits.size {
    invariant members.size == team_size and vacancies == vacancies_of(members)
    invariant members_are_content(costs, fits, members, prices)
    invariant only_settled_are_priced(costs, prices, settled, character)
    invariant are_seated_or_refused(costs, fits, members, prices, character)

    proof seats_are_counted(members)
    if vacancies == 0 {
      spec lowered = prices.map(price => min(price, costs[character]))
      proof a_full_team_is_stable(costs, fits, members, prices, character, lowered)
      return Proposal { members, prices: proof_only(lowered) }
    }

    var tried = settled
    if seat(character, fits, edit members, edit tried) {
      vacancies -= 1
      continue
    }

    spec prices = repriced(prices, settled, tried, costs[character])
    settled = tried
  }

  proof seats_are_counted(members)
  Proposal { members, prices: proof_only(prices) }
}

// Puts a character in a slot that isn't in `tried`, and moves others along if it has to. If there's
// no way, it returns false and nobody has moved.
fn seat(character: Size, fits: [SlotSet], edit members: [Size?], edit tried: SlotSet) -> Bool {
  proved require members.size <= max_slots, character < fits.size
  proved require every member in members {
    if member is some(seated) { seated < fits.size }
  }

  decreases untried(tried, members.size)
  claim terminates
  claim never panics except ["deep recursion"]
  claim every slot in 0..members.size {
    if (old tried).has(slot) { tried.has(slot) and members[slot] == (old members)[slot] }
  }

  claim every slot in 0..members.size {
    members[slot] == (old members)[slot]
      or (members[slot] is some(member) and can_fill(fits, member, slot))
  }

  // The character gains a seat, and nobody loses one.
  claim if result {
    vacancies_of(members) == vacancies_of(old members) - 1 and every other in 0..fits.size {
      seats_of(members, other) == seats_of(old members, other) + Int(other == character)
    }
  }

  claim if not result {
    members == old members
      and is_confined(fits, members.size, character, tried)
      and are_stuck(fits, members, old tried, tried)
  }

  loop {
    // Nobody has moved yet, and each slot that was tried is a dead end.
    invariant members == old members and are_stuck(fits, members, old tried, tried)
    decreases untried(tried, members.size)

    slot = fits[character].first_outside(tried)
    if slot >= members.size { return false }

    spec earlier = tried
    tried = tried.setting(slot, true)
    proof fewer_are_untried(old tried, tried, slot, members.size)

    // allow(deep-input): each call adds a slot to `tried`, and there are at most 12.
    if members[slot] is some(member) and not seat(member, fits, edit members, edit tried) {
      proof fewer_are_untried(earlier, tried, slot, members.size)
      continue
    }

    members[slot] = character
    return true
  }
}
