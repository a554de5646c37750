// What a legal team is, and a collection's cheapest one. search.stet proposes an answer, and this
// module checks both that it's legal and that nothing better exists.
part proofs/teams

import ./catalog { Cost }
import ./search { Costs, Need, Price, Proposal, above_any_team, max_slots, qualifies }

// The slots to fill, and what each character costs, cheapest first.
pub data Formation { costs: Costs, needs: List<Need> }
  where needs.size <= max_slots and every need in needs { need.suits.size == costs.size }

// `members` has the character in each slot.
pub data Team { members: List<Size>, cost: Int }

pub spec fn nobody_twice(members: [Size]) -> Bool {
  every slot in 0..members.size {
    every earlier in 0..slot { members[earlier] != members[slot] }
  }
}

pub spec fn fills(needs: [Need], levels: [Int], members: [Size]) -> Bool {
  members.size == needs.size
    and nobody_twice(members)
    and every slot in 0..members.size { qualifies(needs[slot], levels, members[slot]) }
}

pub spec fn cost_of(costs: [Cost], members: [Size]) -> Int {
  members.sum(member => costs.get(member) else 0)
}

// The answer is a legal team that no other beats, and is none only if no team is legal.
pub spec fn is_cheapest(costs: [Cost], needs: [Need], levels: [Int], answer: Team?) -> Bool {
  match answer {
    none => every other: List<Size> { not fills(needs, levels, other) }
    some(team) => fills(needs, levels, team.members)
      and team.cost == cost_of(costs, team.members)
      and every other: List<Size> {
        if fills(needs, levels, other) { team.cost <= cost_of(costs, other) }
      }
  }
}

// Returns none if the collection can't fill the slots at any cost.
pub fn Formation.cheapest_team(self, levels: [Int]) -> Team? {
  require levels.size == @costs.size
  claim is_cheapest(@costs, @needs, levels, result)

  // The search always passes the check. It recurses at most once for each slot.
  claim never panics except ["deep recursion"]
  claim terminates

  proposal = search.propose(@costs, @needs, levels)
  floor = @cost_floor(levels, proposal)
  if floor >= above_any_team { return none }

  proof low_bill_has_no_gaps(@costs, proposal.members)
  members = proposal.members.filter_map(member => member)
  if not @is_filled_by(levels, members) { panic("the search didn't find a legal team") }

  cost = members.sum(member => @costs[member])
  if cost > floor { panic("the search may have missed a cheaper team") }
  Team { members, cost }
}

// In one search, finds for each slot a cost that no team for the other slots can beat.
pub fn Formation.floors_without_each_slot(self, levels: [Int]) -> List<i128> {
  require levels.size == @costs.size
  claim result.size == @needs.size and every slot, floor in result {
    every members: List<Size> {
      if fills(@needs.without(slot), levels, members) { floor <= cost_of(@costs, members) }
    }
  }

  proposal = search.propose(@costs, @needs, levels)
  floor = @cost_floor(levels, proposal)
  proposal.prices.map(price => floor - price)
}

fn Formation.is_filled_by(self, levels: [Int], members: [Size]) -> Bool {
  require levels.size == @costs.size
  claim result == fills(@needs, levels, members)

  if members.size != @needs.size { return false }
  for slot, member in members {
    if member >= levels.size or members[..slot].has(member) { return false }
    if not @needs[slot].accepts(member, levels[member]) { return false }
  }

  true
}

// Returns a cost that no team can beat, whatever the prices are. Suppose that each slot cost its
// price. A character can save on that in at most one slot, so no team saves more than all of the
// characters' best savings together. This is the dual of the assignment problem.
fn Formation.cost_floor(self, levels: [Int], proposal: Proposal) -> i128 {
  require levels.size == @costs.size, proposal.prices.size == @needs.size
  claim every members: List<Size> {
    if fills(@needs, levels, members) { result <= cost_of(@costs, members) < above_any_team }
  }

  // The same goes for fewer slots, with only their prices.
  claim every slot, price in proposal.prices {
    every members: List<Size> {
      if fills(@needs.without(slot), levels, members) { result - price <= cost_of(@costs, members) }
    }
  }

  claim if proposal.is_stable(@costs, @needs, levels) { result >= bill(@costs, proposal.members) }

  prices = proposal.prices
  highest_price = prices.max() else 0
  var total_saving: i128 = 0
  spec var savings: List<Int> = []
  for character, level in levels {
    invariant savings.size == character and total_saving == savings.sum()
    invariant are_best_savings(self, levels, prices, savings)

    is_useful = level > 0 and @costs[character] < highest_price
    saving = if is_useful { @best_saving(levels, prices, character) } else { 0 }
    total_saving += saving
    spec savings += [saving]
  }

  prove every members: List<Size> {
    if fills(@needs, levels, members) {
      prices.sum() - savings.sum() <= cost_of(@costs, members) < above_any_team
    }
  } by {
    no_team_beats_the_floor(@costs, prices, savings, members)
  }

  prove every slot, price in prices {
    every members: List<Size> {
      if fills(@needs.without(slot), levels, members) {
        prices.sum() - savings.sum() - price <= cost_of(@costs, members)
      }
    }
  } by {
    no_team_beats_the_floor(@costs, prices.without(slot), savings, members)
  }

  prove if proposal.is_stable(@costs, @needs, levels) {
    prices.sum() - savings.sum() >= bill(@costs, proposal.members)
  } by {
    floor_reaches_the_bill(@costs, prices, savings, proposal.members)
  }

  prices.sum(price => Int(price)) - total_saving
}

fn Formation.best_saving(self, levels: [Int], prices: [Price], character: Size) -> Int {
  require levels.size == @costs.size, prices.size == @needs.size, character < levels.size
  claim result >= 0 and every slot in 0..prices.size {
    if qualifies(@needs[slot], levels, character) { result >= prices[slot] - @costs[character] }
  }

  claim result == 0 or any slot in 0..prices.size {
    qualifies(@needs[slot], levels, character) and result == prices[slot] - @costs[character]
  }

  var best = 0
  for slot, need in @needs {
    if need.accepts(character, levels[character]) {
      best = max(best, prices[slot] - @costs[character])
    }
  }

  best
}
