// What a legal team is, and a collection's cheapest one.
//
// A character is a position in a catalog that is sorted by cost. A collection is a list with a
// level for each position, which is 0 if the player doesn't have that character.
part proofs/teams

import ./catalog { Cost, Level, is_within_cap }
import ./roster { Roster }
import ./search { Costs, above_any_team, can_fill, is_stable, max_slots }
import ./slot_sets { SlotSet }

// What one slot asks for. `suits` says of each character whether it has the right tags.
pub data Need { suits: List<Bool>, min_level: Level, max_level: Level? }

pub fn Need.accepts(self, character: Size, level: Int) -> Bool {
  require character < @suits.size

  // With `and`, each of these would be a branch that's hard to predict.
  (level >= @min_level) & @suits[character] & is_within_cap(level, @max_level)
}

pub spec fn qualifies(need: Need, levels: [Int], character: Int) -> Bool {
  0 <= character < levels.size
    and character < need.suits.size
    and need.suits[character]
    and levels[character] >= need.min_level
    and is_within_cap(levels[character], need.max_level)
}

// The slots to fill, and what each character costs, cheapest first.
pub data Formation { costs: Costs, needs: List<Need> }
  where needs.size <= max_slots and every need in needs { need.suits.size == costs.size }

// `members` has the character in each slot.
pub data Team { members: List<Size>, cost: Int }

pub spec fn nobody_twice(members: [Size]) -> Bool {
  every slot in 0..members.size {
    every earlier in 0..slot { members[earlier] != members[slot] }
  }
}

pub spec fn fills(needs: [Need], levels: [Int], members: [Size]) -> Bool {
  members.size == needs.size
    and nobody_twice(members)
    and every slot in 0..members.size { qualifies(needs[slot], levels, members[slot]) }
}

pub spec fn cost_of(costs: [Cost], members: [Size]) -> Int {
  members.sum(member => costs.get(member) else 0)
}

// The answer is a legal team that no other beats, and is none only if no team is legal.
pub spec fn is_cheapest(costs: [Cost], needs: [Need], levels: [Int], answer: Team?) -> Bool {
  match answer {
    none => every other: List<Size> { not fills(needs, levels, other) }
    some(team) => fills(needs, levels, team.members)
      and team.cost == cost_of(costs, team.members)
      and every other: List<Size> {
        if fills(needs, levels, other) { team.cost <= cost_of(costs, other) }
      }
  }
}

// Returns none if the collection can't fill the slots at any cost.
pub fn Formation.cheapest_team(self, levels: [Int]) -> Team? {
  require levels.size == @costs.size
  claim is_cheapest(@costs, @needs, levels, result)

  // The search recurses at most once for each slot.
  claim never panics except ["deep recursion"]
  claim terminates

  Roster(self, levels).cheapest_team()
}

// ## Teams from a shorter list than the catalog
// `fits` has the slots that each character of the list could fill, and `seats` positions in it.

pub spec fn is_seating(fits: [SlotSet], team_size: Int, seats: [Size]) -> Bool {
  seats.size == team_size
    and nobody_twice(seats)
    and every slot in 0..seats.size { can_fill(fits, seats[slot], slot) }
}

pub spec fn is_cheapest_seating(
  costs: [Cost],
  fits: [SlotSet],
  team_size: Int,
  answer: Team?,
) -> Bool {
  match answer {
    none => every other: List<Size> { not is_seating(fits, team_size, other) }
    some(team) => is_seating(fits, team_size, team.members)
      and team.cost == cost_of(costs, team.members)
      and every other: List<Size> {
        if is_seating(fits, team_size, other) { team.cost <= cost_of(costs, other) }
      }
  }
}

pub fn cheapest_seating(costs: Costs, fits: [SlotSet], team_size: Size) -> Team? {
  proved require costs.size == fits.size, team_size <= max_slots
  claim is_cheapest_seating(costs, fits, team_size, result)
  claim never panics except ["deep recursion"]
  claim terminates

  proposal = search.propose(costs, fits, team_size)
  proof no_team_beats_a_stable_one(costs, fits, proposal.members, proposal.prices)
  proof the_bill_is_the_cost(costs, proposal.members)
  if proposal.members.has(none) { return none }

  members = proposal.members.map(member => member else never)
  Team { cost: members.sum(member => costs[member]), members }
}
