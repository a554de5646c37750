// Decides quickly whether a loan would admit a player who can't enter without it.
//
// The lent character has to take one of the slots. So once the cheapest way to fill all but each
// slot is known, thousands of loans can be judged with hardly another search.
part proofs/loans

import ./catalog { Level }
import ./eligibility { can_enter, granted, is_legal }
import ./meaning { is_above }
import ./rests { Rests, are_cheapest_rests }
import ./roster { Roster, are_slots_for }
import ./slot_sets { SlotSet }
import ./teams { Formation, Team, cost_of, fills, qualifies }

// `slots` is those that the lent copy could fill.
pub fn enters_with_loan(
  roster: Roster,
  rests: Rests,
  character: Size,
  level: Level,
  slots: SlotSet,
) -> Bool {
  spec formation = roster.formation
  spec levels = roster.levels
  spec cost_limit = rests.cost_limit
  proved require character < levels.size, are_slots_for(slots, formation.needs, character, level)
  proved require every need in formation.needs { not is_above(level, need.max_level) }
  proved require not can_enter(formation, cost_limit, levels), rests.are_of(roster)
  claim result == can_enter(formation, cost_limit, granted(levels, character, level))

  // This includes a player whose own copy is above the cap.
  if roster.levels[character] >= level { return false }

  slot = rests.first_with_room(slots, roster.formation.costs[character]) else {
    prove every members: List<Size> {
      not is_legal(formation, cost_limit, granted(levels, character, level), members)
    } by {
      no_room_means_no_team(formation, cost_limit, levels, rests.by_slot, character, level, members)
    }

    return false
  }

  rest = rests.by_slot[slot] else never
  if not rest.members.has(character) {
    proof loan_completes_the_rest(
      formation, cost_limit, levels, rest.members, slot, character, level,
    )
    return true
  }

  // The player's own copy is in another slot, and only a search can tell if it can be spared.
  roster.cheapest_with_level(character, level) is some(team) and team.cost <= rests.cost_limit
}
