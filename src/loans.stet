// Decides quickly whether a loan would admit a player who can't enter without it.
//
// The lent character has to take one of the slots. So once the cheapest way to fill all but each
// slot is known, hundreds of loans can be judged with hardly another search.
part proofs/loans

import ./catalog { Level }
import ./eligibility { can_enter, grant, granted, is_legal, judge }
import ./rests { are_cheapest_rests }
import ./teams { Formation, Team, cost_of, fills, qualifies }

pub fn enters_with_loan(
  formation: Formation,
  cost_limit: Int,
  levels: [Int],
  rests: [Team?],
  character: Size,
  level: Level,
) -> Bool {
  require character < levels.size, levels.size == formation.costs.size
  proved require not can_enter(formation, cost_limit, levels)
  proved require are_cheapest_rests(formation, cost_limit, levels, rests)
  claim result == can_enter(formation, cost_limit, granted(levels, character, level))

  // If the player's own copy is above the cap, it stays there.
  level_with_loan = max(levels[character], level)
  for slot, need in formation.needs {
    rest = rests[slot] else continue
    if not need.accepts(character, level_with_loan) { continue }
    if rest.cost + formation.costs[character] > cost_limit { continue }
    if not rest.members.has(character) {
      proof loan_completes_the_rest(
        formation, cost_limit, levels, rest.members, slot, character, level,
      )
      return true
    }

    // The player's own copy is in another slot, and only a search can tell if it can be spared.
    var with_loan = copy levels
    grant(edit with_loan, character, level)
    return judge(formation, cost_limit, with_loan) is :eligible(_)
  }

  prove every members: List<Size> {
    not is_legal(formation, cost_limit, granted(levels, character, level), members)
  } by {
    no_room_means_no_team(formation, cost_limit, levels, rests, character, level, members)
  }

  false
}
