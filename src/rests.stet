// A loan or a loosening touches one slot, which takes the lent character or is loosened. So it can
// only admit a player who can already afford a team for the rest, and most who can't enter have
// none.
import ./eligibility { can_enter, is_legal, judge }
import ./roster { Roster }
import ./teams { Formation, Team, cost_of, fills }

// For each slot, `rests` has the cheapest team for the other slots, if one is within the limit.
pub spec fn are_cheapest_rests(
  formation: Formation,
  cost_limit: Int,
  levels: [Int],
  rests: [Team?],
) -> Bool {
  rests.size == formation.needs.size and every slot, rest in rests {
    match rest {
      some(_) => teams.is_cheapest(formation.costs, formation.needs.without(slot), levels, rest)
      none => every members: List<Size> {
        if fills(formation.needs.without(slot), levels, members) {
          cost_of(formation.costs, members) > cost_limit
        }
      }
    }
  }
}

pub fn cheapest_rests(formation: Formation, cost_limit: Int, levels: [Int]) -> List<Team?> {
  require levels.size == formation.costs.size
  claim are_cheapest_rests(formation, cost_limit, levels, result)

  roster = Roster(formation, levels)
  var rests = List<Team?>()
  for slot in 0..formation.needs.size {
    rest = roster.cheapest_without(slot)
    rests.push(if rest is some(team) and team.cost <= cost_limit { rest } else { none })
  }

  rests
}

pub spec fn differs_only_in(slot: Size, formation: Formation, looser: Formation) -> Bool {
  looser.costs == formation.costs
    and slot < formation.needs.size
    and looser.needs.size == formation.needs.size
    and looser.needs.without(slot) == formation.needs.without(slot)
}

pub fn enters_if_loosened(
  formation: Formation,
  cost_limit: Int,
  levels: [Int],
  rests: [Team?],
  slot: Size,
  looser: Formation,
) -> Bool {
  proved require levels.size == formation.costs.size, differs_only_in(slot, formation, looser)
  proved require are_cheapest_rests(formation, cost_limit, levels, rests)
  claim result == can_enter(looser, cost_limit, levels)

  if rests[slot] is not none { return judge(looser, cost_limit, levels) is :eligible(_) }

  // Any legal team, less its member in this slot, would be an affordable team for the rest.
  prove every members: List<Size> { not is_legal(looser, cost_limit, levels, members) } by {
    if is_legal(looser, cost_limit, levels, members) {
      prove fills(looser.needs.without(slot), levels, members.without(slot))
    }
  }

  false
}
