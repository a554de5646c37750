// A loan or a loosening touches one slot, which takes the lent character or is loosened. So it can
// only admit a player who can already afford a team for the rest, and most who can't enter have
// none.
import ./catalog { Cost }
import ./eligibility { can_enter, is_legal }
import ./roster { Roster }
import ./search { max_slots }
import ./slot_sets { SlotSet }
import ./teams { Formation, Team, cost_of, fills }

// For each slot, `rests` has the cheapest team for the other slots, if one is within the limit.
pub spec fn are_cheapest_rests(
  formation: Formation,
  cost_limit: Int,
  levels: [Int],
  rests: [Team?],
) -> Bool {
  rests.size == formation.needs.size and every slot, rest in rests {
    match rest {
      some(_) => teams.is_cheapest(formation.costs, formation.needs.without(slot), levels, rest)
      none => every members: List<Size> {
        if fills(formation.needs.without(slot), levels, members) {
          cost_of(formation.costs, members) > cost_limit
        }
      }
    }
  }
}

// `hopeless` is the slots that have no rest, and no rest leaves more than `most_to_spend`. Those
// two rule out most of a catalog's loans at a glance.
pub type Rests {
  pub readonly cost_limit: Int,
  pub readonly by_slot: List<Team?>,
  hopeless: SlotSet,
  most_to_spend: Int,
}
  claim @by_slot.size <= max_slots and every slot, rest in @by_slot {
    if rest is some(team) {
      not @hopeless.has(slot) and @cost_limit - team.cost <= @most_to_spend
    }
  }

pub fn Rests.new(roster: Roster, cost_limit: Int) -> Rests {
  claim result.cost_limit == cost_limit and result.are_of(roster)

  var by_slot = List<Team?>(), hopeless = SlotSet.empty(), most_to_spend = 0
  for slot in 0..roster.formation.needs.size {
    rest = roster.cheapest_without(slot)
    if rest is some(team) and team.cost <= cost_limit {
      most_to_spend = max(most_to_spend, cost_limit - team.cost)
      by_slot.push(rest)
    } else {
      hopeless = hopeless.setting(slot, true)
      by_slot.push(none)
    }
  }

  Rests { cost_limit, by_slot, hopeless, most_to_spend }
}

pub spec fn Rests.are_of(self, roster: Roster) -> Bool {
  are_cheapest_rests(roster.formation, @cost_limit, roster.levels, @by_slot)
}

// The slot's rest leaves enough to pay for a character of this cost.
pub spec fn Rests.leave_room(self, slot: Int, cost: Int) -> Bool {
  0 <= slot < @by_slot.size and @by_slot[slot] is some(rest) and rest.cost + cost <= @cost_limit
}

pub fn Rests.first_with_room(self, slots: SlotSet, cost: Cost) -> Size? {
  claim match result {
    some(slot) => slots.has(slot) and @leave_room(slot, cost)
    none => every slot in 0..@by_slot.size { not (slots.has(slot) and @leave_room(slot, cost)) }
  }

  if cost > @most_to_spend { return none }

  var tried = @hopeless
  loop {
    invariant every other in 0..@by_slot.size {
      if tried.has(other) { not @leave_room(other, cost) }
    }

    slot = slots.first_outside(tried)
    if slot >= @by_slot.size { return none }
    if @by_slot[slot] is some(rest) and rest.cost + cost <= @cost_limit { return slot }
    tried = tried.setting(slot, true)
  }
}

pub spec fn differs_only_in(slot: Size, formation: Formation, looser: Formation) -> Bool {
  looser.costs == formation.costs
    and slot < formation.needs.size
    and looser.needs.size == formation.needs.size
    and looser.needs.without(slot) == formation.needs.without(slot)
}

pub fn enters_if_loosened(roster: Roster, rests: Rests, slot: Size, looser: Formation) -> Bool {
  spec levels = roster.levels
  spec cost_limit = rests.cost_limit
  proved require differs_only_in(slot, roster.formation, looser), rests.are_of(roster)
  claim result == can_enter(looser, cost_limit, levels)

  if rests.by_slot[slot] is not none {
    return roster.cheapest_with_need(slot, looser.needs[slot]) is some(team)
      and team.cost <= rests.cost_limit
  }

  // Any legal team, less its member in this slot, would be an affordable team for the rest.
  prove every members: List<Size> { not is_legal(looser, cost_limit, levels, members) } by {
    if is_legal(looser, cost_limit, levels, members) {
      prove fills(looser.needs.without(slot), levels, members.without(slot))
    }
  }

  false
}
