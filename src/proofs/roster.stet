part of roster

spec fn are_costs_of(costs: [Cost], held: [Size], all: [Cost]) -> Bool {
  costs.size == held.size
    and every seat, character in held { character < all.size and costs[seat] == all[character] }
}

spec fn are_fits_of(fits: [SlotSet], held: [Size], needs: [Need], levels: [Int]) -> Bool {
  lists_held(held, levels, levels.size)
    and fits.size == held.size
    and every seat, character in held {
      every slot, need in needs { fits[seat].has(slot) == qualifies(need, levels, character) }
    }
}

// `seats` and `members` are one team, numbered by the roster and by the catalog.
proof fn numbering_changes_nothing(
  roster: Roster,
  fits: [SlotSet],
  needs: [Need],
  levels: [Int],
  seats: [Size],
  members: [Size],
) {
  require are_fits_of(fits, roster.held, needs, levels), seats.size == members.size
  require every slot, seat in seats {
    seat < roster.held.size and roster.held[seat] == members[slot]
  }

  claim is_seating(fits, needs.size, seats) == fills(needs, levels, members)
  claim cost_of(roster.costs, seats) == cost_of(roster.formation.costs, members)
}

proof fn every_team_is_a_seating(roster: Roster, fits: [SlotSet], needs: [Need], levels: [Int]) {
  require are_fits_of(fits, roster.held, needs, levels)
  claim every members: List<Size> {
    if fills(needs, levels, members) {
      any seats: List<Size> {
        is_seating(fits, needs.size, seats)
          and cost_of(roster.costs, seats) == cost_of(roster.formation.costs, members)
      }
    }
  } by {
    found: List<Size> = members.map(member => roster.held.find(member) else 0)
    numbering_changes_nothing(roster, fits, needs, levels, found, members)
  }
}
