part of shortlists

// A team that has somebody else can't have all of them too.
proof fn the_first_few_stand_in(first: [Size], need: Need, levels: [Int], count: Size) {
  require is_rising(first), every each in first { qualifies(need, levels, each) }
  require every other in 0..levels.size {
    if qualifies(need, levels, other) and not first.has(other) {
      first.size == count and every each in first { each < other }
    }
  }

  claim has_stand_ins(first, need, levels, count)

  prove every team: List<Size> {
    every member in team {
      if team.size <= count and qualifies(need, levels, member) and not first.has(member) {
        any spare in first { not team.has(spare) }
      }
    }
  } by {
    if every spare in first { team.has(spare) } { pigeonhole(first, spare => spare, team) }
  }
}

// `seats` and `members` are one team, numbered by the shortlist and by the catalog.
proof fn numbering_changes_nothing(list: Shortlist, seats: [Size], members: [Size]) {
  require seats.size == members.size
  require every slot, seat in seats {
    seat < list.positions.size and list.positions[seat] == members[slot]
  }

  claim nobody_twice(seats) == nobody_twice(members)
  claim cost_of(list.costs, seats) == cost_of(list.catalog_costs, members)
}

spec fn Shortlist.can_seat(self, fits: [SlotSet], team_size: Int, most: Int) -> Bool {
  any seats: List<Size> {
    is_seating(fits, team_size, seats) and cost_of(@costs, seats) <= most
  }
}

// One slot at a time, a member gives way to a stand-in who was given that slot and costs no more.
proof fn stand_ins_take_over(
  list: Shortlist,
  fits: [SlotSet],
  needs: [Need],
  levels: [Int],
  members: [Size],
  left: Size,
) {
  require are_fits_of(fits, list.positions, needs, levels), levels.size == list.catalog_costs.size
  require fills(needs, levels, members), left <= members.size
  require every slot in left..members.size { marked(list.positions, fits, slot).has(members[slot]) }
  decreases left
  claim list.can_seat(fits, needs.size, cost_of(list.catalog_costs, members))

  if left == 0 {
    seats: List<Size> = members.map(member => list.positions.find(member) else 0)
    numbering_changes_nothing(list, seats, members)

    // Every member was given their slot, so this is the seating.
    prove is_seating(fits, needs.size, seats)
    return
  }

  slot = left - 1
  prove every spare in marked(list.positions, fits, slot) {
    if qualifies(needs[slot], levels, spare) and can_stand_in(spare, members[slot], members) {
      list.can_seat(fits, needs.size, cost_of(list.catalog_costs, members))
    }
  } by {
    // The catalog is sorted by cost.
    prove list.catalog_costs[spare] <= list.catalog_costs[members[slot]]
    stand_ins_take_over(list, fits, needs, levels, members.with_item_at(slot, spare), slot)
  }
}

proof fn the_cheapest_seating_is_the_cheapest_team(
  list: Shortlist,
  fits: [SlotSet],
  needs: [Need],
  levels: [Int],
  seating: Team?,
) {
  require are_fits_of(fits, list.positions, needs, levels), levels.size == list.catalog_costs.size
  require is_cheapest_seating(list.costs, fits, needs.size, seating)
  claim if seating is some(team) {
    members = characters_at(team.members, list.positions)
    fills(needs, levels, members) and team.cost == cost_of(list.catalog_costs, members)
  }

  claim every members: List<Size> {
    if fills(needs, levels, members) {
      seating is some(team) and team.cost <= cost_of(list.catalog_costs, members)
    }
  } by {
    stand_ins_take_over(list, fits, needs, levels, members, members.size)
  }

  if seating is some(team) {
    numbering_changes_nothing(list, team.members, characters_at(team.members, list.positions))
  }
}

// They still stand in for a smaller team, and after more are kept. Levels may change too, if nobody
// stops meeting the need, and whoever starts to is kept.
pub proof fn stand_ins_carry_over(
  need: Need,
  kept: [Size],
  levels: [Int],
  team_size: Int,
  now_kept: [Size],
  new_levels: [Int],
  new_size: Int,
) {
  require has_stand_ins(kept, need, levels, team_size), new_size <= team_size
  require every each in kept {
    if qualifies(need, levels, each) { qualifies(need, new_levels, each) and now_kept.has(each) }
  }

  require every each in 0..new_levels.size {
    if qualifies(need, new_levels, each) { qualifies(need, levels, each) or now_kept.has(each) }
  }

  claim has_stand_ins(now_kept, need, new_levels, new_size)
}
