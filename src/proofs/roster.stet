part of roster

spec fn are_costs_of(costs: [Cost], held: [Size], all: [Cost]) -> Bool {
  costs.size == held.size
    and every seat, character in held { character < all.size and costs[seat] == all[character] }
}

spec fn all_qualify(fits: [SlotSet], slot: Int, need: Need, held: [Size], levels: [Int]) -> Bool {
  fits.size == held.size and every seat, character in held {
    if fits[seat].has(slot) { qualifies(need, levels, character) }
  }
}

// The spare is no dearer than whoever has this seat, and isn't in the team yet.
spec fn can_stand_in(spare: Int, seat: Size, team: [Size], fits: [SlotSet], slot: Int) -> Bool {
  spare < seat and can_fill(fits, spare, slot) and not team.has(spare)
}

// Only those who qualify have the slot. In any team, one who lacks it could give way to one who
// has.
spec fn is_marked(fits: [SlotSet], slot: Int, need: Need, held: [Size], levels: [Int]) -> Bool {
  all_qualify(fits, slot, need, held, levels) and every team: List<Size> {
    every seat in team {
      is_left_out =
        seat < held.size and qualifies(need, levels, held[seat]) and not fits[seat].has(slot)
      if is_left_out and team.size <= max_slots {
        any spare in 0..seat { can_stand_in(spare, seat, team, fits, slot) }
      }
    }
  }
}

spec fn are_fits_of(fits: [SlotSet], held: [Size], needs: [Need], levels: [Int]) -> Bool {
  lists_held(held, levels)
    and fits.size == held.size
    and every slot, need in needs { is_marked(fits, slot, need, held, levels) }
}

// The same characters have slot `from` in `before` as have slot `to` in `after`.
proof fn marks_carry_over(
  before: [SlotSet],
  from: Int,
  after: [SlotSet],
  to: Int,
  need: Need,
  held: [Size],
  levels: [Int],
) {
  require is_marked(before, from, need, held, levels), after.size == before.size
  require every seat, slots in after { slots.has(to) == before[seat].has(from) }
  claim is_marked(after, to, need, held, levels)
}

// A team that has somebody else can't have all of them too.
proof fn one_is_always_spare(marked: [Size]) {
  require is_rising(marked)
  claim every team: List<Size> {
    every member in team {
      if team.size <= marked.size and not marked.has(member) {
        any spare in marked { not team.has(spare) }
      }
    }
  } by {
    if every spare in marked { team.has(spare) } { pigeonhole(marked, spare => spare, team) }
  }
}

// `seats` and `members` are one team, numbered by the roster and by the catalog.
spec fn Roster.numbers(self, seats: [Size], members: [Size]) -> Bool {
  seats.size == members.size
    and every slot, seat in seats { seat < @held.size and @held[seat] == members[slot] }
}

proof fn numbering_changes_nothing(roster: Roster, seats: [Size], members: [Size]) {
  require roster.numbers(seats, members)
  claim nobody_twice(seats) == nobody_twice(members)
  claim cost_of(roster.costs, seats) == cost_of(roster.formation.costs, members)
}

spec fn Roster.can_seat(self, fits: [SlotSet], team_size: Int, most: Int) -> Bool {
  any seats: List<Size> {
    is_seating(fits, team_size, seats) and cost_of(@costs, seats) <= most
  }
}

// One slot at a time, a member who wasn't given that slot gives way to a stand-in.
proof fn stand_ins_take_over(
  roster: Roster,
  fits: [SlotSet],
  needs: [Need],
  levels: [Int],
  seats: [Size],
  left: Size,
) {
  require are_fits_of(fits, roster.held, needs, levels), nobody_twice(seats)
  require left <= seats.size, seats.size == needs.size <= max_slots
  require every slot, seat in seats {
    seat < roster.held.size and qualifies(needs[slot], levels, roster.held[seat])
  }

  require every slot in left..seats.size { can_fill(fits, seats[slot], slot) }
  decreases left
  claim roster.can_seat(fits, needs.size, cost_of(roster.costs, seats))

  if left == 0 { return }
  slot = left - 1
  seat = seats[slot]
  if fits[seat].has(slot) {
    stand_ins_take_over(roster, fits, needs, levels, seats, slot)
    return
  }

  prove every spare in 0..seat {
    if can_stand_in(spare, seat, seats, fits, slot) {
      roster.can_seat(fits, needs.size, cost_of(roster.costs, seats))
    }
  } by {
    stand_ins_take_over(roster, fits, needs, levels, seats.with_item_at(slot, spare), slot)
  }
}

proof fn no_team_beats_every_seating(
  roster: Roster,
  fits: [SlotSet],
  needs: [Need],
  levels: [Int],
) {
  require are_fits_of(fits, roster.held, needs, levels), needs.size <= max_slots
  claim every members: List<Size> {
    if fills(needs, levels, members) {
      roster.can_seat(fits, needs.size, cost_of(roster.formation.costs, members))
    }
  } by {
    seats: List<Size> = members.map(member => roster.held.find(member) else 0)
    numbering_changes_nothing(roster, seats, members)
    stand_ins_take_over(roster, fits, needs, levels, seats, seats.size)
  }
}
