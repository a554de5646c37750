part of bench

// The spare comes earlier in the catalog than the member, and isn't in the team yet.
spec fn can_stand_in(spare: Size, member: Size, team: [Size], need: Need, levels: [Int]) -> Bool {
  spare < member and qualifies(need, levels, spare) and not team.has(spare)
}

// In any team, a member who meets this need either is chosen, or could give way to one who is.
spec fn has_stand_ins(chosen: [Size], need: Need, levels: [Int], team_size: Int) -> Bool {
  every team: List<Size> {
    every member in team {
      if team.size == team_size and qualifies(need, levels, member) and not chosen.has(member) {
        any spare in chosen { can_stand_in(spare, member, team, need, levels) }
      }
    }
  }
}

spec fn is_shortlist(chosen: [Size], scope: Scope, levels: [Int]) -> Bool {
  levels.size == scope.costs.size
    and is_rising(chosen)
    and (every character in chosen { character < levels.size })
    and (every character in scope.lendable { chosen.has(character) })
    and every need in scope.needs { has_stand_ins(chosen, need, levels, scope.team_size) }
}

// A team that has somebody else can't have all of them too.
proof fn the_first_few_stand_in(first: [Size], need: Need, levels: [Int], count: Size) {
  require is_rising(first), every each in first { qualifies(need, levels, each) }
  require every other in 0..levels.size {
    if qualifies(need, levels, other) and not first.has(other) {
      first.size == count and every each in first { each < other }
    }
  }

  claim has_stand_ins(first, need, levels, count)

  prove every team: List<Size> {
    every member in team {
      if team.size == count and qualifies(need, levels, member) and not first.has(member) {
        any spare in first { not team.has(spare) }
      }
    }
  } by {
    if every spare in first { team.has(spare) } { pigeonhole(first, spare => spare, team) }
  }
}

spec fn Bench.has_team(self, scope: Scope, whole: [Int], terms: Terms) -> Bool {
  any members: List<Size> {
    terms.are_met_by(scope, whole, members) and every member in members { @positions.has(member) }
  }
}

// One slot at a time, a member who isn't on the bench gives way to a stand-in who costs no more.
proof fn a_team_moves_to_the_bench(
  bench: Bench,
  scope: Scope,
  whole: [Int],
  terms: Terms,
  members: [Size],
  left: Size,
) {
  require is_shortlist(bench.positions, scope, whole), terms.are_within(scope)
  require terms.are_met_by(scope, whole, members), left <= members.size
  require every slot in left..members.size { bench.positions.has(members[slot]) }
  decreases left
  claim bench.has_team(scope, whole, terms)

  if left == 0 { return }
  slot = left - 1
  member = members[slot]
  if bench.positions.has(member) {
    a_team_moves_to_the_bench(bench, scope, whole, terms, members, slot)
    return
  }

  need = scope.needs[terms.needs[slot]]
  prove every spare in bench.positions {
    if can_stand_in(spare, member, members, need, whole) { bench.has_team(scope, whole, terms) }
  } by {
    prove scope.costs[spare] <= scope.costs[member]
    a_team_moves_to_the_bench(bench, scope, whole, terms, members.with_item_at(slot, spare), slot)
  }
}

spec fn Bench.is_set_up_as(
  self,
  terms: Terms,
  scope: Scope,
  whole: [Int],
  fits: [SlotSet],
) -> Bool {
  fits.size == @positions.size and every seat, position in @positions {
    every slot in 0..terms.needs.size {
      fits[seat].has(slot) == terms.accept(scope, whole, slot, position)
    }
  }
}

spec fn Bench.is_legal(self, terms: Terms, fits: [SlotSet], seats: [Size]) -> Bool {
  is_seating(fits, terms.needs.size, seats) and cost_of(@costs, seats) <= terms.cost_limit
}

// `seats` and `members` are one team, numbered by the bench and by the catalog.
proof fn numbering_changes_nothing(
  bench: Bench,
  scope: Scope,
  whole: [Int],
  terms: Terms,
  fits: [SlotSet],
  seats: [Size],
  members: [Size],
) {
  require terms.are_within(scope)
  require bench.is_of(scope, whole), bench.is_set_up_as(terms, scope, whole, fits)
  require seats.size == members.size, seats.size == terms.needs.size
  require every slot, seat in seats {
    seat < bench.positions.size and bench.positions[seat] == members[slot]
  }

  claim bench.is_legal(terms, fits, seats) == terms.are_met_by(scope, whole, members)
}

proof fn the_bench_is_enough(
  bench: Bench,
  scope: Scope,
  whole: [Int],
  terms: Terms,
  fits: [SlotSet],
) {
  require bench.is_of(scope, whole),
    terms.are_within(scope),
    bench.is_set_up_as(terms, scope, whole, fits)
  claim terms.admit(scope, whole) == any seats: List<Size> { bench.is_legal(terms, fits, seats) }

  prove every seats: List<Size> {
    if bench.is_legal(terms, fits, seats) { terms.admit(scope, whole) }
  } by {
    members: List<Size> = seats.map(seat => bench.positions.get(seat) else 0)
    numbering_changes_nothing(bench, scope, whole, terms, fits, seats, members)
  }

  prove every members: List<Size> {
    if terms.are_met_by(scope, whole, members) { bench.has_team(scope, whole, terms) }
  } by {
    a_team_moves_to_the_bench(bench, scope, whole, terms, members, members.size)
  }

  prove every members: List<Size> {
    if terms.are_met_by(scope, whole, members)
        and every member in members { bench.positions.has(member) } {
      any found: List<Size> { bench.is_legal(terms, fits, found) }
    }
  } by {
    seats: List<Size> = members.map(member => bench.positions.find(member) else 0)
    numbering_changes_nothing(bench, scope, whole, terms, fits, seats, members)
  }
}
