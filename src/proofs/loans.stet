part of loans

// The lent character qualifies for this slot, and the others can be filled with what's left.
spec fn has_room(
  formation: Formation,
  cost_limit: Int,
  levels: [Int],
  rests: [Team?],
  slot: Int,
  character: Size,
  level: Level,
) -> Bool {
  0 <= slot < rests.size
    and slot < formation.needs.size
    and character < formation.costs.size
    and qualifies(formation.needs[slot], granted(levels, character, level), character)
    and rests[slot] is some(rest)
    and rest.cost + formation.costs[character] <= cost_limit
}

proof fn loan_completes_the_rest(
  formation: Formation,
  cost_limit: Int,
  levels: [Int],
  rest: [Size],
  slot: Size,
  character: Size,
  level: Level,
) {
  require slot < formation.needs.size, character < levels.size, levels.size == formation.costs.size
  require fills(formation.needs.without(slot), levels, rest), not rest.has(character)
  require qualifies(formation.needs[slot], granted(levels, character, level), character)
  require cost_of(formation.costs, rest) + formation.costs[character] <= cost_limit
  claim can_enter(formation, cost_limit, granted(levels, character, level))

  members = rest[..slot] + [character] + rest[slot..]

  // This is the team that lets the player enter.
  prove is_legal(formation, cost_limit, granted(levels, character, level), members)
}

// A team that needs the loan has it in some slot, and its other members are a team for the rest.
proof fn no_room_means_no_team(
  formation: Formation,
  cost_limit: Int,
  levels: [Int],
  rests: [Team?],
  character: Size,
  level: Level,
  members: [Size],
) {
  require character < levels.size, levels.size == formation.costs.size
  require not can_enter(formation, cost_limit, levels),
    are_cheapest_rests(formation, cost_limit, levels, rests)
  require every slot in 0..rests.size {
    not has_room(formation, cost_limit, levels, rests, slot, character, level)
  }

  claim not is_legal(formation, cost_limit, granted(levels, character, level), members)

  if is_legal(formation, cost_limit, granted(levels, character, level), members) {
    prove not is_legal(formation, cost_limit, levels, members)
    prove every slot in 0..members.size {
      qualifies(formation.needs[slot], levels, members[slot])
    } by {
      rest = members.without(slot)
      prove not has_room(formation, cost_limit, levels, rests, slot, character, level)
      if members[slot] == character {
        prove fills(formation.needs.without(slot), levels, rest)
        prove cost_of(formation.costs, members)
          == cost_of(formation.costs, rest) + formation.costs[character]
      }
    }
  }
}
