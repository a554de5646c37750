// Finds a player's cheapest team among a few of the catalog's characters.
//
// A team of four never needs a slot's fifth-cheapest candidate, since the other slots can only take
// three of the first four. So a search only has to know of each slot's cheapest few.
//
// There are two kinds of shortlist, and only speed keeps them apart. A roster (roster.stet) is
// searched a few times, for changes that may name anybody, so it lists all that the player has and
// is quick to make. A bench (bench.stet) is searched hundreds of times, for changes that are known
// beforehand, so it pays to leave everyone else off the list.
part proofs/shortlists

import ./catalog { Cost }
import ./search { Costs, can_fill, max_slots }
import ./slot_sets { SlotSet }
import ./teams {
  Need, Team, cheapest_seating, cost_of, fills, is_cheapest, is_cheapest_seating, is_seating,
  nobody_twice, qualifies,
}

// ## A slot's cheapest few

pub spec fn is_rising(positions: [Size]) -> Bool {
  every i in 0..positions.size {
    every earlier in 0..i { positions[earlier] < positions[i] }
  }
}

pub spec fn lists_held(held: [Size], levels: [Int]) -> Bool {
  is_rising(held)
    and (every character in held { character < levels.size })
    and every character in 0..levels.size {
      if levels[character] > 0 { held.has(character) }
    }
}

// The cheapest comes first.
pub fn held_in(levels: [Int]) -> List<Size> {
  claim lists_held(result, levels)

  var held = List<Size>()
  for character, level in levels {
    if level > 0 { held.push(character) }
  }

  held
}

// The spare is the member itself, or comes earlier in the catalog and isn't in the team yet.
spec fn can_stand_in(spare: Size, member: Size, team: [Size]) -> Bool {
  spare == member or (spare < member and not team.has(spare))
}

// In any team, a member who meets this need either is kept, or could give way to one who is.
pub spec fn has_stand_ins(kept: [Size], need: Need, levels: [Int], team_size: Int) -> Bool {
  every team: List<Size> {
    every member in team {
      if team.size <= team_size and qualifies(need, levels, member) {
        any spare in kept {
          qualifies(need, levels, spare) and can_stand_in(spare, member, team)
        }
      }
    }
  }
}

// The first `count` of the `seats` are positions in a list of characters. A List would have to be
// allocated for each slot of each player.
pub data Few { seats: [Size; max_slots], count: Size } where count <= max_slots

pub spec fn Few.among(self, held: [Size]) -> [Size] { characters_at(@seats[..@count], held) }

spec fn characters_at(seats: [Size], positions: [Size]) -> [Size] {
  seats.map(seat => positions.get(seat) else 0)
}

// The first of the held characters whom the need accepts, up to as many as a team has.
pub fn cheapest_few(need: Need, levels: [Int], held: [Size], team_size: Size) -> Few {
  proved require need.suits.size == levels.size, lists_held(held, levels), team_size <= max_slots
  claim every seat in result.seats[..result.count] {
    seat < held.size and qualifies(need, levels, held[seat])
  }

  claim has_stand_ins(result.among(held), need, levels, team_size)

  var seats: [Size; max_slots] = [0; max_slots], count: Size = 0
  for seat, character in held {
    invariant count <= team_size and is_rising(seats[..count])
    invariant every each in seats[..count] { each < seat and qualifies(need, levels, held[each]) }
    invariant every done in 0..seat {
      if qualifies(need, levels, held[done]) { seats[..count].has(done) }
    }

    if count >= team_size { break }

    // An `if` would be a branch that's hard to predict.
    seats[count] = seat
    count += Int(need.accepts(character, levels[character]))
  }

  few = Few { seats, count }
  proof the_first_few_stand_in(few.among(held), need, levels, team_size)
  few
}

// ## Searching a shortlist

// The characters at these `positions` of the catalog. A seat is a position in this list.
pub type Shortlist {
  pub readonly positions: List<Size>,
  costs: Costs,
  pub readonly catalog_costs: ProofOnly<List<Cost>>,
}
  claim is_rising(@positions) and @catalog_costs.is_sorted() and @costs.size == @positions.size
  claim every seat, position in @positions {
    position < @catalog_costs.size and @costs[seat] == @catalog_costs[position]
  }

pub fn Shortlist.new(catalog_costs: Costs, take positions: List<Size>) -> Shortlist {
  proved require is_rising(positions), every position in positions { position < catalog_costs.size }
  claim result.positions == old positions and result.catalog_costs == catalog_costs

  costs = positions.map(position => catalog_costs[position])
  Shortlist { positions, costs, catalog_costs: proof_only(catalog_costs) }
}

// The characters whose seats have this slot.
pub spec fn marked(positions: [Size], fits: [SlotSet], slot: Int) -> [Size] {
  claim every character: Size {
    result.has(character)
      == any seat, position in positions { position == character and can_fill(fits, seat, slot) }
  }

  last = positions.last() else return []
  earlier = marked(positions[..positions.size - 1], fits, slot)
  if can_fill(fits, positions.size - 1, slot) { earlier + [last] } else { earlier }
}

// Only those who meet the need have the slot, and enough of them do.
pub spec fn is_marked(
  positions: [Size],
  fits: [SlotSet],
  slot: Int,
  need: Need,
  levels: [Int],
  team_size: Int,
) -> Bool {
  fits.size == positions.size
    and (every seat, position in positions {
      if fits[seat].has(slot) { qualifies(need, levels, position) }
    })
    and has_stand_ins(marked(positions, fits, slot), need, levels, team_size)
}

pub spec fn are_fits_of(fits: [SlotSet], positions: [Size], needs: [Need], levels: [Int]) -> Bool {
  fits.size == positions.size
    and every slot, need in needs { is_marked(positions, fits, slot, need, levels, needs.size) }
}

// `fits` has the slots that each seat may fill. The answer is the one for the whole catalog.
pub fn Shortlist.cheapest_team(
  self,
  fits: [SlotSet],
  team_size: Size,
  needs: ProofOnly<List<Need>>,
  levels: ProofOnly<List<Int>>,
) -> Team? {
  proved require are_fits_of(fits, @positions, needs, levels), team_size == needs.size <= max_slots
  proved require levels.size == @catalog_costs.size
  claim is_cheapest(@catalog_costs, needs, levels, result)

  seating = cheapest_seating(@costs, fits, team_size)
  proof the_cheapest_seating_is_the_cheapest_team(self, fits, needs, levels, seating)
  var team = try seating
  for edit member in team.members { member = @positions[member] }
  team
}

// A bench asks this hundreds of times for each player, and has no use for the team's members.
pub fn Shortlist.can_afford(
  self,
  cost_limit: Int,
  fits: [SlotSet],
  team_size: Size,
  needs: ProofOnly<List<Need>>,
  levels: ProofOnly<List<Int>>,
) -> Bool {
  proved require are_fits_of(fits, @positions, needs, levels), team_size == needs.size <= max_slots
  proved require levels.size == @catalog_costs.size
  claim result == any members: List<Size> {
    fills(needs, levels, members) and cost_of(@catalog_costs, members) <= cost_limit
  }

  seating = cheapest_seating(@costs, fits, team_size)
  proof the_cheapest_seating_is_the_cheapest_team(self, fits, needs, levels, seating)
  seating is some(team) and team.cost <= cost_limit
}
