// The characters that one player has, and the slots that each could fill. Making a roster takes a
// pass over the catalog, but the searches on it don't.
part proofs/roster

import ./catalog { Cost, Level }
import ./meaning { is_above }
import ./search { Costs, can_fill, max_slots }
import ./slot_sets { SlotSet }
import ./teams {
  Formation, Need, Team, cheapest_seating, cost_of, fills, is_cheapest, is_cheapest_seating,
  is_seating, nobody_twice, qualifies,
}

pub spec fn is_rising(positions: [Size]) -> Bool {
  every i in 0..positions.size {
    every earlier in 0..i { positions[earlier] < positions[i] }
  }
}

pub spec fn lists_held(held: [Size], levels: [Int]) -> Bool {
  is_rising(held)
    and (every character in held { character < levels.size })
    and every character in 0..levels.size {
      if levels[character] > 0 { held.has(character) }
    }
}

// The cheapest comes first.
pub fn held_in(levels: [Int]) -> List<Size> {
  claim lists_held(result, levels)

  var held = List<Size>()
  for character, level in levels {
    if level > 0 { held.push(character) }
  }

  held
}

// The slots that would take this character at this level.
pub spec fn are_slots_for(slots: SlotSet, needs: [Need], character: Size, level: Int) -> Bool {
  every slot, need in needs {
    character < need.suits.size
      and slots.has(slot)
        == (need.suits[character]
          and level >= need.min_level
          and not is_above(level, need.max_level))
  }
}

pub fn slots_for(needs: [Need], character: Size, level: Int) -> SlotSet {
  proved require needs.size <= max_slots, every need in needs { character < need.suits.size }
  claim are_slots_for(result, needs, character, level)

  SlotSet.of(needs.size, slot => needs[slot].accepts(character, level))
}

// `costs[seat]` and `fits[seat]` are about the character `held[seat]`. Only a slot's cheapest few
// candidates have it in `fits`.
pub type Roster {
  pub readonly formation: read Formation,
  pub readonly levels: [Int],
  held: List<Size>,
  costs: Costs,
  fits: List<SlotSet>,
}
  claim @levels.size == @formation.costs.size and are_costs_of(@costs, @held, @formation.costs)
  claim are_fits_of(@fits, @held, @formation.needs, @levels)

pub fn Roster.new(formation: Formation, levels: [Int]) -> Roster {
  require levels.size == formation.costs.size
  claim result.formation == formation and result.levels == levels

  held = held_in(levels)
  var fits = List.filled(held.size, SlotSet.empty())
  for slot, need in formation.needs {
    invariant are_fits_of(fits, held, formation.needs[..slot], levels)

    mark(edit fits, slot, need, held, levels)
  }

  Roster { formation, levels, costs: held.map(character => formation.costs[character]), fits, held }
}

// Gives the slot to the cheapest few whom its need accepts. The other slots can't take all of
// those, so no dearer one is ever needed, and a large collection takes little longer than a small.
fn mark(edit fits: [SlotSet], slot: Size, need: Need, held: [Size], levels: [Int]) {
  proved require slot < max_slots, fits.size == held.size, need.suits.size == levels.size
  proved require lists_held(held, levels), all_qualify(fits, slot, need, held, levels)
  claim is_marked(fits, slot, need, held, levels)
  claim every seat, slots in fits {
    every other in 0..max_slots {
      other == slot or slots.has(other) == (old fits)[seat].has(other)
    }
  }

  var count = 0
  spec var marked: List<Size> = []
  for seat, character in held {
    invariant count == marked.size and count < max_slots and is_rising(marked)
    invariant every each in marked { each < seat and fits[each].has(slot) }
    invariant every done in 0..seat { fits[done].has(slot) == qualifies(need, levels, held[done]) }

    is_accepted = need.accepts(character, levels[character])
    fits[seat] = fits[seat].setting(slot, is_accepted)
    count += Int(is_accepted)
    spec marked = if is_accepted { marked + [seat] } else { marked }
    if count == max_slots {
      proof one_is_always_spare(marked)
      break
    }
  }
}

pub fn Roster.cheapest_team(self) -> Team? {
  claim is_cheapest(@formation.costs, @formation.needs, @levels, result)

  @search(@fits, @formation.needs.size, proof_only(@formation.needs), proof_only(@levels))
}

pub fn Roster.cheapest_without(self, slot: Size) -> Team? {
  require slot < @formation.needs.size
  spec needs = @formation.needs.without(slot)
  claim is_cheapest(@formation.costs, needs, @levels, result)

  fits = @fits.map(slots => slots.without(slot))
  prove every now, need in needs { is_marked(fits, now, need, @held, @levels) } by {
    marks_carry_over(@fits, if now < slot { now } else { now + 1 }, fits, now, need, @held, @levels)
  }

  @search(fits, @formation.needs.size - 1, proof_only(needs), proof_only(@levels))
}

pub fn Roster.cheapest_with_need(self, slot: Size, need: Need) -> Team? {
  require slot < @formation.needs.size, need.suits.size == @levels.size
  spec needs = @formation.needs.with_item_at(slot, need)
  claim is_cheapest(@formation.costs, needs, @levels, result)

  var fits = @fits.map(slots => slots.setting(slot, false))
  mark(edit fits, slot, need, @held, @levels)
  prove every other, each in needs { is_marked(fits, other, each, @held, @levels) } by {
    if other != slot {
      marks_carry_over(@fits, other, fits, other, each, @held, @levels)
    }
  }

  @search(fits, @formation.needs.size, proof_only(needs), proof_only(@levels))
}

pub fn Roster.cheapest_with_level(self, character: Size, level: Level) -> Team? {
  proved require character < @levels.size, 0 < @levels[character] <= level
  proved require every need in @formation.needs { not is_above(level, need.max_level) }
  spec levels = @levels.with_item_at(character, level)
  claim is_cheapest(@formation.costs, @formation.needs, levels, result)

  var fits = @fits
  fits[@held.find(character) else never] = slots_for(@formation.needs, character, level)
  @search(fits, @formation.needs.size, proof_only(@formation.needs), proof_only(levels))
}

fn Roster.search(
  self,
  fits: [SlotSet],
  team_size: Size,
  needs: ProofOnly<List<Need>>,
  levels: ProofOnly<List<Int>>,
) -> Team? {
  proved require are_fits_of(fits, @held, needs, levels), team_size == needs.size <= max_slots
  proved require levels.size == @levels.size
  claim is_cheapest(@formation.costs, needs, levels, result)

  seating = cheapest_seating(@costs, fits, team_size)
  proof no_team_beats_every_seating(self, fits, needs, levels)
  found = try seating
  members = found.members.map(seat => @held[seat])

  // The team is as legal, and costs the same, by its positions in the catalog.
  proof numbering_changes_nothing(self, found.members, members)
  Team { members, cost: found.cost }
}
