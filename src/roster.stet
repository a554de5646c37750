// The characters that one player has, and the slots that each could fill. Making a roster takes a
// pass over the catalog, but the searches on it don't.
part proofs/roster

import ./catalog { Level }
import ./meaning { is_above }
import ./search { max_slots }
import ./shortlists {
  Shortlist, are_fits_of, cheapest_few, held_in, is_marked, lists_held, marked,
  stand_ins_carry_over,
}
import ./slot_sets { SlotSet }
import ./teams { Formation, Need, Team, is_cheapest, qualifies }

// The slots that would take this character at this level.
pub spec fn are_slots_for(slots: SlotSet, needs: [Need], character: Size, level: Int) -> Bool {
  every slot, need in needs {
    character < need.suits.size
      and slots.has(slot)
        == (need.suits[character]
          and level >= need.min_level
          and not is_above(level, need.max_level))
  }
}

pub fn slots_for(needs: [Need], character: Size, level: Int) -> SlotSet {
  proved require needs.size <= max_slots, every need in needs { character < need.suits.size }
  claim are_slots_for(result, needs, character, level)

  SlotSet.of(needs.size, slot => needs[slot].accepts(character, level))
}

// `fits[seat]` is about the character at that seat of `held`. Only a slot's cheapest few candidates
// have it.
pub type Roster {
  pub readonly formation: read Formation,
  pub readonly levels: [Int],
  held: Shortlist,
  fits: List<SlotSet>,
}
  claim @levels.size == @formation.costs.size and @held.catalog_costs == @formation.costs
  claim lists_held(@held.positions, @levels)
  claim are_fits_of(@fits, @held.positions, @formation.needs, @levels)

pub fn Roster.new(formation: Formation, levels: [Int]) -> Roster {
  require levels.size == formation.costs.size
  claim result.formation == formation and result.levels == levels

  (held, team_size) = (held_in(levels), formation.needs.size)
  var fits = List.filled(held.size, SlotSet.empty())
  for slot, need in formation.needs {
    invariant fits.size == held.size and every slots in fits {
      every later in slot..team_size { not slots.has(later) }
    }

    invariant every done in 0..slot {
      is_marked(held, fits, done, formation.needs[done], levels, team_size)
    }

    mark(edit fits, slot, need, held, levels, team_size)
  }

  Roster { formation, levels, held: Shortlist(formation.costs, held), fits }
}

// Gives a slot that nobody has yet to its cheapest few candidates.
fn mark(
  edit fits: [SlotSet],
  slot: Size,
  need: Need,
  held: [Size],
  levels: [Int],
  team_size: Size,
) {
  proved require slot < team_size <= max_slots, need.suits.size == levels.size
  proved require lists_held(held, levels), fits.size == held.size
  proved require every slots in fits { not slots.has(slot) }
  claim is_marked(held, fits, slot, need, levels, team_size)
  claim every seat, slots in fits {
    every other in 0..max_slots {
      other == slot or slots.has(other) == (old fits)[seat].has(other)
    }
  }

  few = cheapest_few(need, levels, held, team_size)
  for seat in few.seats[..few.count] { fits[seat] = fits[seat].setting(slot, true) }
  proof stand_ins_carry_over(
    need,
    few.among(held),
    levels,
    team_size,
    marked(held, fits, slot),
    levels,
    team_size,
  )
}

pub fn Roster.cheapest_team(self) -> Team? {
  claim is_cheapest(@formation.costs, @formation.needs, @levels, result)

  @held.cheapest_team(
    @fits,
    @formation.needs.size,
    proof_only(@formation.needs),
    proof_only(@levels),
  )
}

pub fn Roster.cheapest_without(self, slot: Size) -> Team? {
  require slot < @formation.needs.size
  spec needs = @formation.needs.without(slot)
  claim is_cheapest(@formation.costs, needs, @levels, result)

  fits = @fits.map(slots => slots.without(slot))
  prove every now, need in needs {
    is_marked(@held.positions, fits, now, need, @levels, needs.size)
  } by {
    marks_carry_over(self, if now < slot { now } else { now + 1 }, fits, now, @levels, needs.size)
  }

  @held.cheapest_team(fits, @formation.needs.size - 1, proof_only(needs), proof_only(@levels))
}

pub fn Roster.cheapest_with_need(self, slot: Size, need: Need) -> Team? {
  require slot < @formation.needs.size, need.suits.size == @levels.size
  spec needs = @formation.needs.with_item_at(slot, need)
  claim is_cheapest(@formation.costs, needs, @levels, result)

  var fits = @fits.map(slots => slots.setting(slot, false))
  mark(edit fits, slot, need, @held.positions, @levels, @formation.needs.size)
  prove every other, each in needs {
    is_marked(@held.positions, fits, other, each, @levels, needs.size)
  } by {
    if other != slot {
      marks_carry_over(self, other, fits, other, @levels, needs.size)
    }
  }

  @held.cheapest_team(fits, @formation.needs.size, proof_only(needs), proof_only(@levels))
}

pub fn Roster.cheapest_with_level(self, character: Size, level: Level) -> Team? {
  proved require character < @levels.size, 0 < @levels[character] <= level
  proved require every need in @formation.needs { not is_above(level, need.max_level) }
  spec levels = @levels.with_item_at(character, level)
  claim is_cheapest(@formation.costs, @formation.needs, levels, result)

  var fits = @fits
  fits[@held.positions.find(character) else never] = slots_for(@formation.needs, character, level)
  prove every slot, need in @formation.needs {
    is_marked(@held.positions, fits, slot, need, levels, @formation.needs.size)
  } by {
    marks_carry_over(self, slot, fits, slot, levels, @formation.needs.size)
  }

  @held.cheapest_team(fits, @formation.needs.size, proof_only(@formation.needs), proof_only(levels))
}
