// Judges one player under many plans, with only the few characters that could matter to any.
//
// A player's bench is a shortlist of the cheapest few for each slot, however it may be loosened,
// and the characters that may be lent. Its size doesn't depend on the catalog's.
part proofs/bench

import ./catalog { Catalog, Level, is_within_cap }
import ./changes { Change, differ_just_by, offers }
import ./eligibility { granted, is_collection_of, need_of, only_the_outgrown_are_above, stands_for }
import ./meaning { has_outgrown, holds, is_eligible }
import ./players { Player }
import ./roster { are_slots_for }
import ./rules { Rules, Slot }
import ./search { Costs, max_slots }
import ./shortlists {
  Shortlist, are_fits_of, cheapest_few, has_stand_ins, held_in, is_marked, is_rising, marked,
  stand_ins_carry_over,
}
import ./slot_sets { SlotSet, set_in_each }
import ./teams { Need, cost_of, fills, qualifies }

// ## What is the same for every player

// All that a plan could ask for or lend, worked out against the catalog. `needs[i]` is for
// `slots[i]`, and the first `team_size` of them are the event's own.
pub data Scope {
  costs: Costs,
  slots: List<Slot>,
  needs: List<Need>,
  lendable: List<Size>,
  team_size: Size,
  max_level: Level?,
}
  where team_size <= max_slots
    and team_size <= needs.size
    and (every need in needs {
      need.suits.size == costs.size and need.max_level == max_level
    })
    and every character in lendable { character < costs.size }

pub fn Scope.new(catalog: Catalog, rules: Rules, listed: [Change]) -> Scope {
  proved require every change in listed { change.can_be_tried(catalog, rules) }
  claim result.is_for(catalog) and result.covers(catalog, rules, listed)

  var slots: List<Slot> = copy rules.slots, lendable = List<Size>()
  for change in listed {
    match change {
      :loosen(loosening) => slots.push(loosening.to)
      :lend(loan) => lendable.push(catalog.position(loan.character))
      :raise_cost_limit(_) => {}
    }
  }

  Scope {
    costs: catalog.characters.map(character => character.cost),
    needs: slots.map(slot => need_of(catalog, slot, rules.max_level)),
    slots,
    lendable,
    team_size: rules.slots.size,
    max_level: rules.max_level,
  }
}

pub spec fn Scope.is_for(self, catalog: Catalog) -> Bool {
  @costs.size == catalog.characters.size
    and @needs.size == @slots.size
    and (every position, character in catalog.characters { @costs[position] == character.cost })
    and every i, slot in @slots { stands_for(@needs[i], slot, @max_level, catalog) }
}

pub spec fn Scope.covers(self, catalog: Catalog, rules: Rules, changes: [Change]) -> Bool {
  @team_size == rules.slots.size
    and @max_level == rules.max_level
    and every position, character in catalog.characters {
      every change in changes {
        if change is :lend(loan) and loan.character == character.id { @lendable.has(position) }
      }
    }
}

// `slots` is those of the plan that the lent copy could fill.
data Loan { character: Size, level: Level, slots: SlotSet }

spec fn grants(loans: [Loan], character: Int, level: Int) -> Bool {
  any loan in loans { loan.character == character and loan.level >= level }
}

// The collection once these have been lent.
spec fn with_loans(levels: [Int], loans: [Loan]) -> [Int] {
  claim result.size == levels.size and every character, level in result {
    level >= levels[character]
      and (every loan in loans { loan.character != character or loan.level <= level })
      and (level == levels[character]
        or any loan in loans { loan.character == character and loan.level == level })
  }

  last = loans.last() else return levels
  granted(with_loans(levels, loans[..loans.size - 1]), last.character, last.level)
}

// One plan's rules. `needs` has each slot's position in the Scope, and `asked` the Need that's
// there. `loans` has only the plan's own that are within the cap.
pub data Terms {
  needs: List<Size>,
  asked: ProofOnly<List<Need>>,
  loans: List<Loan>,
  cost_limit: Int,
}

spec fn Terms.are_numbered_by(self, scope: Scope) -> Bool {
  @asked.size == @needs.size
    and (every slot, need in @needs {
      need < scope.needs.size and @asked[slot] == scope.needs[need]
    })
    and every loan in @loans {
      loan.character < scope.costs.size
        and is_within_cap(loan.level, scope.max_level)
        and are_slots_for(loan.slots, @asked, loan.character, loan.level)
    }
}

// `applied` is the rules that the changes would give.
pub fn Terms.new(scope: Scope, catalog: Catalog, changes: [Change], applied: Rules) -> Terms {
  proved require scope.is_for(catalog), scope.max_level == applied.max_level
  claim result.stand_for(scope, catalog, changes, applied)

  needs: List<Size> =
    applied.slots.map(slot => scope.slots.find(slot) else panic("a plan's changes are listed"))

  var loans = List<Loan>()
  for change in changes {
    :lend(loan) = change else continue
    if not is_within_cap(loan.level, scope.max_level) { continue }
    character = catalog.position(loan.character)
    slots = SlotSet.of(needs.size, slot => scope.needs[needs[slot]].accepts(character, loan.level))
    loans.push(Loan { character, level: loan.level, slots })
  }

  spec asked = needs.map(need => scope.needs[need])
  Terms { needs, asked: proof_only(asked), loans, cost_limit: applied.cost_limit }
}

pub spec fn Terms.stand_for(
  self,
  scope: Scope,
  catalog: Catalog,
  changes: [Change],
  applied: Rules,
) -> Bool {
  @cost_limit == applied.cost_limit
    and scope.max_level == applied.max_level
    and are_loans_of(@loans, catalog, changes, scope.max_level)
    and @are_numbered_by(scope)
    and @needs.size == applied.slots.size
    and every i, need in @needs {
      need < scope.slots.size and scope.slots[need] == applied.slots[i]
    }
}

spec fn are_loans_of(loans: [Loan], catalog: Catalog, changes: [Change], cap: Level?) -> Bool {
  every position, character in catalog.characters {
    every level: Level {
      grants(loans, position, level) == offers(changes, cap, character.id, level)
    }
  }
}

// Some team from the whole catalog meets them.
pub spec fn Terms.admit(self, scope: Scope, levels: [Int]) -> Bool {
  any members: List<Size> {
    fills(@asked, with_loans(levels, @loans), members)
      and cost_of(scope.costs, members) <= @cost_limit
  }
}

pub spec fn Terms.are_within(self, scope: Scope) -> Bool {
  @needs.size == scope.team_size
    and @are_numbered_by(scope)
    and every character in 0..scope.costs.size {
      if grants(@loans, character, 1) { scope.lendable.has(character) }
    }
}

// A plan's terms admit just the players who will be eligible once its changes have been applied.
pub proof fn terms_are_true(
  catalog: Catalog,
  player: Player,
  rules: Rules,
  levels: [Int],
  scope: Scope,
  terms: Terms,
  changes: [Change],
  applied: Rules,
) {
  require scope.is_for(catalog), is_collection_of(levels, player, rules, catalog)
  require differ_just_by(rules, applied, changes), terms.stand_for(scope, catalog, changes, applied)
  claim terms.admit(scope, levels) == is_eligible(catalog, applied, player)

  // A level is above the cap just when the player has outgrown that character.
  only_the_outgrown_are_above(catalog, rules, player, levels)
  prove every i, slot in applied.slots {
    every position, character in catalog.characters {
      qualifies(terms.asked[i], with_loans(levels, terms.loans), position)
        == (slot.suits(character.tags)
          and holds(player, applied, character.id, slot.min_level)
          and not has_outgrown(player, applied.max_level, character.id))
    }
  }
}

// ## One player

// `fits` has the event's own slots that each seat could fill, and `accepted[i]` says which of them
// the Scope's `needs[i]` would take.
pub data Bench { kept: Shortlist, fits: List<SlotSet>, accepted: List<List<Bool>> }

pub fn Bench.new(scope: Scope, levels: [Int]) -> Bench {
  require levels.size == scope.costs.size
  claim result.is_of(scope, levels)

  positions = choose(scope, levels)
  accepted = scope.needs.map(need => positions.map(each => need.accepts(each, levels[each])))
  Bench {
    fits: List.filled_by(positions.size, seat => {
      SlotSet.of(scope.team_size, slot => accepted[slot][seat])
    }),
    accepted,
    kept: Shortlist(scope.costs, positions),
  }
}

pub spec fn Bench.is_of(self, scope: Scope, levels: [Int]) -> Bool {
  positions = @kept.positions
  are_enough(positions, scope, levels)
    and @kept.catalog_costs == scope.costs
    and @fits.size == positions.size
    and @accepted.size == scope.needs.size
    and (every answers in @accepted { answers.size == positions.size })
    and every seat, position in positions {
      (every i, need in scope.needs { @accepted[i][seat] == qualifies(need, levels, position) })
        and every slot in 0..scope.team_size { @fits[seat].has(slot) == @accepted[slot][seat] }
    }
}

spec fn are_enough(chosen: [Size], scope: Scope, levels: [Int]) -> Bool {
  levels.size == scope.costs.size
    and (every character in scope.lendable { chosen.has(character) })
    and every need in scope.needs { has_stand_ins(chosen, need, levels, scope.team_size) }
}

// The cheapest comes first.
fn choose(scope: Scope, levels: [Int]) -> List<Size> {
  require levels.size == scope.costs.size
  claim is_rising(result) and every character in result { character < levels.size }
  claim are_enough(result, scope, levels)

  held = held_in(levels)
  var chosen = scope.lendable
  for done, need in scope.needs {
    invariant every character in chosen { character < levels.size }
    invariant every each in scope.needs[..done] {
      has_stand_ins(chosen, each, levels, scope.team_size)
    }

    few = cheapest_few(need, levels, held, scope.team_size)
    for seat in few.seats[..few.count] { chosen.push(held[seat]) }
    proof stand_ins_carry_over(
      need,
      few.among(held),
      levels,
      scope.team_size,
      chosen,
      levels,
      scope.team_size,
    )
  }

  chosen.sort()
  chosen.dedup()
  chosen
}

// The answer is the one for the whole collection that the bench was chosen from.
pub fn Bench.meets(self, terms: Terms, scope: Scope, levels: [Int]) -> Bool {
  proved require @is_of(scope, levels), terms.are_within(scope)
  claim result == terms.admit(scope, levels)

  fits = @fits_under(terms, scope, levels)
  proof the_bench_is_enough(self, scope, levels, terms, fits)
  spec lent = with_loans(levels, terms.loans)
  @kept.can_afford(terms.cost_limit, fits, scope.team_size, terms.asked, proof_only(lent))
}

// Each seat has every slot that it could fill.
spec fn are_all_fits(fits: [SlotSet], positions: [Size], needs: [Need], levels: [Int]) -> Bool {
  fits.size == positions.size and every seat, position in positions {
    every slot, need in needs { fits[seat].has(slot) == qualifies(need, levels, position) }
  }
}

fn Bench.fits_under(self, terms: Terms, scope: Scope, levels: [Int]) -> List<SlotSet> {
  proved require @is_of(scope, levels), terms.are_within(scope)
  claim are_all_fits(result, @kept.positions, terms.asked, with_loans(levels, terms.loans))

  var fits = @fits
  for slot, need in terms.needs {
    invariant fits.size == @fits.size and every seat, slots in fits {
      every other, each in terms.needs {
        slots.has(other) == @accepted[if other < slot { each } else { other }][seat]
      }
    }

    if need != slot { set_in_each(edit fits, slot, @accepted[need]) }
  }

  for done, loan in terms.loans {
    invariant are_all_fits(
      fits,
      @kept.positions,
      terms.asked,
      with_loans(levels, terms.loans[..done]),
    )

    // If the player's own copy is above the cap, it stays there.
    if not is_within_cap(levels[loan.character], scope.max_level) { continue }
    seat = @kept.positions.find(loan.character) else panic("whoever may be lent is on the bench")
    fits[seat] = fits[seat].union(loan.slots)
  }

  fits
}
