// The changes that the service tries when a designer names none.
part proofs/suggestions

import ./catalog { Catalog, Character, Holding }
import ./changes { Change, Loosening, differ_just_by, is_as_loose }
import ./meaning { is_above, is_eligible, is_team, team_cost }
import ./players { Player }
import ./rules { Rules, Slot }

pub spec fn admits_all_of(catalog: Catalog, wider: Rules, other: Rules) -> Bool {
  every player: Player {
    if is_eligible(catalog, other, player) { is_eligible(catalog, wider, player) }
  }
}

// The rival rules add nobody, or else one of the changes admits everybody whom they do.
pub spec fn can_match(tried: [Change], catalog: Catalog, rules: Rules, rival: Rules) -> Bool {
  admits_all_of(catalog, rules, rival) or any change in tried {
    every applied: Rules {
      if differ_just_by(rules, applied, [change]) { admits_all_of(catalog, applied, rival) }
    }
  }
}

// The loans come first, then dropping one demand, and then opening a slot to everyone. Ties keep
// this order, so the smaller change is suggested first.
pub fn candidates(catalog: Catalog, rules: Rules) -> List<Change> {
  // One that was refused would fail the whole request.
  claim every change in result { change.can_be_tried(catalog, rules) }
  claim every change in result { change is not :raise_cost_limit(_) }

  // No loan or loosening that a designer could think of does better, whatever the players own.
  claim every change: Change {
    every rival: Rules {
      if change is not :raise_cost_limit(_) and differ_just_by(rules, rival, [change]) {
        can_match(result, catalog, rules, rival)
      }
    }
  } by {
    no_change_is_better(result, catalog, rules, change, rival)
  }

  var found = best_loans(catalog, rules), openings = List<Change>()
  for index, slot in rules.slots {
    invariant has_best_loans(found, catalog, rules)
    invariant every done in 0..index {
      opens(found, rules, rules.slots[done]) or opens(openings, rules, rules.slots[done])
    }

    if rules.slots[..index].has(slot) { continue }  // Its twin would give the same numbers.
    looser = with_one_demand_dropped(slot)
    for to in looser { found.push(:loosen(Loosening { slot: index, to })) }
    if slot != Slot {} and not looser.has(Slot {}) {
      openings.push(:loosen(Loosening { slot: index, to: Slot {} }))
    }
  }

  found + openings
}

// The cheapest comes first.
fn best_loans(catalog: Catalog, rules: Rules) -> List<Change> {
  claim every change in result { change.can_be_tried(catalog, rules) }
  claim has_best_loans(result, catalog, rules)

  var found = List<Change>()
  for character in catalog.characters {
    if not rules.has_room_to_lend(character.id) { continue }

    // At this level it qualifies wherever its tags do, so a higher one would admit nobody more.
    levels = rules.slots.filter(slot => slot.suits(character.tags)).map(slot => slot.min_level)
    level = levels.max() else continue
    found.push(:lend(Holding { character: character.id, level }))
  }

  found
}

fn with_one_demand_dropped(slot: Slot) -> List<Slot> {
  claim every to in result { is_as_loose(to, slot) }

  var looser = List<Slot>()
  for dropped in slot.all_of {
    looser.push_unique(Slot { ..copy slot, all_of: slot.all_of.filter(tag => tag != dropped) })
  }

  if not slot.any_of.is_empty() { looser.push(Slot { ..copy slot, any_of: [] }) }
  if slot.min_level > 1 { looser.push(Slot { ..copy slot, min_level: 1 }) }
  looser
}
