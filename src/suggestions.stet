// The changes that the service tries when a designer names none.
import ./catalog { Catalog, Holding }
import ./changes { Change, Loosening, is_as_loose }
import ./rules { Rules, Slot }

// The loans come first, cheapest first, and then the loosenings in the slots' order.
pub fn candidates(catalog: Catalog, rules: Rules) -> List<Change> {
  // One that was refused would fail the whole request.
  claim every change in result { change.can_be_tried(catalog, rules) }

  var found = List<Change>()
  for character in catalog.characters {
    if not rules.has_room_to_lend(character.id) { continue }

    // At this level it qualifies wherever its tags do, so a higher one would admit nobody more.
    levels = rules.slots.filter(slot => slot.suits(character.tags)).map(slot => slot.min_level)
    level = levels.max() else continue
    found.push(:lend(Holding { character: character.id, level }))
  }

  for index, slot in rules.slots {
    if rules.slots[..index].has(slot) { continue }  // Its twin would give the same numbers.
    for to in with_one_demand_dropped(slot) { found.push(:loosen(Loosening { slot: index, to })) }
  }

  found
}

fn with_one_demand_dropped(slot: Slot) -> List<Slot> {
  claim every to in result { is_as_loose(to, slot) }

  var looser = List<Slot>()
  for dropped in slot.all_of {
    looser.push_unique(Slot { ..copy slot, all_of: slot.all_of.filter(tag => tag != dropped) })
  }

  if not slot.any_of.is_empty() { looser.push(Slot { ..copy slot, any_of: [] }) }
  if slot.min_level > 1 { looser.push(Slot { ..copy slot, min_level: 1 }) }
  looser
}
