import random

// Most of these collections have more candidates for a slot than a roster marks.
test "a roster that's edited gives the team that a new one would" {
  var rng = random.new(11), found = 0
  for _ in 0..3_000 {
    (size, one_in) = (1 + rng.below(80), 1 + rng.below(4))
    costs: Costs = List.filled_by(size, _ => Cost(rng.below(9))).sorted()
    var needs = List.filled_by(2 + rng.below(max_slots), _ => {
      suits = List.filled_by(size, _ => rng.below(one_in) == 0)
      Need { suits, min_level: 1 + rng.below(4), max_level: 7 }
    })

    other_need = needs.pop() else never
    var levels = List.filled_by<Int>(size, _ => rng.below(9))
    (formation, owned) = (Formation { costs, needs }, copy levels)
    (roster, slot, character) = (Roster(formation, owned), rng.below(needs.size), rng.below(size))
    if roster.cheapest_team() is not none { found += 1 }

    needs[slot] = other_need
    expect roster.cheapest_with_need(slot, other_need)
      == Formation { costs, needs }.cheapest_team(owned)

    _ = needs.remove(slot)
    expect roster.cheapest_without(slot) == Formation { costs, needs }.cheapest_team(owned)

    if levels[character] is not 1..=7 { continue }
    levels[character] = 7
    expect roster.cheapest_with_level(character, 7) == formation.cheapest_team(levels)
  }

  expect 1_500 < found < 2_800  // Both answers were tried often.
}
