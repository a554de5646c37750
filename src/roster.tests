import random
import ./formations { Shape, draw_formation, draw_need }

// Most of these collections have more candidates for a slot than a roster marks.
test "a roster that's edited gives the team that a new one would" {
  var rng = random.new(11), found = 0
  for _ in 0..3_000 {
    shape = Shape {
      characters: 1 + rng.below(80),
      suits_one_in: 1 + rng.below(4),
      highest_cost: 8,
      slots: (1, max_slots),
      min_level: (1, 4),
      max_level: 7,
    }

    (formation, owned) = draw_formation(edit rng, shape)
    (costs, other_need) = (formation.costs, draw_need(edit rng, shape))
    var needs = copy formation.needs, levels = copy owned
    (slot, character) = (rng.below(needs.size), rng.below(costs.size))
    roster = Roster(formation, owned)
    if roster.cheapest_team() is not none { found += 1 }

    needs[slot] = other_need
    expect roster.cheapest_with_need(slot, other_need)
      == Formation { costs, needs }.cheapest_team(owned)

    _ = needs.remove(slot)
    expect roster.cheapest_without(slot) == Formation { costs, needs }.cheapest_team(owned)

    if levels[character] is not 1..=7 { continue }
    levels[character] = 7
    expect roster.cheapest_with_level(character, 7) == formation.cheapest_team(levels)
  }

  expect 1_500 < found < 2_800  // Both answers were tried often.
}
