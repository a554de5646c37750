import ./catalog { Character }

test "every useful loan is tried, then dropping each demand, then opening each slot, all once" {
  characters: List<Character> = [
    Character { id: "owl", cost: 3, tags: ["forest", "flier"] },
    Character { id: "frog", cost: 1, tags: ["jumper"] },
    Character { id: "elk", cost: 2, tags: ["forest"] },
  ]

  forest = Slot { all_of: ["forest"] }
  flier = Slot { all_of: ["forest"], any_of: ["flier"], min_level: 5 }
  healer = Slot { all_of: ["healer", "healer"], min_level: 2 }
  rules = Rules { slots: [forest, forest, flier, flier, healer], cost_limit: 9 }
  expect candidates(Catalog(characters), rules) == [
    :lend(Holding { character: "elk", level: 1 }),
    :lend(Holding { character: "owl", level: 5 }),
    :loosen(Loosening { slot: 0, to: Slot {} }),
    :loosen(Loosening { slot: 2, to: Slot { any_of: ["flier"], min_level: 5 } }),
    :loosen(Loosening { slot: 2, to: Slot { all_of: ["forest"], min_level: 5 } }),
    :loosen(Loosening { slot: 2, to: Slot { all_of: ["forest"], any_of: ["flier"] } }),
    :loosen(Loosening { slot: 4, to: Slot { min_level: 2 } }),
    :loosen(Loosening { slot: 4, to: Slot { all_of: ["healer", "healer"] } }),
    :loosen(Loosening { slot: 2, to: Slot {} }),
    :loosen(Loosening { slot: 4, to: Slot {} }),
  ]
}

test "a slot that is open already isn't loosened" {
  expect candidates(Catalog([]), Rules { slots: [Slot {}], cost_limit: 9 }) == []
}
