import ./catalog { Character }

test "every useful loan is tried, and every single demand is dropped once" {
  characters: List<Character> = [
    Character { id: "owl", cost: 3, tags: ["forest", "flier"] },
    Character { id: "frog", cost: 1, tags: ["jumper"] },
    Character { id: "elk", cost: 2, tags: ["forest"] },
  ]

  forest = Slot { all_of: ["forest"] }
  flier = Slot { all_of: ["forest"], any_of: ["flier"], min_level: 5 }
  expect candidates(Catalog(characters), Rules { slots: [forest, forest, flier], cost_limit: 9 })
    == [
      :lend(Holding { character: "elk", level: 1 }),
      :lend(Holding { character: "owl", level: 5 }),
      :loosen(Loosening { slot: 0, to: Slot {} }),
      :loosen(Loosening { slot: 2, to: Slot { any_of: ["flier"], min_level: 5 } }),
      :loosen(Loosening { slot: 2, to: Slot { all_of: ["forest"], min_level: 5 } }),
      :loosen(Loosening { slot: 2, to: Slot { all_of: ["forest"], any_of: ["flier"] } }),
    ]
}
