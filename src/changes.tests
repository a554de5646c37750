import ./model { all_slots, is_loosening }

test "a slot is loosened by dropping a tag, offering a choice or lowering its level" {
  before = Slot { all_of: ["forest", "elite"], any_of: ["flier", "jumper"], min_level: 5 }
  for after in [
    before,
    Slot {},
    Slot { ..copy before, all_of: ["forest"] },
    Slot { ..copy before, any_of: ["flier", "jumper", "swimmer"] },
    Slot { ..copy before, min_level: 4 },
    Slot { any_of: ["forest", "swamp"] },
  ] {
    expect is_as_loose(after, before)
  }

  for after in [Slot { all_of: ["flier"] }, Slot { any_of: ["flier"] }, Slot { min_level: 6 }] {
    expect not is_as_loose(after, before) and not is_as_loose(after, Slot {})
  }
}

test "just the slots that the model calls loosenings are accepted" {
  slots = all_slots()
  for before in slots {
    for after in slots {
      expect is_as_loose(after, before) == is_loosening(after, before)
    }
  }
}

test "lending a character again keeps the higher level, even when there's no room for another" {
  loans = List.filled_by(max_loans, n => Holding { character: "c{n}", level: 5 })
  full = Rules { slots: [Slot {}], cost_limit: 1, loans }
  expect Change.lend(Holding { character: "c7", level: 2 }).applied_to(full) == full
  expect Change.lend(Holding { character: "c7", level: 9 }).applied_to(full).loans[7].level == 9
  expect Change.lend(Holding { character: "elk", level: 1 }).applied_to(full) fails error.Error {
    status: 409,
    ..,
  }
}

test "of two loans of a character, one within the cap is kept before a higher one" {
  for (first, second, kept) in [(5, 10, 10), (10, 11, 10), (11, 5, 5), (11, 12, 12), (12, 11, 12)] {
    loans: List<Holding> = [Holding { character: "owl", level: first }]
    capped = Rules { slots: [Slot {}], cost_limit: 1, max_level: 10, loans }
    expect Change.lend(Holding { character: "owl", level: second }).applied_to(capped).loans
      == [Holding { character: "owl", level: kept }]
  }
}
