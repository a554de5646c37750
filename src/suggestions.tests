import keys
import server/scenarios
import ./games { set_up_players, set_up_pond, set_up_small_cup, set_up_weekend }
import ./requests { lend, lend_owl, loosen, no_tags_at, outcomes_in, suggested_to }
import ./scenes { test_keys, with_server }

with scenarios
with Keys, keys.KeyChecks = test_keys()

test "every useful loan is tried, then dropping each demand, then opening each slot, all once" {
  characters: List<Character> = [
    Character { id: "owl", cost: 3, tags: ["forest", "flier"] },
    Character { id: "frog", cost: 1, tags: ["jumper"] },
    Character { id: "elk", cost: 2, tags: ["forest"] },
  ]

  forest = Slot { all_of: ["forest"] }
  flier = Slot { all_of: ["forest"], any_of: ["flier"], min_level: 5 }
  healer = Slot { all_of: ["healer", "healer"], min_level: 2 }
  rules = Rules { slots: [forest, forest, flier, flier, healer], cost_limit: 9 }
  expect candidates(Catalog(characters), rules) == [
    :lend(Holding { character: "elk", level: 1 }),
    :lend(Holding { character: "owl", level: 5 }),
    :loosen(Loosening { slot: 0, to: Slot {} }),
    :loosen(Loosening { slot: 2, to: Slot { any_of: ["flier"], min_level: 5 } }),
    :loosen(Loosening { slot: 2, to: Slot { all_of: ["forest"], min_level: 5 } }),
    :loosen(Loosening { slot: 2, to: Slot { all_of: ["forest"], any_of: ["flier"] } }),
    :loosen(Loosening { slot: 4, to: Slot { min_level: 2 } }),
    :loosen(Loosening { slot: 4, to: Slot { all_of: ["healer", "healer"] } }),
    :loosen(Loosening { slot: 2, to: Slot {} }),
    :loosen(Loosening { slot: 4, to: Slot {} }),
  ]
}

test "a slot that is open already isn't loosened" {
  expect candidates(Catalog([]), Rules { slots: [Slot {}], cost_limit: 9 }) == []
}

test "the suggestions have the best of each kind of change, and none that is useless" {
  with_server(() => {
    (game, ann) = (set_up_players(), set_up_weekend())
    best = ann.get("/events/1/suggestions?per_kind=1")
    expect best.int_at("outcomes.size") == 2
    expect best.json_at("outcomes.0.change") == lend_owl and best.int_at("outcomes.0.gained") == 3
    expect best.json_at("outcomes.1.change") == loosen(3, 1)

    // After the owl, opening the flier's slot admits fay and eli, and dropping either of its
    // demands admits one of them. A cleric or a wolf admits cal.
    outcomes = outcomes_in(ann.get("/events/1/suggestions"))
    expect outcomes.map(outcome => outcome.gained) == [3, 2, 1, 1, 1, 1]
    expect game.get("/events/1/suggestions").status() == 403
  })
}

test "per_kind is from 1 to 5,000" {
  with_server(() => {
    (_, ann) = set_up_small_cup()
    for (per_kind, status) in [(0, 400), (1, 200), (5_000, 200), (5_001, 400)] {
      expect ann.get("/events/1/suggestions?per_kind={per_kind}").status() == status
    }
  })
}

test "a slot that keeps players out by both its tag and its level is opened" {
  with_server(() => {
    (_, ann) = set_up_pond([`{"all_of":["flier"],"min_level":6}`])
    expect suggested_to(ann) == [(no_tags_at(1), 2)]
  })
}

test "opening a slot is first if it admits the most, and counts as a loosening" {
  with_server(() => {
    (_, ann) = set_up_pond([`{"all_of":["flier"],"min_level":5}`])
    expect suggested_to(ann) == [(no_tags_at(1), 2), (no_tags_at(5), 1)]
    expect suggested_to(ann, "?per_kind=1") == [(no_tags_at(1), 2)]
  })
}

test "a slot with one demand is opened just once" {
  with_server(() => {
    (_, ann) = set_up_pond([`{"all_of":["flier"],"min_level":1}`])
    expect suggested_to(ann) == [(no_tags_at(1), 2)]
  })
}

test "opening a slot comes after the smaller changes that admit as many" {
  with_server(() => {
    (_, ann) = set_up_pond([`{"all_of":["flier"],"min_level":2}`], cost_limit: 9)
    loan = lend("owl", 2)
    expect suggested_to(ann) == [(loan, 2), (no_tags_at(2), 2), (no_tags_at(1), 2)]
  })
}
