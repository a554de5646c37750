// Compares the plans for random games with the slow model.
import random
import ./catalog { Character, Holding }
import ./rules { Slot }
import ./model { World, draw_goals, draw_listed, draw_world }

fn planner_of(world: World, listed: Combination) -> Planner {
  var planner = Planner(Catalog(world.characters), world.rules, listed, model.today)
  for player in world.players() { planner.add(player) }
  planner
}

test "the best plan is the model's, and admits whom the model does" {
  set_time_limit(120s)
  is_capped = each(false, true)
  var rng = random.new(7), of_several = 0, falling_short = 0
  for _ in 0..400 {
    world = draw_world(edit rng, is_capped)
    (listed, goals) = (draw_listed(edit rng, world), draw_goals(edit rng))
    planner = planner_of(world, listed)
    best = planner.best(goals)
    expect best.plan.changes == world.best_plan(listed, goals)

    changed = world.after_all(best.plan.changes)
    expect best.eligible.map(count => Int(count))
      == changed.by_tenure().map(tally => tally.eligible)
    expect best.shortfall == changed.shortfall(goals)
    if best.plan.changes.size > 1 { of_several += 1 }
    if changed.shortfall(goals) > 0 { falling_short += 1 }
  }

  expect of_several > 40 and falling_short > 40
}

// These catalogs are too large for the model, and most of each collection is left off the bench.
test "every plan counts what a report would, once its changes were applied" {
  is_capped = each(false, true)
  var rng = random.new(8), useful = 0
  for _ in 0..200 {
    var world = draw_world(edit rng, is_capped, characters_below: 40)
    world.rules.cost_limit /= 3
    planner = planner_of(world, draw_listed(edit rng, world))
    for i, plan in planner.plans {
      applied = apply_all(plan.changes, world.rules)
      var report = Survey(Catalog(world.characters), applied, [], model.today)
      for player in world.players() { report.add(player) }
      for band, counts in report.participation.by_tenure {
        expect planner.eligible[i][band] == counts.eligible
      }

      if planner.eligible[i].sum() > planner.baseline.participation.total.eligible { useful += 1 }
    }
  }

  expect useful > 1_000
}

test "a team of identical slots can need as many of a slot's candidates as there are slots" {
  characters = List.filled_by(14, n => Character { id: "c{n}", cost: n, tags: [] })
  owned = characters.map(character => Holding { character: character.id, level: 1 })
  world = World {
    characters,
    rules: Rules { slots: List.filled(12, Slot {}), cost_limit: 65 },
    people: [model.Person { days_played: 0, owned }],
  }

  planner = planner_of(world, [:raise_cost_limit(changes.Raise { to: 66 })])
  expect planner.eligible.map(counts => counts.sum()) == [0, 1]
}

test "of the many sets of five loans that would do, the plan is the first that reaches the most" {
  tags = "healer tank mage archer rogue knight forest desert sea cave city ice".words().list()
  regulars = tags.map(tag => Character { id: tag, cost: 3, tags: [tag] })
  guests = tags[..10].map(tag => Character { id: "guest_{tag}", cost: 1, tags: [tag] })
  owned = regulars.map(regular => Holding { character: regular.id, level: 5 })
  world = World {
    characters: regulars + guests,
    rules: Rules { slots: tags.map(tag => Slot { all_of: [tag], min_level: 5 }), cost_limit: 26 },
    people: ["nothing", "cave", "ice"].map(lacking => {
      model.Person { days_played: 0, owned: owned.filter(own => own.character != lacking) }
    }),
  }

  loans = guests.map(guest => Change.lend(Holding { character: guest.id, level: 5 }))
  planner = planner_of(world, loans)
  for (percent, fifth, eligible, shortfall) in [(33, 4, 1, 0), (50, 9, 2, 0), (100, 9, 2, 1)] {
    best = planner.best([Goal { percent }])
    expect best.plan.changes == (copy loans[..4]) + [loans[fifth]]
    expect (best.eligible.sum(), best.shortfall) == (eligible, shortfall)
  }
}
