// Compares the plans for random games with the slow model.
import random
import ./model { World, draw_goals, draw_listed, draw_world }

fn planner_of(world: World, listed: Combination) -> Planner {
  var planner = Planner(Catalog(world.characters), world.rules, listed, model.today)
  for player in world.players() { planner.add(player) }
  planner
}

test "the best plan is the model's, and admits whom the model does" {
  var rng = random.new(7), of_several = 0, falling_short = 0
  for _ in 0..400 {
    world = draw_world(edit rng)
    (listed, goals) = (draw_listed(edit rng, world), draw_goals(edit rng))
    planner = planner_of(world, listed)
    best = planner.best(goals)
    expect best.changes == world.best_plan(listed, goals)

    changed = world.after_all(best.changes)
    expect best.eligible.map(count => Int(count))
      == changed.by_tenure().map(tally => tally.eligible)
    expect planner.shortfall(best, goals) == changed.shortfall(goals)
    if best.changes.size > 1 { of_several += 1 }
    if changed.shortfall(goals) > 0 { falling_short += 1 }
  }

  expect of_several > 40 and falling_short > 40
}
