// Compares surveys of random games with the slow model.
import random
import ./catalog { Holding }
import ./model { Tally, World, draw_changes, draw_world }
import ./suggestions

fn survey_of(world: World, rules: Rules, changes: [Change]) -> Survey {
  var survey = Survey(Catalog(world.characters), rules, changes, model.today)
  for player in world.players() { survey.add(player) }
  survey
}

fn Survey.tallies(self) -> List<Tally> {
  @participation.by_tenure.map(counts => Tally {
    eligible: counts.eligible,
    over_cost_limit: counts.over_cost_limit,
    missing_characters: counts.missing_characters,
  })
}

test "each band counts what the model does, both when a change is tried and once it's applied" {
  is_capped = each(false, true)
  var rng = random.new(2), useful = 0, over_cost_limit = 0, missing_characters = 0
  for _ in 0..2_000 {
    world = draw_world(edit rng, is_capped)
    survey = survey_of(world, world.rules, draw_changes(edit rng, world))
    baseline = survey.tallies()
    expect baseline == world.by_tenure()
    for gain in survey.gains() {
      applied = survey_of(world, gain.change.applied_to(world.rules), []).tallies()
      expect applied == world.after(gain.change).by_tenure()
      for band, tally in applied {
        expect tally.eligible == baseline[band].eligible + gain.by_tenure[band]
      }

      expect applied.sum(tally => tally.eligible)
        == survey.participation.total.eligible + gain.total()
      if gain.total() > 0 { useful += 1 }
    }

    over_cost_limit += survey.participation.total.over_cost_limit
    missing_characters += survey.participation.total.missing_characters
  }

  expect useful > 1_000 and over_cost_limit > 1_000 and missing_characters > 1_000
}

test "no loan or loosening beats the first suggestion" {
  is_capped = each(false, true)
  var rng = random.new(3)
  for _ in 0..500 {
    world = draw_world(edit rng, is_capped)
    tried = suggestions.candidates(Catalog(world.characters), world.rules)
    best = match survey_of(world, world.rules, tried).ranking().first() {
      some(gain) => world.after(gain.change).count_eligible()
      none => world.count_eligible()
    }

    for change in tried { expect world.after(change).count_eligible() <= best }
    expect best == world.most_after_one_change()
  }
}
