part of survey

// Those who can enter already aren't tried, and that's right because no change shuts them out.
proof fn gain_stays_true(survey: Survey, i: Size, gained: [Size], player: Player, levels: [Int]) {
  spec catalog = survey.catalog
  spec challenge = survey.challenge
  spec rules = challenge.rules
  spec is_gained = not is_eligible(catalog, rules, player)
    and i < survey.trials.size
    and admits(survey.trials[i], challenge.formation, challenge.cost_limit, levels)

  require i < survey.tried.size, is_collection_of(levels, player, rules, catalog)
  require is_raised(gained, survey.gained[i], tenure_on(survey.today, player.joined_on), is_gained)

  claim counts_gain(gained, survey.tried[i], survey.seen + [player], catalog, rules, survey.today)

  change = survey.tried[i]
  prove every applied: Rules {
    if differ_just_by(rules, applied, [change]) {
      is_eligible(catalog, applied, player) == (is_gained or is_eligible(catalog, rules, player))
    }
  } by {
    trial_is_true(catalog, player, challenge, levels, survey.trials[i], change, applied)
    more_changes_admit_as_many(catalog, player, rules, [], rules, [change], applied)
  }
}
