part of survey

spec fn Gain.is_raised_from(self, before: Gain, tenure: Tenure, is_gained: Bool) -> Bool {
  band = Int(tenure)
  @change == before.change
    and band < before.by_tenure.size
    and @by_tenure.size == before.by_tenure.size
    and @by_tenure.sum() == before.by_tenure.sum() + Int(is_gained)
    and every i, count in @by_tenure { count == before.by_tenure[i] + Int(is_gained and i == band) }
}

// Those who can enter already aren't tried, and that's right because no change shuts them out.
proof fn gain_stays_true(survey: Survey, i: Size, gain: Gain, player: Player, levels: [Int]) {
  spec catalog = survey.catalog
  spec challenge = survey.challenge
  spec rules = challenge.rules
  spec is_gained = not is_eligible(catalog, rules, player)
    and i < survey.trials.size
    and admits(survey.trials[i], challenge.formation, challenge.cost_limit, levels)

  require i < survey.gains.size, is_collection_of(levels, player, rules, catalog)
  require gain.is_raised_from(survey.gains[i], tenure_on(survey.today, player.joined_on), is_gained)

  claim gain.is_true_of(survey.seen + [player], catalog, rules, survey.today)

  prove every applied: Rules {
    if differ_just_by(rules, applied, [gain.change]) {
      is_eligible(catalog, applied, player) == (is_gained or is_eligible(catalog, rules, player))
    }
  } by {
    trial_is_true(catalog, player, challenge, levels, survey.trials[i], gain.change, applied)
    more_changes_admit_as_many(catalog, player, rules, [], rules, [gain.change], applied)
  }
}
