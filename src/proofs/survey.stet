part of survey

spec fn Gain.is_raised_from(self, before: Gain, tenure: Tenure, is_gained: Bool) -> Bool {
  band = Int(tenure)
  @change == before.change
    and band < before.by_tenure.size
    and @by_tenure.size == before.by_tenure.size
    and @by_tenure.sum() == before.by_tenure.sum() + Int(is_gained)
    and every i, count in @by_tenure { count == before.by_tenure[i] + Int(is_gained and i == band) }
}

// Those who can enter already aren't tried, and that's right because no change shuts them out.
proof fn gain_stays_true(survey: Survey, i: Size, gain: Gain, player: Player, levels: [Int]) {
  spec catalog = survey.catalog
  spec challenge = survey.challenge
  spec is_gained = not is_eligible(catalog, challenge.rules, player)
    and i < survey.trials.size
    and admits(survey.trials[i], challenge.formation, challenge.cost_limit, levels)

  require i < survey.gains.size, is_collection_of(levels, player, challenge.rules, catalog)
  require gain.is_raised_from(survey.gains[i], tenure_on(survey.today, player.joined_on), is_gained)

  claim gain.is_true_of(survey.seen + [player], catalog, challenge.rules, survey.today)

  prove every applied: Rules {
    if gain.change.turns(challenge.rules, applied) {
      is_eligible(catalog, applied, player)
        == (is_gained or is_eligible(catalog, challenge.rules, player))
    }
  } by {
    trial_is_true(catalog, player, challenge, levels, survey.trials[i], gain.change, applied)
    no_change_shuts_anybody_out(catalog, player, gain.change, challenge.rules, applied)
  }
}
