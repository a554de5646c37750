part of reports

// The rival rules would add nobody, or no more players than a change that was tried.
spec fn has_as_large_a_gain(survey: Survey, gains: [Gain], rival: Rules) -> Bool {
  gained = count_in_all(survey.seen, survey.catalog, rival, :eligible)
    - survey.participation.total.eligible
  gained <= 0 or any gain in gains { gained <= gain.by_tenure.sum() }
}

proof fn a_match_counts_as_many(survey: Survey, gains: [Gain], rival: Rules) {
  spec rules = survey.challenge.rules

  require gains.map(gain => gain.change) == survey.tried,
    every gain in gains { gain.is_true_of(survey) }
  require can_match(survey.tried, survey.catalog, rules, rival)

  claim has_as_large_a_gain(survey, gains, rival)

  prove every wider: Rules {
    if admits_all_of(survey.catalog, wider, rival) {
      count_in_all(survey.seen, survey.catalog, rival, :eligible)
        <= count_in_all(survey.seen, survey.catalog, wider, :eligible)
    }
  }

  // A gain speaks of the rules that its change would give, so there have to be such rules.
  prove every gain in gains {
    gain.change.applied_to(rules) returns applied and differ_just_by(rules, applied, [gain.change])
  }
}

proof fn no_band_loses_players(survey: Survey, changes: [Change], applied: Rules) {
  spec rules = survey.challenge.rules
  spec players = survey.seen

  require differ_just_by(rules, applied, changes)

  claim count_in_all(players, survey.catalog, rules, :eligible)
    <= count_in_all(players, survey.catalog, applied, :eligible)
  claim every band: Tenure {
    count_in_band(players, survey.catalog, rules, :eligible, survey.today, band)
      <= count_in_band(players, survey.catalog, applied, :eligible, survey.today, band)
  }

  prove every player in players {
    if is_eligible(survey.catalog, rules, player) { is_eligible(survey.catalog, applied, player) }
  } by {
    more_changes_admit_as_many(survey.catalog, player, rules, [], rules, changes, applied)
  }
}
