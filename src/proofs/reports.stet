part of reports

// The rival rules would add nobody, or no more players than a change that was tried.
spec fn has_as_large_a_gain(survey: Survey, rival: Rules) -> Bool {
  gained = count_in_all(survey.seen, survey.catalog, rival, :eligible)
    - survey.participation.total.eligible
  gained <= 0 or any gain in survey.gains { gained <= gain.by_tenure.sum() }
}

proof fn a_match_counts_as_many(survey: Survey, rival: Rules) {
  spec rules = survey.challenge.rules

  require can_match(survey.gains.map(gain => gain.change), survey.catalog, rules, rival)

  claim has_as_large_a_gain(survey, rival)

  prove every wider: Rules {
    if admits_all_of(survey.catalog, wider, rival) {
      count_in_all(survey.seen, survey.catalog, rival, :eligible)
        <= count_in_all(survey.seen, survey.catalog, wider, :eligible)
    }
  }

  // A gain speaks of the rules that its change would give, so there have to be such rules.
  prove every gain in survey.gains {
    gain.change.applied_to(rules) returns applied and gain.change.turns(rules, applied)
  }
}
