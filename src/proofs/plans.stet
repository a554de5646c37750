part of plans

proof fn no_band_loses_players(survey: Survey, changes: [Change], applied: Rules) {
  spec rules = survey.challenge.rules
  spec players = survey.seen

  require differ_just_by(rules, applied, changes)

  claim count_in_all(players, survey.catalog, rules, :eligible)
    <= count_in_all(players, survey.catalog, applied, :eligible)
  claim every band: Tenure {
    count_in_band(players, survey.catalog, rules, :eligible, survey.today, band)
      <= count_in_band(players, survey.catalog, applied, :eligible, survey.today, band)
  }

  prove every player in players {
    if is_eligible(survey.catalog, rules, player) { is_eligible(survey.catalog, applied, player) }
  } by {
    more_changes_admit_as_many(survey.catalog, player, rules, [], rules, changes, applied)
  }
}
