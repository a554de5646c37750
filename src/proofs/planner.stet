part of planner

// Each answer that's known is right.
spec fn are_true_of(answers: Answers, plans: [Plan], catalog: Catalog, player: Player) -> Bool {
  every plan in plans {
    if answers[plan.subset] is some(answer) { answer == is_eligible(catalog, plan.rules, player) }
  }
}

proof fn an_answer_carries_over(planner: Planner, plan: Plan, player: Player, answer: Bool) {
  spec catalog = planner.baseline.catalog
  spec rules = planner.baseline.challenge.rules

  require plan.is_from(planner.listed, catalog, rules, planner.scope)
  require answer == is_eligible(catalog, plan.rules, player)

  claim every other in planner.plans {
    if settles(plan.subset, answer, other.subset) {
      answer == is_eligible(catalog, other.rules, player)
    }
  } by {
    (fewer, more) = if answer { (plan, other) } else { (other, plan) }
    smaller_sets_pick_fewer(planner.listed, fewer.subset, more.subset)
    more_changes_admit_as_many(
      catalog, player, rules, fewer.changes, fewer.rules, more.changes, more.rules,
    )
  }
}

proof fn counts_stay_true(
  before: [Size],
  after: [Size],
  seen: [Player],
  player: Player,
  catalog: Catalog,
  rules: Rules,
  today: Date,
) {
  require counts_eligible(before, seen, catalog, rules, today)
  require is_raised(
    after,
    before,
    tenure_on(today, player.joined_on),
    is_eligible(catalog, rules, player),
  )
  claim counts_eligible(after, seen + [player], catalog, rules, today)
}

// Two rules that differ from the event's by the same changes admit the same players.
pub proof fn same_changes_count_the_same(
  survey: Survey,
  changes: [Change],
  one: Rules,
  other: Rules,
) {
  spec rules = survey.challenge.rules
  spec players = survey.seen

  require differ_just_by(rules, one, changes), differ_just_by(rules, other, changes)

  claim count_in_all(players, survey.catalog, one, :eligible)
    == count_in_all(players, survey.catalog, other, :eligible)
  claim every band: Tenure {
    count_in_band(players, survey.catalog, one, :eligible, survey.today, band)
      == count_in_band(players, survey.catalog, other, :eligible, survey.today, band)
  }

  prove every player in players {
    is_eligible(survey.catalog, one, player) == is_eligible(survey.catalog, other, player)
  } by {
    more_changes_admit_as_many(survey.catalog, player, rules, changes, one, changes, other)
    more_changes_admit_as_many(survey.catalog, player, rules, changes, other, changes, one)
  }
}

proof fn the_plans_stand_for_every_set(planner: Planner, goals: [Goal], shortfall: Int, size: Int) {
  require every plan in planner.plans {
    shortfall < planner.shortfall_under(plan.rules, goals)
      or (shortfall == planner.shortfall_under(plan.rules, goals) and size <= plan.changes.size)
  }

  claim planner.finds_nothing_better(goals, shortfall, size)

  prove every plan in planner.plans {
    every rival: Rules {
      if differ_just_by(planner.baseline.challenge.rules, rival, plan.changes) {
        planner.shortfall_under(rival, goals) == planner.shortfall_under(plan.rules, goals)
      }
    }
  } by {
    same_changes_count_the_same(planner.baseline, plan.changes, plan.rules, rival)
  }
}
