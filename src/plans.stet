// The route that finds the fewest of a designer's changes that would meet their goals.
part proofs/plans

import format { Flat }
import json { Json }
import server/http
import server/verbs { Verbs }
import ./access { Designer }
import ./changes { Change, can_be_combined, differ_just_by, more_changes_admit_as_many }
import ./combinations { Combination }
import ./forecasts { Forecast }
import ./goals { Goal, Goals, check_distinct, counts_eligible }
import ./meaning { is_eligible }
import ./participation { Tenure }
import ./planner { Planner, same_changes_count_the_same }
import ./reports { Report, tally_players }
import ./rules { Rules }
import ./subsets { Subset, picked }
import ./survey { Survey, count_in_all, count_in_band }

pub fn add_routes(edit router: http.Router<Text>) { router.read("POST /events/:id/plan", plan) }

data PlanOutcome { changes: List<Change>, shortfall: Int, forecast: Flat<Forecast> }

fn PlanOutcome.new(planner: Planner, goals: [Goal]) -> PlanOutcome {
  spec survey = planner.baseline
  spec rules = survey.challenge.rules
  claim any subset: Subset { result.changes == picked(planner.listed, subset) }
  claim planner.finds_nothing_better(goals, result.shortfall, result.changes.size)
  claim result.forecast.value.by_tenure.map(band => band.tenure) == Tenure.all

  // The changes can be applied, and a report on the same players would then say the same.
  claim can_be_combined(result.changes, rules)
  claim every applied: Rules {
    if differ_just_by(rules, applied, result.changes) {
      result.shortfall == planner.shortfall_under(applied, goals)
        and result.forecast.value.is_true_of(survey, applied)
    }
  }

  // A plan never costs a band any players.
  claim result.forecast.value.gained >= 0
    and every band in result.forecast.value.by_tenure { band.gained >= 0 }

  best = planner.best(goals)
  prove every applied: Rules {
    if differ_just_by(rules, applied, best.plan.changes) {
      applied.slots == best.plan.rules.slots
        and counts_eligible(best.eligible, survey.seen, survey.catalog, applied, survey.today)
        and best.shortfall == planner.shortfall_under(applied, goals)
    }
  } by {
    same_changes_count_the_same(survey, best.plan.changes, best.plan.rules, applied)
  }

  proof no_band_loses_players(survey, best.plan.changes, best.plan.rules)

  forecast = Forecast(planner.baseline, best.plan.rules.slots, best.eligible)
  PlanOutcome { changes: best.plan.changes, shortfall: best.shortfall, forecast: Flat(forecast) }
}

data PlanRequest is Json { changes: Combination, goals: Goals }
data PlanReply is Json { baseline: Report, plan: PlanOutcome }

fn plan(designer: Designer, id: Int, request: PlanRequest) -> PlanReply {
  check_distinct(request.goals)
  (revision, planner) = tally_players(
    designer,
    id,
    (catalog, rules, today) => Planner(catalog, rules, request.changes, today),
    (edit planner, player) => planner.add(player),
  )

  PlanReply {
    baseline: Report(revision, planner.baseline),
    plan: PlanOutcome(planner, request.goals),
  }
}
