// The routes that test an event against every player. Each reads the database as it was at one
// moment, however long it takes.
part proofs/reports

import error
import format { Flat }
import json { Json }
import time { Date }
import server/db
import server/http
import server/verbs { Verbs }
import ./access { Designer }
import ./catalog { Catalog, Tag }
import ./changes { Change, can_be_combined, differ_just_by, more_changes_admit_as_many }
import ./characters { load_catalog }
import ./combinations { Combination }
import ./events { Event }
import ./forecasts { Forecast }
import ./goals { Goal, Goals, check_distinct, counts_eligible }
import ./meaning { Status, is_eligible, lists_unknown_tags }
import ./participation { Counts, Tenure }
import ./planner { Planner, same_changes_count_the_same }
import ./players { Player }
import ./rules { Rules }
import ./subsets { Subset, picked }
import ./suggestions { admits_all_of, can_match }
import ./survey { Gain, Survey, count_in_all, count_in_band, is_best_first }

pub fn add_routes(edit router: http.Router<Text>) {
  router.with(http.Options { time_limit: 10m, cpu: 5s, max_body: 256 << 10 }, group => {
    group.read("GET /events/:id/report", show_report)
    group.read("POST /events/:id/comparison", compare)
    group.read("GET /events/:id/suggestions", suggest)
    group.read("POST /events/:id/plan", plan)
  })
}

// Returns the event's revision, and a tally to which every player has been added.
fn tally_players<T: Owned>(
  designer: Designer,
  id: Int,
  start: fn(take Catalog, Rules, Date) -> T fails error.Error,
  add: fn(edit T, Player),
) -> (Int, T) {
  today = time.date(Clock.now())

  // Long snapshots share a quarter of the connections, so reports can't crowd out the uploads.
  var no_output = ()
  db.long_snapshot(edit no_output, (tx, _) => {
    event = error.found(tx.find<Event>(access.all_events(designer), id))
    var tally = start(load_catalog(edit tx), event.rules.value, today)
    players.visit_all(edit tx, player => add(edit tally, player))
    (event.revision, tally)
  })
}

fn run_survey(
  designer: Designer,
  id: Int,
  changes_for: fn(Catalog, Rules) -> List<Change>,
) -> (Int, Survey) {
  tally_players(
    designer,
    id,
    (catalog, rules, today) => Survey(catalog, rules, changes_for(catalog, rules), today),
    (edit survey, player) => survey.add(player),
  )
}

data Band { tenure: Tenure, counts: Flat<Counts> }

data Report is Json {
  revision: Int,
  as_of: Date,
  total: Counts,
  by_tenure: List<Band>,
  unknown_tags: List<Tag>,
}

fn Report.new(revision: Int, survey: Survey) -> Report {
  spec rules = survey.challenge.rules
  claim result.revision == revision and result.total.players == survey.seen.size
  claim result.as_of == survey.today and result.by_tenure.map(band => band.tenure) == Tenure.all
  claim lists_unknown_tags(result.unknown_tags, survey.catalog, rules.slots)
  claim every status: Status {
    result.total.with_status(status) == count_in_all(survey.seen, survey.catalog, rules, status)
      and every band in result.by_tenure {
        band.counts.value.with_status(status)
          == count_in_band(survey.seen, survey.catalog, rules, status, survey.today, band.tenure)
      }
  }

  by_tenure = Tenure.all.map(tenure => {
    Band { tenure, counts: Flat(survey.participation.by_tenure[Int(tenure)]) }
  })

  unknown_tags = survey.known_tags.unknown_in(survey.challenge.rules.slots)
  Report {
    revision,
    as_of: survey.today,
    total: survey.participation.total,
    by_tenure,
    unknown_tags,
  }
}

fn show_report(designer: Designer, id: Int) -> Report {
  (revision, survey) = run_survey(designer, id, (_, _) => [])
  Report(revision, survey)
}

data Outcome { change: Change, forecast: Flat<Forecast> }

fn Outcome.new(survey: Survey, gain: Gain) -> Outcome {
  proved require gain.is_true_of(survey)
  spec rules = survey.challenge.rules
  claim result.change == gain.change and result.forecast.value.gained == gain.by_tenure.sum()
  claim result.forecast.value.eligible >= survey.participation.total.eligible

  // The change can be applied, and a report on the same players would then say the same.
  claim result.change.applied_to(rules) returns applied
    and result.forecast.value.is_true_of(survey, applied)

  applied = gain.change.applied_to(survey.challenge.rules) catch _ { never }
  eligible = List.filled_by<Size>(Tenure.all.size, band => {
    survey.participation.by_tenure[band].eligible + gain.by_tenure[band]
  })

  Outcome { change: gain.change, forecast: Flat(Forecast(survey, applied, eligible)) }
}

data Comparison is Json { baseline: Report, outcomes: List<Outcome> }

fn Comparison.new(revision: Int, survey: Survey, shown: [Gain]) -> Comparison {
  proved require is_best_first(shown), every gain in shown { gain.is_true_of(survey) }
  claim result.baseline == Report(revision, survey) and result.outcomes.size == shown.size
  claim every i, outcome in result.outcomes { outcome == Outcome(survey, shown[i]) }
  claim every i in 1..shown.size {
    result.outcomes[i - 1].forecast.value.gained >= result.outcomes[i].forecast.value.gained
  }

  outcomes = shown.map(gain => Outcome(survey, gain))
  Comparison { baseline: Report(revision, survey), outcomes }
}

type Changes = List<Change> where 1 <= it.size <= 100
data Candidates is Json { changes: Changes }

fn compare(designer: Designer, id: Int, candidates: Candidates) -> Comparison {
  (revision, survey) = run_survey(designer, id, (_, _) => candidates.changes)
  Comparison(revision, survey, survey.ranking())
}

type PerKind = Int where 1 <= it <= catalog.max_characters
data Shortlist is http.Query { per_kind: PerKind = 5 }

fn suggest(designer: Designer, id: Int, shortlist: Shortlist) -> Comparison {
  (revision, survey) = run_survey(designer, id, suggestions.candidates)
  Comparison.of_best(revision, survey, shortlist.per_kind)
}

fn Comparison.of_best(revision: Int, survey: Survey, per_kind: PerKind) -> Comparison {
  spec rules = survey.challenge.rules
  claim result.baseline == Report(revision, survey)
  claim every outcome in result.outcomes {
    outcome.forecast.value.gained > 0
      and any gain in survey.gains() { outcome == Outcome(survey, gain) }
  }

  // No loan or loosening admits more than the first suggestion, or admits anybody if there's none.
  claim if survey.tried == suggestions.candidates(survey.catalog, rules) {
    most = result.outcomes.first()?.forecast.value.eligible else result.baseline.total.eligible
    every change: Change {
      every rival: Rules {
        if change is not :raise_cost_limit(_) and differ_just_by(rules, rival, [change]) {
          count_in_all(survey.seen, survey.catalog, rival, :eligible) <= most
        }
      }
    }
  }

  spec gains = survey.gains()
  prove every rival: Rules {
    if can_match(survey.tried, survey.catalog, rules, rival) {
      has_as_large_a_gain(survey, gains, rival)
    }
  } by {
    a_match_counts_as_many(survey, gains, rival)
  }

  Comparison(revision, survey, best_of_each_kind(survey.ranking(), per_kind))
}

// The limit is for each kind, so that a run of similar loans can't hide the best loosening.
fn best_of_each_kind(ranking: [Gain], per_kind: PerKind) -> List<Gain> {
  proved require is_best_first(ranking)
  claim is_best_first(result)
  claim every gain in result { ranking.has(gain) and gain.by_tenure.sum() > 0 }

  // Nothing that was tried beats the first suggestion.
  claim every gain in ranking {
    gain.by_tenure.sum() <= if result.first() is some(best) { best.by_tenure.sum() } else { 0 }
  }

  var shown = List<Gain>(), loans = 0, loosenings = 0
  for done, gain in ranking {
    invariant if done == 0 {
      loans == 0 and loosenings == 0 and shown.size == 0
    } else {
      ranking[0].by_tenure.sum() <= 0 or shown.first() == ranking[0]
    }

    edit of_its_kind = if gain.change is :lend(_) { loans } else { loosenings }
    of_its_kind += 1
    if of_its_kind <= per_kind and gain.total() > 0 { shown.push(gain) }
  }

  shown
}

data PlanOutcome { changes: List<Change>, shortfall: Int, forecast: Flat<Forecast> }

fn PlanOutcome.new(planner: Planner, goals: [Goal]) -> PlanOutcome {
  spec survey = planner.baseline
  spec rules = survey.challenge.rules
  claim any subset: Subset { result.changes == picked(planner.listed, subset) }
  claim planner.finds_nothing_better(goals, result.shortfall, result.changes.size)
  claim result.forecast.value.by_tenure.map(band => band.tenure) == Tenure.all

  // The changes can be applied, and a report on the same players would then say the same.
  claim can_be_combined(result.changes, rules)
  claim every applied: Rules {
    if differ_just_by(rules, applied, result.changes) {
      result.shortfall == planner.shortfall_under(applied, goals)
        and result.forecast.value.is_true_of(survey, applied)
    }
  }

  // A plan never costs a band any players.
  claim result.forecast.value.gained >= 0
    and every band in result.forecast.value.by_tenure { band.gained >= 0 }

  best = planner.best(goals)
  prove every applied: Rules {
    if differ_just_by(rules, applied, best.plan.changes) {
      applied.slots == best.plan.rules.slots
        and counts_eligible(best.eligible, survey.seen, survey.catalog, applied, survey.today)
        and best.shortfall == planner.shortfall_under(applied, goals)
    }
  } by {
    same_changes_count_the_same(survey, best.plan.changes, best.plan.rules, applied)
  }

  proof no_band_loses_players(survey, best.plan.changes, best.plan.rules)

  forecast = Forecast(planner.baseline, best.plan.rules, best.eligible)
  PlanOutcome { changes: best.plan.changes, shortfall: best.shortfall, forecast: Flat(forecast) }
}

data PlanRequest is Json { changes: Combination, goals: Goals }
data PlanReply is Json { baseline: Report, plan: PlanOutcome }

fn plan(designer: Designer, id: Int, request: PlanRequest) -> PlanReply {
  check_distinct(request.goals)
  (revision, planner) = tally_players(
    designer,
    id,
    (catalog, rules, today) => Planner(catalog, rules, request.changes, today),
    (edit planner, player) => planner.add(player),
  )

  PlanReply {
    baseline: Report(revision, planner.baseline),
    plan: PlanOutcome(planner, request.goals),
  }
}
