// The route that tries each of a designer's changes by itself.
import format { Flat }
import json { Json }
import server/http
import server/verbs { Verbs }
import ./access { Designer }
import ./changes { Change }
import ./forecasts { Forecast }
import ./participation { Tenure }
import ./reports { Report, run_survey }
import ./survey { Gain, Survey, is_best_first }

pub fn add_routes(edit router: http.Router<Text>) {
  router.read("POST /events/:id/comparison", compare)
}

pub data Outcome { change: Change, forecast: Flat<Forecast> }

pub fn Outcome.new(survey: Survey, gain: Gain) -> Outcome {
  proved require gain.is_true_of(survey)
  spec rules = survey.challenge.rules
  claim result.change == gain.change and result.forecast.value.gained == gain.by_tenure.sum()
  claim result.forecast.value.eligible >= survey.participation.total.eligible

  // The change can be applied, and a report on the same players would then say the same.
  claim result.change.applied_to(rules) returns applied
    and result.forecast.value.is_true_of(survey, applied)

  slots = gain.change.applied_to_slots(survey.challenge.rules.slots)
  eligible = List.filled_by<Size>(Tenure.all.size, band => {
    survey.participation.by_tenure[band].eligible + gain.by_tenure[band]
  })

  Outcome { change: gain.change, forecast: Flat(Forecast(survey, slots, eligible)) }
}

pub data Comparison is Json { baseline: Report, outcomes: List<Outcome> }

pub fn Comparison.new(revision: Int, survey: Survey, shown: [Gain]) -> Comparison {
  proved require is_best_first(shown), every gain in shown { gain.is_true_of(survey) }
  claim result.baseline == Report(revision, survey) and result.outcomes.size == shown.size
  claim every i, outcome in result.outcomes { outcome == Outcome(survey, shown[i]) }
  claim every i in 1..shown.size {
    result.outcomes[i - 1].forecast.value.gained >= result.outcomes[i].forecast.value.gained
  }

  outcomes = shown.map(gain => Outcome(survey, gain))
  Comparison { baseline: Report(revision, survey), outcomes }
}

type Changes = List<Change> where 1 <= it.size <= 100
data Candidates is Json { changes: Changes }

fn compare(designer: Designer, id: Int, candidates: Candidates) -> Comparison {
  (revision, survey) = run_survey(designer, id, (_, _) => candidates.changes)
  Comparison(revision, survey, survey.ranking())
}
