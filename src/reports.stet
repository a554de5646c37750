// The routes that test an event against every player. Each reads the database as it was at one
// moment, however long it takes.
import error
import format { Flat }
import json { Json }
import time { Date }
import server/db
import server/http
import server/verbs { Verbs }
import ./access { Designer }
import ./catalog { Catalog }
import ./changes { Change }
import ./characters { load_catalog }
import ./events { Event }
import ./participation { Counts, Participation, Tenure }
import ./players
import ./rules { Rules }
import ./suggestions
import ./survey { Gain, Survey }

pub fn add_routes(edit router: http.Router<Text>) {
  router.with(http.Options { time_limit: 10m, cpu: 5s, max_body: 256 << 10 }, group => {
    group.read("GET /events/:id/report", show_report)
    group.read("POST /events/:id/comparison", compare)
    group.read("GET /events/:id/suggestions", suggest)
  })
}

// Returns the revision that was surveyed, and what was found.
fn run_survey(
  designer: Designer,
  id: Int,
  changes_for: fn(Catalog, Rules) -> List<Change>,
) -> (Int, Survey) {
  today = time.date(Clock.now())

  // Long snapshots share a quarter of the connections, so reports can't crowd out the uploads.
  var no_output = ()
  db.long_snapshot(edit no_output, (tx, _) => {
    event = error.found(tx.find<Event>(access.all_events(designer), id))
    catalog = load_catalog(edit tx)
    changes = changes_for(catalog, event.rules.value)
    var survey = Survey(catalog, event.rules.value, changes, today)
    players.visit_all(edit tx, player => survey.add(player))
    (event.revision, survey)
  })
}

data Band { tenure: Tenure, counts: Flat<Counts> }
data Report is Json { revision: Int, as_of: Date, total: Counts, by_tenure: List<Band> }

fn Report.new(revision: Int, survey: Survey) -> Report {
  by_tenure = Tenure.all.map(tenure => {
    Band { tenure, counts: Flat(survey.participation.by_tenure[Int(tenure)]) }
  })

  Report { revision, as_of: survey.today, total: survey.participation.total, by_tenure }
}

fn show_report(designer: Designer, id: Int) -> Report {
  (revision, survey) = run_survey(designer, id, (_, _) => [])
  Report(revision, survey)
}

data BandOutcome { tenure: Tenure, eligible: Int, gained: Int }
data Outcome { change: Change, eligible: Int, gained: Int, by_tenure: List<BandOutcome> }

fn Outcome.new(baseline: Participation, gain: Gain) -> Outcome {
  claim result.eligible >= baseline.total.eligible

  by_tenure = Tenure.all.map(tenure => {
    gained = gain.by_tenure[Int(tenure)]
    BandOutcome { tenure, eligible: baseline.by_tenure[Int(tenure)].eligible + gained, gained }
  })

  eligible = baseline.total.eligible + gain.total()
  Outcome { change: gain.change, eligible, gained: gain.total(), by_tenure }
}

data Comparison is Json { baseline: Report, outcomes: List<Outcome> }

fn Comparison.new(revision: Int, survey: Survey, shown: [Gain]) -> Comparison {
  outcomes = shown.map(gain => Outcome(survey.participation, gain))
  Comparison { baseline: Report(revision, survey), outcomes }
}

type Changes = List<Change> where 1 <= it.size <= 100
data Candidates is Json { changes: Changes }

fn compare(designer: Designer, id: Int, candidates: Candidates) -> Comparison {
  (revision, survey) = run_survey(designer, id, (_, _) => candidates.changes)
  Comparison(revision, survey, survey.ranking())
}

type PerKind = Int where 1 <= it <= catalog.max_characters
data Shortlist is http.Query { per_kind: PerKind = 5 }

// The limit is for each kind, so that a run of similar loans can't hide the best loosening.
fn suggest(designer: Designer, id: Int, shortlist: Shortlist) -> Comparison {
  (revision, survey) = run_survey(designer, id, suggestions.candidates)

  var shown = List<Gain>(), loans = 0, loosenings = 0
  for gain in survey.ranking() {
    edit of_its_kind = if gain.change is :lend(_) { loans } else { loosenings }
    of_its_kind += 1
    if of_its_kind <= shortlist.per_kind and gain.total() > 0 { shown.push(gain) }
  }

  Comparison(revision, survey, shown)
}
