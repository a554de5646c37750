// The report on an event, and the pass over every player that comparisons, suggestions and plans
// make too. A pass reads the database as it was at one moment, however long it takes.
import error
import format { Flat }
import json { Json }
import time { Date }
import server/db
import server/http
import server/verbs { Verbs }
import ./access { Designer }
import ./catalog { Catalog, Tag }
import ./changes { Change }
import ./characters { load_catalog }
import ./events { Event }
import ./meaning { Status, lists_unknown_tags }
import ./participation { Counts, Tenure }
import ./players { Player }
import ./rules { Rules }
import ./survey { Survey, count_in_all, count_in_band }

pub fn add_routes(edit router: http.Router<Text>) {
  router.read("GET /events/:id/report", show_report)
}

// Returns the event's revision, and a tally to which every player has been added.
pub fn tally_players<T: Owned>(
  designer: Designer,
  id: Int,
  start: fn(take Catalog, Rules, Date) -> T fails error.Error,
  add: fn(edit T, Player),
) -> (Int, T) {
  today = time.date(Clock.now())

  // Long snapshots share a quarter of the connections, so reports can't crowd out the uploads.
  var no_output = ()
  db.long_snapshot(edit no_output, (tx, _) => {
    event = error.found(tx.find<Event>(access.all_events(designer), id))
    var tally = start(load_catalog(edit tx), event.rules.value, today)
    players.visit_all(edit tx, player => add(edit tally, player))
    (event.revision, tally)
  })
}

pub fn run_survey(
  designer: Designer,
  id: Int,
  changes_for: fn(Catalog, Rules) -> List<Change>,
) -> (Int, Survey) {
  tally_players(
    designer,
    id,
    (catalog, rules, today) => Survey(catalog, rules, changes_for(catalog, rules), today),
    (edit survey, player) => survey.add(player),
  )
}

pub data Band { tenure: Tenure, counts: Flat<Counts> }

pub data Report is Json {
  revision: Int,
  as_of: Date,
  total: Counts,
  by_tenure: List<Band>,
  unknown_tags: List<Tag>,
}

pub fn Report.new(revision: Int, survey: Survey) -> Report {
  spec rules = survey.challenge.rules
  claim result.revision == revision and result.total.players == survey.seen.size
  claim result.as_of == survey.today and result.by_tenure.map(band => band.tenure) == Tenure.all
  claim lists_unknown_tags(result.unknown_tags, survey.catalog, rules.slots)
  claim every status: Status {
    result.total.with_status(status) == count_in_all(survey.seen, survey.catalog, rules, status)
      and every band in result.by_tenure {
        band.counts.value.with_status(status)
          == count_in_band(survey.seen, survey.catalog, rules, status, survey.today, band.tenure)
      }
  }

  by_tenure = Tenure.all.map(tenure => {
    Band { tenure, counts: Flat(survey.participation.by_tenure[Int(tenure)]) }
  })

  unknown_tags = survey.known_tags.unknown_in(survey.challenge.rules.slots)
  Report {
    revision,
    as_of: survey.today,
    total: survey.participation.total,
    by_tenure,
    unknown_tags,
  }
}

fn show_report(designer: Designer, id: Int) -> Report {
  (revision, survey) = run_survey(designer, id, (_, _) => [])
  Report(revision, survey)
}
