// The routes that test an event against every player. Each reads the database as it was at one
// moment, however long it takes.
import error
import format { Flat }
import json { Json }
import time { Date }
import server/db
import server/http
import server/verbs { Verbs }
import ./access { Designer }
import ./characters { load_catalog }
import ./eligibility { Challenge, judge }
import ./events { Event }
import ./participation { Counts, Participation, Tenure, tenure_on }
import ./players

pub fn add_routes(edit router: http.Router<Text>) {
  router.with(http.Options { time_limit: 10m, cpu: 2s }, group => {
    group.read("GET /events/:id/report", show_report)
  })
}

data Band { tenure: Tenure, counts: Flat<Counts> }
data Report is Json { revision: Int, as_of: Date, total: Counts, by_tenure: List<Band> }

fn Report.new(event: Event, today: Date, participation: Participation) -> Report {
  by_tenure = Tenure.all.map(tenure => {
    Band { tenure, counts: Flat(participation.by_tenure[Int(tenure)]) }
  })

  Report { revision: event.revision, as_of: today, total: participation.total, by_tenure }
}

fn show_report(designer: Designer, id: Int) -> Report {
  today = time.date(Clock.now())

  // Long snapshots share a quarter of the connections, so reports can't crowd out the uploads.
  var no_output = ()
  db.long_snapshot(edit no_output, (tx, _) => {
    event = error.found(tx.find<Event>(access.all_events(designer), id))
    catalog = load_catalog(edit tx)
    challenge = Challenge(catalog, event.rules.value)
    var participation = Participation()
    players.visit_all(edit tx, player => {
      levels = challenge.collection(catalog, player.characters, player.levels)
      verdict = judge(challenge.formation, challenge.cost_limit, levels)
      participation.add(tenure_on(today, player.joined_on), verdict)
    })

    Report(event, today, participation)
  })
}
