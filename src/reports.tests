import keys
import tasks
import server/scenarios { TestClient, day, kill, start, wait }
import ./catalog { Holding }
import ./games {
  set_up_cup, set_up_game, set_up_grove, set_up_players, set_up_pond, set_up_small_cup,
  set_up_weekend, supply_extras, weekend_rules,
}
import ./requests {
  allow_jumpers, apply, apply_together, character, everyone, first_week, healer_at, lend,
  lend_dryad, lend_owl, lend_yeti, loosen, no_tags_at, of_band, outcomes_in, plan_for, plan_in,
  player, post_comparison, post_event, post_plan, publish, raise_to, refusal, supply,
  supply_characters,
}
import ./rules { max_loans }
import ./scenes { add_account, test_keys, with_server }

with scenarios
with Keys, keys.KeyChecks = test_keys()

// Each band's eligible players, out of all of its players.
fn bands(designer: TestClient) -> Text {
  report = json.decode<Report>(designer.get("/events/1/report").body)
  report.by_tenure.map(band => "{band.counts.value.eligible}/{band.counts.value.players}").join(" ")
}

test "a report counts players by tenure, and says what keeps the others out" {
  with_server(() => {
    ann = set_up_weekend()
    expect bands(ann) == "0/0 0/0 0/0 0/0 0/0"

    game = set_up_players()
    expect ann.get("/events/1/report").json_at("total")
      == `{"players":6,"eligible":2,"over_cost_limit":1,"missing_characters":3}`
    expect bands(ann) == "0/3 1/1 0/0 0/1 1/1"
    expect game.get("/events/1/report").status() == 403
    expect ann.get("/events/2/report").status() == 404
  })
}

test "a report follows the calendar, the costs and the collections" {
  with_server(() => {
    (game, ann) = (set_up_players(), set_up_weekend())
    kill()
    wait(day * 25)
    start([])
    expect bands(ann) == "0/0 0/2 1/2 0/1 1/1"

    supply_characters(game, [character("dragon", 4, "flier")])
    _ = supply(game, [player("ada", "elk", "2020-01-01")])
    expect bands(ann) == "0/0 0/2 1/2 1/1 0/1"
  })
}

test "a deleted player is in no report, and an event that nobody can enter may be published" {
  with_server(() => {
    (game, ann) = set_up_small_cup()
    expect game.delete("/players/cy").status() == 204
    expect ann.get("/events/1/report").json_at("total")
      == `{"players":1,"eligible":0,"over_cost_limit":0,"missing_characters":1}`
    expect ann.get("/events/1/players/cy").status() == 404
    expect publish(ann, 1).status() == 200
  })
}

const legal_team: Str = "cleric elk wolf owl@5"

// Each upload moves the only legal team between the first player and the last. A report that mixed
// two moments would count both of them, or neither.
test "a report or a plan counts everyone once, at one moment, while uploads go on" {
  with_server(() => {
    (game, ann) = (set_up_game(), set_up_weekend())
    crowd = List.filled_by(players.batch_size * 2 - 1, n => player("p{n}", "elk"))
    expect supply(game, crowd + [player("a", legal_team), player("z", "")]).status() == 200

    tasks.each_index(3, task => {
      for round in 0..6 {
        if task == 0 {
          (has, lacks) = if round % 2 == 0 { ("z", "a") } else { ("a", "z") }
          expect supply(game, [player(has, legal_team), player(lacks, "")]).status() == 200
        } else {
          expect bands(ann) == "1/{crowd.size + 2} 0/0 0/0 0/0 0/0"
          planned = plan_for(ann, [raise_to(20)], [everyone(100)])
          expect (planned.eligible, planned.shortfall) == (1, crowd.size + 1)
        }
      }
    })
  })
}

test "a comparison ranks the changes, and applying one admits whom it said" {
  with_server(() => {
    (_, ann) = (set_up_players(), set_up_weekend())
    lend_frog = lend("frog", 9)
    reply = post_comparison(ann, [lend_frog, allow_jumpers, lend_owl])
    outcomes = outcomes_in(reply)
    expect outcomes.map(outcome => json.encode(outcome.change))
      == [lend_owl, allow_jumpers, lend_frog]
    expect outcomes.map(outcome => (outcome.eligible, outcome.gained)) == [(5, 3), (3, 1), (2, 0)]
    expect outcomes[0].by_tenure.map(band => band.eligible) == [2, 1, 0, 1, 1]
    expect outcomes[0].by_tenure.map(band => band.gained) == [2, 0, 0, 1, 0]  // eli, fay and dev
    expect reply.json_at("baseline") == ann.get("/events/1/report").body

    expect apply(ann, reply.int_at("baseline.revision"), lend_owl).status() == 200
    expect bands(ann) == "2/3 1/1 0/0 1/1 1/1"
  })
}

test "a comparison refuses the game server, an unknown character and a tighter slot" {
  with_server(() => {
    (game, ann) = (set_up_game(), set_up_weekend())
    expect post_comparison(game, [lend_owl]).status() == 403
    for (change, code) in [
      (lend("yeti", 1), "unknown_character"),
      (`{"type":"loosen","slot":4,"to":{}}`, "unknown_slot"),
      (`{"type":"loosen","slot":0,"to":{"all_of":["flier"]}}`, "not_looser"),
    ] {
      expect post_comparison(ann, [lend_owl, change]).text_at("code") == code
    }
  })
}

test "a comparison takes 1 to 100 changes" {
  with_server(() => {
    (_, ann) = set_up_small_cup()
    for (count, status) in [(0, 400), (1, 200), (100, 200), (101, 400)] {
      expect post_comparison(ann, List.filled(count, lend_owl)).status() == status
    }
  })
}

test "a slot's only choice can be written as all_of when its level is lowered" {
  with_server(() => {
    (_, ann) = (set_up_players(), add_account("ann", :designer))
    _ = post_event(ann, `{"slots":[{"any_of":["flier"],"min_level":5}],"cost_limit":12}`)
    lower = `{"type":"loosen","slot":0,"to":{"all_of":["flier"],"min_level":4}}`
    compared = post_comparison(ann, [lower])
    expect compared.status() == 200 and compared.int_at("outcomes.0.gained") == 1  // eli
    expect apply(ann, 1, lower).status() == 200
  })
}

test "the suggestions have the best of each kind of change, and none that is useless" {
  with_server(() => {
    (game, ann) = (set_up_players(), set_up_weekend())
    best = ann.get("/events/1/suggestions?per_kind=1")
    expect best.int_at("outcomes.size") == 2
    expect best.json_at("outcomes.0.change") == lend_owl and best.int_at("outcomes.0.gained") == 3
    expect best.json_at("outcomes.1.change") == loosen(3, 1)

    // After the owl, opening the flier's slot admits fay and eli, and dropping either of its
    // demands admits one of them. A cleric or a wolf admits cal.
    outcomes = outcomes_in(ann.get("/events/1/suggestions"))
    expect outcomes.map(outcome => outcome.gained) == [3, 2, 1, 1, 1, 1]
    expect game.get("/events/1/suggestions").status() == 403
  })
}

test "per_kind is from 1 to 5,000" {
  with_server(() => {
    (_, ann) = set_up_small_cup()
    for (per_kind, status) in [(0, 400), (1, 200), (5_000, 200), (5_001, 400)] {
      expect ann.get("/events/1/suggestions?per_kind={per_kind}").status() == status
    }
  })
}

// Each suggestion's change, and how many it admits.
fn suggested_to(designer: TestClient, query: Str = "") -> List<(Text, Int)> {
  outcomes = outcomes_in(designer.get("/events/1/suggestions{query}"))
  outcomes.map(outcome => (json.encode(outcome.change), outcome.gained))
}

test "a slot that keeps players out by both its tag and its level is opened" {
  with_server(() => {
    (_, ann) = set_up_pond([`{"all_of":["flier"],"min_level":6}`])
    expect suggested_to(ann) == [(no_tags_at(1), 2)]
  })
}

test "opening a slot is first if it admits the most, and counts as a loosening" {
  with_server(() => {
    (_, ann) = set_up_pond([`{"all_of":["flier"],"min_level":5}`])
    expect suggested_to(ann) == [(no_tags_at(1), 2), (no_tags_at(5), 1)]
    expect suggested_to(ann, "?per_kind=1") == [(no_tags_at(1), 2)]
  })
}

test "a slot with one demand is opened just once" {
  with_server(() => {
    (_, ann) = set_up_pond([`{"all_of":["flier"],"min_level":1}`])
    expect suggested_to(ann) == [(no_tags_at(1), 2)]
  })
}

test "opening a slot comes after the smaller changes that admit as many" {
  with_server(() => {
    (_, ann) = set_up_pond([`{"all_of":["flier"],"min_level":2}`], cost_limit: 9)
    loan = lend("owl", 2)
    expect suggested_to(ann) == [(loan, 2), (no_tags_at(2), 2), (no_tags_at(1), 2)]
  })
}

test "a loan that the event has no room for is neither compared nor suggested" {
  with_server(() => {
    (game, ann) = (set_up_players(), add_account("ann", :designer))
    var full = json.decode<Rules>(weekend_rules())
    full.loans = supply_extras(game, max_loans - 1)
    full.loans.push(Holding { character: "owl", level: 1 })
    expect post_event(ann, json.encode(full)).status() == 201

    // A wolf would admit cal.
    lend_wolf = lend("wolf", 1)
    for reply in [apply(ann, 1, lend_wolf), post_comparison(ann, [lend_wolf])] {
      expect refusal(reply) == "409 too_many_loans"
    }

    // Raising a loan's level needs no room.
    suggested = outcomes_in(ann.get("/events/1/suggestions"))
    loans = suggested.filter(outcome => outcome.change is :lend(_))
    expect loans.map(outcome => json.encode(outcome.change)) == [lend_owl]
    expect apply(ann, 1, lend_owl).status() == 200
  })
}

test "each outcome lists the tags that would be unknown once its change was applied" {
  with_server(() => {
    (_, ann) = set_up_pond([`{"all_of":["flier"]}`])
    slip = `{"type":"loosen","slot":0,"to":{"any_of":["flier","jumpr"]}}`
    meant = `{"type":"loosen","slot":0,"to":{"any_of":["flier","jumper"]}}`
    compared = post_comparison(ann, [slip, meant])
    expect compared.json_at("baseline.unknown_tags") == "[]"
    expect compared.json_at("outcomes.0.change.to.any_of") == `["flier","jumper"]`
    expect compared.int_at("outcomes.0.gained") == 2
    expect compared.json_at("outcomes.0.unknown_tags") == "[]"
    expect compared.int_at("outcomes.1.gained") == 0
    expect compared.json_at("outcomes.1.unknown_tags") == `["jumpr"]`

    expect apply(ann, 1, slip).status() == 200
    expect ann.get("/events/1/report").json_at("unknown_tags") == `["jumpr"]`

    // A loan leaves the tag where it is, and opening the slot drops it.
    expect post_comparison(ann, [lend_owl]).json_at("outcomes.0.unknown_tags") == `["jumpr"]`
    suggested = ann.get("/events/1/suggestions")
    expect suggested.json_at("baseline.unknown_tags") == `["jumpr"]`
    expect suggested.json_at("outcomes.0.unknown_tags") == "[]"
  })
}

test "a higher cost limit can be compared and applied, but isn't suggested" {
  with_server(() => {
    (_, ann) = set_up_grove()
    compared = post_comparison(ann, [healer_at(1), raise_to(10), raise_to(8)])
    outcomes = outcomes_in(compared)
    expect outcomes.map(outcome => (json.encode(outcome.change), outcome.gained))
      == [(raise_to(10), 1), (healer_at(1), 0), (raise_to(8), 0)]
    expect not ann.get("/events/1/suggestions?per_kind=5000").contains("raise_cost_limit")

    expect apply(ann, 1, raise_to(10)).int_at("revision") == 2
    expect ann.get("/events/1").int_at("rules.cost_limit") == 10
    bea = ann.get("/events/1/players/bea")
    expect bea.text_at("status") == "eligible" and bea.int_at("cost") == 10
  })
}

test "a cost limit can't be lowered, or raised past the maximum" {
  with_server(() => {
    (_, ann) = set_up_grove()
    for lower in [7, 0, -1] {
      expect refusal(post_comparison(ann, [raise_to(lower)])) == "400 not_looser"
      expect refusal(apply(ann, 1, raise_to(lower))) == "400 not_looser"
    }

    expect post_comparison(ann, [raise_to(12_000_001)]).status() == 400
    expect apply(ann, 1, raise_to(12_000_001)).status() == 400
    expect apply(ann, 1, raise_to(12_000_000)).int_at("revision") == 2
  })
}

// ## Plans

const allow_gliders: Text = loosen(1, 1, any_of: "flier jumper glider")

fn limit_levels_and_owl() -> List<Text> { [raise_to(10), healer_at(2), healer_at(1), lend_owl] }

test "a goal is rounded up to a whole player, whether or not the event is published" {
  with_server(() => {
    (_, ann) = set_up_grove()
    if each(false, true) { expect publish(ann, 1).status() == 200 }

    one = plan_for(ann, limit_levels_and_owl(), [first_week(33)])
    expect one.written() == [healer_at(2), lend_owl]
    expect (one.shortfall, one.eligible, one.gained) == (0, 3, 2)

    two = plan_for(ann, limit_levels_and_owl(), [first_week(34)])
    expect two.written() == [healer_at(1), lend_owl]
    expect (two.shortfall, two.eligible, two.gained) == (0, 4, 3)
    expect two.by_tenure.map(band => (band.eligible, band.gained))
      == [(2, 2), (0, 0), (0, 0), (0, 0), (2, 1)]
  })
}

test "a plan saves nothing, and can be applied once to its draft" {
  with_server(() => {
    (_, ann) = set_up_grove()
    draft = ann.get("/events/1").body
    reply = post_plan(ann, limit_levels_and_owl(), [first_week(34)])
    expect reply.json_at("baseline") == ann.get("/events/1/report").body
    expect ann.get("/events/1").body == draft

    changes = plan_in(reply).written()
    expect apply_together(ann, 1, changes).int_at("revision") == 2
    expect bands(ann) == "2/3 0/0 0/0 0/0 2/2"
    expect refusal(apply_together(ann, 1, changes)) == "409 stale_revision"
    expect publish(ann, 2).status() == 200
    expect refusal(apply_together(ann, 2, changes)) == "409 published"
  })
}

test "of plans that tie, the one with the earlier changes wins, unless it misses another goal" {
  with_server(() => {
    (_, ann) = set_up_grove()
    listed: List<Text> = [raise_to(10), healer_at(2), allow_gliders, lend_owl]
    one = plan_for(ann, listed, [first_week(33)])
    expect one.written() == [healer_at(2), allow_gliders]
    expect (one.shortfall, one.eligible) == (0, 2) and one.unknown_tags == ["glider"]

    both = plan_for(ann, listed, [first_week(33), of_band("days_365_and_up", 100)])
    expect both.written() == [healer_at(2), lend_owl]
    expect (both.shortfall, both.eligible) == (0, 3) and both.unknown_tags == []
  })
}

test "if the goals can't be met, the plan comes closest, and has no change that doesn't help" {
  with_server(() => {
    (_, ann) = set_up_grove()
    closest = plan_for(ann, limit_levels_and_owl(), [first_week(100), everyone(100)])
    expect closest.written() == [healer_at(1), lend_owl] and closest.shortfall == 2  // eve, twice

    useless = plan_for(ann, [healer_at(1), raise_to(10)], [first_week(50)])
    expect useless.changes == [] and (useless.shortfall, useless.gained) == (2, 0)
  })
}

test "a plan has no more changes than its goals need, and an empty band needs none" {
  with_server(() => {
    (_, ann) = set_up_grove()
    met = plan_for(ann, [lend_owl], [everyone(20), of_band("days_7_to_29", 100)])
    expect met.changes == [] and (met.shortfall, met.eligible) == (0, 1)

    listed: List<Text> = [raise_to(10), healer_at(1), allow_gliders, lend_dryad, lend_owl]
    all = plan_for(ann, listed, [everyone(100)])
    expect all.written() == [lend_dryad, lend_owl] and (all.shortfall, all.eligible) == (0, 5)
  })
}

test "a plan lends no more characters than the event has room for" {
  with_server(() => {
    (_, ann) = set_up_grove(extras: 99)
    planned = plan_for(ann, [lend_dryad, lend_owl], [everyone(100)])
    expect planned.written() == [lend_owl] and planned.shortfall == 3

    expect apply_together(ann, 1, planned.written()).status() == 200
    expect refusal(post_plan(ann, [lend_owl, lend_dryad], [everyone(100)])) == "409 too_many_loans"
  })
}

test "a plan request is refused for its caller, its goals, or a change that can't be compared" {
  with_server(() => {
    (game, ann) = set_up_grove()
    expect post_plan(game, [lend_owl], [everyone(50)]).status() == 403
    expect post_plan(ann, [lend_owl], [everyone(1)], id: 2).status() == 404
    for (count, status) in [(0, 400), (10, 200), (11, 400)] {
      expect post_plan(ann, List.filled(count, lend_owl), [everyone(50)]).status() == status
    }

    six = Tenure.all.map(band => of_band(band.name, 1)) + [everyone(1)]
    expect post_plan(ann, [lend_owl], six).status() == 200
    bad_goals: List<List<Text>> = [
      [],
      [everyone(0)],
      [everyone(101)],
      [`{"percent":1.5}`],
      [of_band("newcomers", 1)],
      six + six[..1],
    ]
    for goals in bad_goals { expect post_plan(ann, [lend_owl], goals).status() == 400 }
    for repeated in [everyone(50), first_week(50)] {
      expect refusal(post_plan(ann, [lend_owl], [everyone(1), first_week(1), repeated]))
        == "400 duplicate"
    }

    refused: List<(List<Text>, Text)> = [
      ([lend_owl, allow_gliders.replace(`"slot":1`, `"slot":2`)], "400 unknown_slot"),
      ([lend_yeti, raise_to(7)], "400 unknown_character"),
      ([raise_to(7), lend_yeti], "400 not_looser"),
    ]

    for (changes, expected) in refused {
      expect refusal(post_plan(ann, changes, [everyone(50)])) == expected
      expect refusal(post_comparison(ann, changes)) == expected
    }
  })
}

test "repeated goals are refused before a missing event, and that before an unknown character" {
  with_server(() => {
    (_, ann) = set_up_small_cup()
    half = everyone(50)
    expect refusal(post_plan(ann, [lend_yeti], [half, half], id: 99)) == "400 duplicate"
    expect post_plan(ann, [lend_yeti], [half], id: 99).status() == 404
  })
}

// ## Level caps

test "a report, a comparison and the suggestions follow the cap" {
  with_server(() => {
    (_, ann) = set_up_cup()
    expect ann.get("/events/1/report").json_at("total")
      == `{"players":4,"eligible":1,"over_cost_limit":1,"missing_characters":2}`
    expect bands(ann) == "1/2 0/0 0/0 0/0 0/2"

    compared = post_comparison(ann, [no_tags_at(1), lend_owl, raise_to(7)])
    outcomes = outcomes_in(compared)
    expect outcomes.map(outcome => (json.encode(outcome.change), outcome.gained))
      == [(lend_owl, 1), (raise_to(7), 1), (no_tags_at(1), 0)]
    expect outcomes[0].by_tenure.map(band => band.gained) == [1, 0, 0, 0, 0]
    expect outcomes[1].by_tenure.map(band => band.gained) == [0, 0, 0, 0, 1]

    // A sprite isn't suggested, since ada and bea have outgrown theirs.
    expect suggested_to(ann).filter(((change, _)) => change.contains("lend")) == [(lend_owl, 1)]
  })
}

test "a plan follows the cap, and applying it keeps the cap" {
  with_server(() => {
    (_, ann) = set_up_cup()
    planned = plan_for(ann, [no_tags_at(1), lend_owl, raise_to(7)], [everyone(100)])
    expect planned.written() == [lend_owl, raise_to(7)]
    expect (planned.shortfall, planned.eligible) == (1, 3)

    expect apply_together(ann, 1, planned.written()).int_at("revision") == 2
    expect ann.get("/events/1").int_at("rules.max_level") == 10
    expect ann.get("/events/1/report").int_at("total.eligible") == 3
  })
}

test "a loan that is above the cap or too low for its slot ties with the other useless changes" {
  with_server(() => {
    (_, ann) = set_up_small_cup()
    useless = [lend("owl", 11), raise_to(7), lend("owl", 4)].list()
    compared = post_comparison(ann, useless + [lend("owl", 10)])
    expect compared.int_at("outcomes.size") == 4
    for i, change in [lend("owl", 10)].list() + useless {
      expect compared.json_at("outcomes.{i}.change") == change
      expect (compared.int_at("outcomes.{i}.eligible"), compared.int_at("outcomes.{i}.gained"))
        == if i == 0 { (2, 1) } else { (1, 0) }
    }
  })
}
