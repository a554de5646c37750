import keys
import server/scenarios
import ./catalog { Holding }
import ./games {
  set_up_cup, set_up_game, set_up_grove, set_up_players, set_up_pond, set_up_small_cup,
  set_up_weekend, supply_extras, weekend_rules,
}
import ./requests {
  allow_jumpers, apply, bands, healer_at, lend, lend_owl, no_tags_at, outcomes_in, post_comparison,
  post_event, raise_to, refusal, suggested_to,
}
import ./rules { Rules, max_loans }
import ./scenes { add_account, test_keys, with_server }

with scenarios
with Keys, keys.KeyChecks = test_keys()

test "a comparison ranks the changes, and applying one admits whom it said" {
  with_server(() => {
    (_, ann) = (set_up_players(), set_up_weekend())
    lend_frog = lend("frog", 9)
    reply = post_comparison(ann, [lend_frog, allow_jumpers, lend_owl])
    outcomes = outcomes_in(reply)
    expect outcomes.map(outcome => json.encode(outcome.change))
      == [lend_owl, allow_jumpers, lend_frog]
    expect outcomes.map(outcome => (outcome.eligible, outcome.gained)) == [(5, 3), (3, 1), (2, 0)]
    expect outcomes[0].by_tenure.map(band => band.eligible) == [2, 1, 0, 1, 1]
    expect outcomes[0].by_tenure.map(band => band.gained) == [2, 0, 0, 1, 0]  // eli, fay and dev
    expect reply.json_at("baseline") == ann.get("/events/1/report").body

    expect apply(ann, reply.int_at("baseline.revision"), lend_owl).status() == 200
    expect bands(ann) == "2/3 1/1 0/0 1/1 1/1"
  })
}

test "a comparison refuses the game server, an unknown character and a tighter slot" {
  with_server(() => {
    (game, ann) = (set_up_game(), set_up_weekend())
    expect post_comparison(game, [lend_owl]).status() == 403
    for (change, code) in [
      (lend("yeti", 1), "unknown_character"),
      (`{"type":"loosen","slot":4,"to":{}}`, "unknown_slot"),
      (`{"type":"loosen","slot":0,"to":{"all_of":["flier"]}}`, "not_looser"),
    ] {
      expect post_comparison(ann, [lend_owl, change]).text_at("code") == code
    }
  })
}

test "a comparison takes 1 to 100 changes" {
  with_server(() => {
    (_, ann) = set_up_small_cup()
    for (count, status) in [(0, 400), (1, 200), (100, 200), (101, 400)] {
      expect post_comparison(ann, List.filled(count, lend_owl)).status() == status
    }
  })
}

test "a slot's only choice can be written as all_of when its level is lowered" {
  with_server(() => {
    (_, ann) = (set_up_players(), add_account("ann", :designer))
    _ = post_event(ann, `{"slots":[{"any_of":["flier"],"min_level":5}],"cost_limit":12}`)
    lower = `{"type":"loosen","slot":0,"to":{"all_of":["flier"],"min_level":4}}`
    compared = post_comparison(ann, [lower])
    expect compared.status() == 200 and compared.int_at("outcomes.0.gained") == 1  // eli
    expect apply(ann, 1, lower).status() == 200
  })
}

test "a loan that the event has no room for is neither compared nor suggested" {
  with_server(() => {
    (game, ann) = (set_up_players(), add_account("ann", :designer))
    var full = json.decode<Rules>(weekend_rules())
    full.loans = supply_extras(game, max_loans - 1)
    full.loans.push(Holding { character: "owl", level: 1 })
    expect post_event(ann, json.encode(full)).status() == 201

    // A wolf would admit cal.
    lend_wolf = lend("wolf", 1)
    for reply in [apply(ann, 1, lend_wolf), post_comparison(ann, [lend_wolf])] {
      expect refusal(reply) == "409 too_many_loans"
    }

    // Raising a loan's level needs no room.
    suggested = outcomes_in(ann.get("/events/1/suggestions"))
    loans = suggested.filter(outcome => outcome.change is :lend(_))
    expect loans.map(outcome => json.encode(outcome.change)) == [lend_owl]
    expect apply(ann, 1, lend_owl).status() == 200
  })
}

test "each outcome lists the tags that would be unknown once its change was applied" {
  with_server(() => {
    (_, ann) = set_up_pond([`{"all_of":["flier"]}`])
    slip = `{"type":"loosen","slot":0,"to":{"any_of":["flier","jumpr"]}}`
    meant = `{"type":"loosen","slot":0,"to":{"any_of":["flier","jumper"]}}`
    compared = post_comparison(ann, [slip, meant])
    expect compared.json_at("baseline.unknown_tags") == "[]"
    expect compared.json_at("outcomes.0.change.to.any_of") == `["flier","jumper"]`
    expect compared.int_at("outcomes.0.gained") == 2
    expect compared.json_at("outcomes.0.unknown_tags") == "[]"
    expect compared.int_at("outcomes.1.gained") == 0
    expect compared.json_at("outcomes.1.unknown_tags") == `["jumpr"]`

    expect apply(ann, 1, slip).status() == 200
    expect ann.get("/events/1/report").json_at("unknown_tags") == `["jumpr"]`

    // A loan leaves the tag where it is, and opening the slot drops it.
    expect post_comparison(ann, [lend_owl]).json_at("outcomes.0.unknown_tags") == `["jumpr"]`
    suggested = ann.get("/events/1/suggestions")
    expect suggested.json_at("baseline.unknown_tags") == `["jumpr"]`
    expect suggested.json_at("outcomes.0.unknown_tags") == "[]"
  })
}

test "a higher cost limit can be compared and applied, but isn't suggested" {
  with_server(() => {
    (_, ann) = set_up_grove()
    compared = post_comparison(ann, [healer_at(1), raise_to(10), raise_to(8)])
    outcomes = outcomes_in(compared)
    expect outcomes.map(outcome => (json.encode(outcome.change), outcome.gained))
      == [(raise_to(10), 1), (healer_at(1), 0), (raise_to(8), 0)]
    expect not ann.get("/events/1/suggestions?per_kind=5000").contains("raise_cost_limit")

    expect apply(ann, 1, raise_to(10)).int_at("revision") == 2
    expect ann.get("/events/1").int_at("rules.cost_limit") == 10
    bea = ann.get("/events/1/players/bea")
    expect bea.text_at("status") == "eligible" and bea.int_at("cost") == 10
  })
}

test "a cost limit can't be lowered, or raised past the maximum" {
  with_server(() => {
    (_, ann) = set_up_grove()
    for lower in [7, 0, -1] {
      expect refusal(post_comparison(ann, [raise_to(lower)])) == "400 not_looser"
      expect refusal(apply(ann, 1, raise_to(lower))) == "400 not_looser"
    }

    expect post_comparison(ann, [raise_to(12_000_001)]).status() == 400
    expect apply(ann, 1, raise_to(12_000_001)).status() == 400
    expect apply(ann, 1, raise_to(12_000_000)).int_at("revision") == 2
  })
}

test "a report, a comparison and the suggestions follow the cap" {
  with_server(() => {
    (_, ann) = set_up_cup()
    expect ann.get("/events/1/report").json_at("total")
      == `{"players":4,"eligible":1,"over_cost_limit":1,"missing_characters":2}`
    expect bands(ann) == "1/2 0/0 0/0 0/0 0/2"

    compared = post_comparison(ann, [no_tags_at(1), lend_owl, raise_to(7)])
    outcomes = outcomes_in(compared)
    expect outcomes.map(outcome => (json.encode(outcome.change), outcome.gained))
      == [(lend_owl, 1), (raise_to(7), 1), (no_tags_at(1), 0)]
    expect outcomes[0].by_tenure.map(band => band.gained) == [1, 0, 0, 0, 0]
    expect outcomes[1].by_tenure.map(band => band.gained) == [0, 0, 0, 0, 1]

    // A sprite isn't suggested, since ada and bea have outgrown theirs.
    expect suggested_to(ann).filter(((change, _)) => change.contains("lend")) == [(lend_owl, 1)]
  })
}

test "a loan that is above the cap or too low for its slot ties with the other useless changes" {
  with_server(() => {
    (_, ann) = set_up_small_cup()
    useless = [lend("owl", 11), raise_to(7), lend("owl", 4)].list()
    compared = post_comparison(ann, useless + [lend("owl", 10)])
    expect compared.int_at("outcomes.size") == 4
    for i, change in [lend("owl", 10)].list() + useless {
      expect compared.json_at("outcomes.{i}.change") == change
      expect (compared.int_at("outcomes.{i}.eligible"), compared.int_at("outcomes.{i}.gained"))
        == if i == 0 { (2, 1) } else { (1, 0) }
    }
  })
}
