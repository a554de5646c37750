import keys
import random
import tasks
import server/scenarios { Reply, TestClient }
import server/test_db
import server/two_worlds
import ./catalog { Holding }
import ./games {
  cup_rules, set_up_cup, set_up_game, set_up_grove, set_up_players, set_up_pond, set_up_small_cup,
  set_up_weekend, weekend_rules,
}
import ./requests {
  allow_jumpers, apply, apply_together, character, delete, healer_at, lend, lend_dryad, lend_owl,
  lend_yeti, post_event, publish, raise_to, refusal, replace_rules, supply_characters,
}
import ./rules { Slot, max_loans }
import ./scenes { add_account, admin, test_keys, with_server }
import ./search { max_slots }

with scenarios
with Keys, keys.KeyChecks = test_keys()

fn set_limit(client: TestClient, revision: Int, cost_limit: Int) -> Reply {
  replace_rules(client, revision, weekend_rules(cost_limit))
}

test "only the latest revision can be edited or published, and publishing is final" {
  with_server(() => {
    (_, ann) = (set_up_game(), set_up_weekend())
    expect set_limit(ann, 1, 15).int_at("revision") == 2
    expect set_limit(ann, 1, 16).text_at("code") == "stale_revision"
    expect publish(ann, 1).text_at("code") == "stale_revision"
    expect publish(ann, 2).status() == 200
    for reply in [set_limit(ann, 2, 17), publish(ann, 2), delete(ann, 2)] {
      expect refusal(reply) == "409 published"
    }

    expect ann.get("/events/1").int_at("rules.cost_limit") == 15
  })
}

test "of an edit and a publication at the same time, only one happens" {
  with_server(() => {
    (_, ann, bo) = (set_up_game(), set_up_weekend(), add_account("bo", :designer))
    statuses = tasks.map_index(2, i => {
      if i == 0 { publish(ann, 1).status() } else { set_limit(bo, 1, 99).status() }
    })

    expect statuses.sorted() == [200, 409]
    event = json.decode<Event>(ann.get("/events/1").body)
    expect (event.published_at is not none) == (statuses[0] == 200)
    expect event.rules.value.cost_limit == if statuses[0] == 200 { 12 } else { 99 }
  })
}

test "deleting a draft can't discard an edit that the caller never saw" {
  with_server(() => {
    (_, ann) = set_up_pond([`{"all_of":["flier"]}`])
    expect set_limit(ann, 1, 15).int_at("revision") == 2
    expect refusal(delete(ann, 1)) == "409 stale_revision"
    for query in ["", "?revision=", "?revision=x", "?revision=2.5"] {
      for id in [1, 99] { expect ann.delete("/events/{id}{query}").status() == 400 }
    }

    expect ann.get("/events/1").int_at("revision") == 2
    expect delete(ann, 2).status() == 204
    expect delete(ann, 2).status() == 404
  })
}

test "no write to a draft goes ahead at any revision but the latest" {
  with_server(() => {
    (_, ann) = (set_up_game(), set_up_weekend())
    for latest in 1..=3 {
      draft = ann.get("/events/1").body
      for named in -1..=4 {
        if named == latest { continue }
        for reply in [
          set_limit(ann, named, 1),
          apply(ann, named, lend_owl),
          apply_together(ann, named, [lend_owl, lend_owl]),
          publish(ann, named),
          delete(ann, named),
        ] {
          expect refusal(reply) == "409 stale_revision"
        }
      }

      expect ann.get("/events/1").body == draft
      expect set_limit(ann, latest, 20 + latest).status() == 200
    }
  })
}

test "of an edit and a deletion at the same time, only one happens" {
  with_server(() => {
    (ann, bo, editor) = (set_up_weekend(), add_account("bo", :designer), each(0, 1))
    statuses = tasks.map_index(2, i => {
      if i == editor { set_limit(bo, 1, 99).status() } else { delete(ann, 1).status() }
    })

    (edited, deleted, event) = (statuses[editor], statuses[1 - editor], ann.get("/events/1"))
    if edited == 200 {
      expect deleted == 409 and event.int_at("rules.cost_limit") == 99
    } else {
      expect (edited, deleted, event.status()) == (404, 204, 404)
    }
  })
}

test "a published event isn't deleted, whichever revision is named" {
  with_server(() => {
    (_, ann) = set_up_pond([`{"all_of":["flier"]}`])
    expect publish(ann, 1).status() == 200
    for revision in [1, 7] { expect refusal(delete(ann, revision)) == "409 published" }
    expect ann.delete("/events/1").status() == 400
  })
}

test "a draft may have misspelled tags, but it isn't published with them" {
  with_server(() => {
    slots = [`{"any_of":["jumpr","flier"]}`, `{"all_of":["forrest"],"any_of":["jumpr","healr"]}`]
    (game, ann) = set_up_pond(slots, cost_limit: 20)
    draft = ann.get("/events/1").body
    expect ann.get("/events/1/report").json_at("unknown_tags") == `["forrest","healr","jumpr"]`
    expect refusal(publish(ann, 2)) == "409 stale_revision"

    refused = publish(ann, 1)
    expect refusal(refused) == "409 unknown_tag"
    expect refused.text_at("error") == "no character has these tags: forrest, healr, jumpr"
    expect ann.get("/events/1").body == draft and game.get("/events/1").status() == 404
  })
}

test "publishing waits for a tag's first character, and outlasts its last" {
  with_server(() => {
    (game, ann) = set_up_pond([`{"all_of":["swimmer"]}`])
    expect refusal(publish(ann, 1)) == "409 unknown_tag"
    supply_characters(game, [character("seal", 3, "swimmer")])
    expect publish(ann, 1).status() == 200

    supply_characters(game, [character("seal", 3)])
    expect game.get("/events/1").status() == 200 and game.get("/events/1/players").status() == 200
    expect ann.get("/events/1/report").json_at("unknown_tags") == `["swimmer"]`
    expect refusal(publish(ann, 1)) == "409 published"
  })
}

test "an unknown tag in either list of any slot stops a draft being published, until it's mended" {
  with_server(() => {
    (_, ann) = set_up_pond(["\{}"])
    sound = List.filled(max_slots, Slot { all_of: ["flier"], any_of: ["jumper"] })
    for n in 0..2 * max_slots {
      var slots = sound
      edit listed = if n % 2 == 0 { slots[n / 2].all_of } else { slots[n / 2].any_of }
      listed.push("slip_{n}")
      id = post_event(ann, json.encode(Rules { slots, cost_limit: 5 })).int_at("id")
      refused = publish(ann, 1, id)
      expect refusal(refused) == "409 unknown_tag" and refused.contains("slip_{n}")

      mended = json.encode(Rules { slots: sound, cost_limit: 5 })
      expect replace_rules(ann, 1, mended, id).status() == 200
      expect publish(ann, 2, id).status() == 200
    }
  })
}

test "a refusal names every unknown tag, even if there are as many as a draft can hold" {
  with_server(() => {
    slips: List<Tag> = List.filled_by(max_slots * 32, n => Tag(n.zero_pad(32)))
    slots =
      slips.chunks(32).map(chunk => Slot { all_of: copy chunk[..16], any_of: copy chunk[16..] })
    expect post_event(admin(), json.encode(Rules { slots, cost_limit: 5 })).status() == 201
    expect publish(admin(), 1).text_at("error").contains(slips.join(", "))
  })
}

test "a draft that is published as its tag is taken away is either published or left as it was" {
  with_server(() => {
    (game, ann) = set_up_pond([`{"all_of":["flier"]}`])
    publisher = each(0, 1)
    tasks.each_index(2, task => {
      if task != publisher { return supply_characters(game, [character("owl", 9)]) }

      reply = publish(ann, 1)
      if reply.status() != 200 { expect refusal(reply) == "409 unknown_tag" }
      expect game.get("/events/1").status() == if reply.status() == 200 { 200 } else { 404 }
    })
  })
}

test "the game server sees only published events, and changes none" {
  with_server(() => {
    (game, ann) = (set_up_game(), set_up_weekend())
    expect game.get("/events/1").status() == 404 and game.get("/events").int_at("items.size") == 0
    expect post_event(game, weekend_rules()).status() == 403
    for reply in [
      set_limit(game, 1, 9),
      publish(game, 1),
      delete(game, 1),
      game.delete("/events/1"),
    ] {
      expect reply.status() == 403
    }

    expect publish(ann, 1).status() == 200
    expect game.get("/events").json_at("items") == "[{game.get("/events/1").body}]"
  })
}

test "rules that make no sense are refused" {
  with_server(() => {
    (elk, _) = (`{"character":"elk","level":1}`, set_up_game())
    bad_rules: List<Text> = [
      `{"slots":[],"cost_limit":5}`,
      `{"slots":[{},{},{},{},{},{},{},{},{},{},{},{},{}],"cost_limit":5}`,
      `{"slots":[{}],"cost_limit":-1}`,
      `{"slots":[{"tags":["healer"]}],"cost_limit":5}`,
      `{"slots":[{}],"cost_limit":5,"loans":[{"character":"yeti","level":1}]}`,
      "\{\"slots\":[\{}],\"cost_limit\":5,\"loans\":[{elk},{elk}]}",
    ]

    for bad in bad_rules { expect post_event(admin(), bad).status() == 400 }
  })
}

test "an event's name has 1 to 200 characters, however many bytes those take" {
  with_server(() => {
    (_, ann) = set_up_small_cup()
    for (size, status) in [(200, 201), (201, 400), (0, 400)] {
      expect post_event(ann, cup_rules("10"), "é".repeat(size)).status() == status
    }
  })
}

test "a cap is shown only if there is one, and only a replacement alters or removes it" {
  with_server(() => {
    (_, ann) = set_up_cup()
    expect apply_together(ann, 1, [healer_at(1), lend_owl, raise_to(7)]).status() == 200
    expect ann.get("/events/1").int_at("rules.max_level") == 10
    expect replace_rules(ann, 2, cup_rules("1000000")).status() == 200
    expect ann.get("/events").int_at("items.0.rules.max_level") == 1_000_000

    no_cap = if each(true, false) { cup_rules("null") } else { cup_rules(none) }
    expect replace_rules(ann, 3, no_cap).status() == 200 and post_event(ann, no_cap).status() == 201
    for path in ["/events", "/events/1"] { expect not ann.get(path).contains("max_level") }
  })
}

test "a cap has to be a level, and no lower than any slot's" {
  with_server(() => {
    (_, ann) = set_up_cup()
    saved = ann.get("/events").body
    for bad in ["0", "-1", "1000001", "2.5", "10.5", `"10"`, "true", "[]"] {
      expect post_event(ann, cup_rules(bad)).status() == 400
      expect replace_rules(ann, 1, cup_rules(bad)).status() == 400
    }

    expect refusal(post_event(ann, cup_rules("4"))) == "400 impossible_slot"
    expect refusal(replace_rules(ann, 1, cup_rules("4"))) == "400 impossible_slot"
    expect refusal(replace_rules(ann, 2, cup_rules("4"))) == "409 stale_revision"
    expect ann.get("/events").body == saved

    expect replace_rules(ann, 1, cup_rules("5")).int_at("revision") == 2
    expect post_event(ann, `{"slots":[{}],"cost_limit":6,"max_level":1}`).status() == 201
  })
}

// The rookie cup's rules, with each of these characters lent at its level.
fn cup_lending(lent: [(Str, Int)]) -> Rules {
  loans = lent.map(((id, level)) => Holding { character: id, level })
  Rules { ..json.decode<Rules>(cup_rules("10")), loans }
}

test "a draft that lends a character above its cap isn't published until the loan is mended" {
  with_server(() => {
    (game, ann) = set_up_cup()
    expect post_event(ann, json.encode(cup_lending([("owl", 11)]))).int_at("id") == 2
    expect ann.get("/events/2/players/di").text_at("status") == "missing_characters"

    draft = ann.get("/events/2").body
    refused = publish(ann, 1, id: 2)
    expect refusal(refused) == "409 loan_above_cap" and refused.text_at("error").contains("owl")
    expect ann.get("/events/2").body == draft and game.get("/events/2").status() == 404

    expect apply(ann, 1, lend("owl", 10), id: 2).int_at("revision") == 2
    expect publish(ann, 2, id: 2).status() == 200
    expect game.get("/events/2").json_at("rules.loans") == `[{"character":"owl","level":10}]`
    di = game.get("/events/2/players/di")
    expect di.text_at("status") == "eligible" and di.int_at("cost") == 5
  })
}

test "a loan above the cap is the last reason not to publish, and with no cap it's none" {
  with_server(() => {
    (_, ann) = set_up_cup()
    capped = cup_lending([("owl", 11), ("sprite", 12)])
    misspelled = json.encode(capped).replace("flier", "flyer")
    uncapped = json.encode(Rules { ..copy capped, max_level: none })
    for draft in [json.encode(capped), misspelled, uncapped] {
      expect post_event(ann, draft).status() == 201
    }

    refused = publish(ann, 1, id: 2)
    expect refusal(refused) == "409 loan_above_cap"
    expect refused.text_at("error").contains("owl, sprite")
    expect refusal(publish(ann, 2, id: 2)) == "409 stale_revision"
    expect refusal(publish(ann, 1, id: 3)) == "409 unknown_tag"
    expect publish(ann, 1, id: 4).status() == 200

    expect replace_rules(ann, 1, json.encode(capped)).status() == 200
    expect refusal(publish(ann, 2)) == "409 loan_above_cap"
  })
}

test "a refusal names the characters that are lent above the cap, in the order of their loans" {
  with_server(() => {
    (_, ann) = set_up_small_cup()
    sprite = ("sprite", 12)
    owl = ("owl", 11)
    for (lent, named) in [([sprite, owl], "sprite, owl"), ([owl, sprite], "owl, sprite")] {
      refused = publish(ann, 1, post_event(ann, json.encode(cup_lending(lent))).int_at("id"))
      expect refusal(refused) == "409 loan_above_cap"
      expect refused.text_at("error") == "these characters are lent above max_level: {named}"
    }
  })
}

test "a replacement is refused for a missing event, a slot, an unknown loan, and then a repeat" {
  with_server(() => {
    (_, ann) = set_up_small_cup()
    owl = ("owl", 5)
    yeti = ("yeti", 5)
    too_low = Rules { ..cup_lending([yeti]), max_level: 4 }
    for (rules, expected) in [
      (too_low, "400 impossible_slot"),
      (cup_lending([owl, owl, yeti]), "400 unknown_character"),
      (cup_lending([owl, owl]), "400 duplicate"),
    ] {
      expect refusal(replace_rules(ann, 1, json.encode(rules))) == expected
    }

    expect replace_rules(ann, 1, cup_rules("4"), id: 99).status() == 404
    expect ann.get("/events/1").int_at("revision") == 1
  })
}

test "a draft is published just if no loan is above its cap, and a refusal names just those" {
  with_server(() => {
    ids = List.filled_by(max_loans, n => n.zero_pad(64))
    supply_characters(admin(), ids.map(id => character(id, 1)))

    // Every loan is above the first cap, so that refusal is as long as one can be.
    var rng = random.new(10), published = 0
    for cap in 1..=30 {
      lent = ids.filter(_ => rng.below(cap) == 0)
      loans = lent.map(id => Holding { character: id, level: 2 + rng.below(25) })
      drawn = Rules { slots: [Slot {}], cost_limit: 1, max_level: cap, loans }
      id = post_event(admin(), json.encode(drawn)).int_at("id")
      reply = publish(admin(), 1, id)

      above = loans.filter(loan => loan.level > cap).map(loan => Text(loan.character))
      expect admin().get("/events/{id}").contains("published_at") == above.is_empty()
      if above.is_empty() {
        published += 1
      } else {
        expect refusal(reply) == "409 loan_above_cap"
        expect ids.filter(each => reply.body.contains(each)) == above
      }
    }

    expect 5 <= published <= 25  // Both answers were tried often.
  })
}

test "an event that was saved before there were caps has none" {
  with_server(() => {
    saved = `{"slots":[{"all_of":[],"any_of":[],"min_level":30}],"cost_limit":6,"loans":[]}`
    (_, ann) = set_up_cup()
    with db.Pool = db.new_pool(), db.Db = test_db.of_scene() {
      expect db.execute(
        db.unchecked("insert into event (name, rules) values ('Old', {saved}::text::jsonb)")
      ) == 1
    }

    expect ann.get("/events/2").json_at("rules") == saved
    expect ann.get("/events/2/players/ada").int_at("team.0.level") == 30
  })
}

test "a retry doesn't draft twice, even if a reply is lost" {
  with_server(() => {
    client = admin().with_header("idempotency-key", "k")
    _ = simulate(only: [:lost_reply], () => post_event(client, weekend_rules()))
    id = post_event(client, weekend_rules()).int_at("id")
    expect delete(admin(), 1, id).status() == 204
    expect admin().get("/events").int_at("items.size") == 0
  })
}

test "a designer applies a loan or a loosening to a draft" {
  with_server(() => {
    (game, ann) = (set_up_game(), set_up_weekend())
    for (change, code) in [
      (lend("yeti", 1), "unknown_character"),
      (`{"type":"loosen","slot":4,"to":{}}`, "unknown_slot"),
      (`{"type":"loosen","slot":0,"to":{"min_level":2}}`, "not_looser"),
    ] {
      expect apply(ann, 1, change).text_at("code") == code
    }

    expect apply(game, 1, lend_owl).status() == 403
    expect apply(ann, 1, lend_owl).int_at("revision") == 2
    expect apply(ann, 1, allow_jumpers).text_at("code") == "stale_revision"
    expect apply(ann, 2, allow_jumpers).int_at("revision") == 3
    expect publish(ann, 3).status() == 200
    expect apply(ann, 3, lend_owl).text_at("code") == "published"

    event = game.get("/events/1")
    expect event.json_at("rules.loans") == `[{"character":"owl","level":5}]`
    expect event.json_at("rules.slots.3.any_of") == `["flier","jumper"]`
  })
}

test "several changes are saved as one revision" {
  with_server(() => {
    (game, ann) = set_up_grove()
    changes = [healer_at(1), raise_to(10), lend_owl]
    expect apply_together(game, 1, changes).status() == 403
    expect apply_together(ann, 1, changes).int_at("revision") == 2
    expect json.decode<Rules>(ann.get("/events/1").json_at("rules")) == Rules {
      slots: [Slot { all_of: ["healer"] }, Slot { all_of: ["flier"], min_level: 5 }],
      cost_limit: 10,
      loans: [Holding { character: "owl", level: 5 }],
    }

    expect publish(ann, 2).status() == 200
    expect refusal(apply_together(ann, 1, [lend_yeti, lend_yeti])) == "409 published"
  })
}

test "if any of several changes is refused, or two are alternatives, none is saved" {
  with_server(() => {
    (_, ann) = set_up_grove()
    draft = ann.get("/events/1").body
    lower_owl = lend("owl", 4)
    refused: List<(List<Text>, Text)> = [
      ([lend_owl, healer_at(2), healer_at(1)], "400 conflicting_changes"),
      ([healer_at(1), lend_owl, healer_at(2)], "400 conflicting_changes"),
      ([raise_to(10), raise_to(10)], "400 conflicting_changes"),
      ([raise_to(10), raise_to(9)], "400 conflicting_changes"),
      ([lend_owl, lower_owl], "400 conflicting_changes"),
      ([healer_at(2), healer_at(1), lend_yeti], "400 unknown_character"),
      ([lend_yeti, raise_to(7)], "400 unknown_character"),
      ([raise_to(7), lend_yeti], "400 not_looser"),
      ([lend_owl, lend_owl, allow_jumpers], "400 unknown_slot"),
    ]

    for (changes, expected) in refused {
      expect refusal(apply_together(ann, 1, changes)) == expected
    }

    expect ann.get("/events/1").body == draft
  })
}

test "a body has either one change, or a list of 1 to 10" {
  with_server(() => {
    (_, ann) = set_up_grove()
    draft = ann.get("/events/1").body
    for fields in [
      "",
      `,"changes":[]`,
      `,"change":OWL,"changes":[OWL]`,
      `,"change":OWL,"changes":[]`,
      `,"change":null,"changes":[OWL]`,
      `,"changes":[OWL,OWL,OWL,OWL,OWL,OWL,OWL,OWL,OWL,OWL,OWL]`,
    ] {
      body = "\{\"revision\":1{fields.replace("OWL", lend_owl)}}"
      for id in [1, 99] {
        expect ann.post("/events/{id}/changes", body).status() == 400
      }
    }

    expect ann.get("/events/1").body == draft
  })
}

test "loans that each have room are refused if together they don't, after every other refusal" {
  with_server(() => {
    (_, ann) = set_up_grove(extras: 99)
    draft = ann.get("/events/1").body
    expect refusal(apply_together(ann, 1, [lend_dryad, lend_owl])) == "409 too_many_loans"
    expect refusal(apply_together(ann, 1, [lend_dryad, lend_owl, lend_owl]))
      == "400 conflicting_changes"
    expect refusal(apply_together(ann, 1, [lend_dryad, lend_owl, lend_yeti]))
      == "400 unknown_character"
    expect ann.get("/events/1").body == draft

    // Raising a loan's level needs no room.
    higher = lend("c7", 2)
    expect apply_together(ann, 1, [lend_owl, higher]).int_at("revision") == 2
    expect ann.get("/events/1").int_at("rules.loans.size") == 100

    // Now the dryad has no room even by itself, which comes before alternatives.
    expect refusal(apply_together(ann, 2, [lend_dryad, lend_dryad])) == "409 too_many_loans"
  })
}

test "of two sets of changes that are applied at the same time, one is saved whole" {
  with_server(() => {
    (_, ann) = set_up_grove()
    loans = [lend_owl, lend_dryad]
    statuses =
      tasks.map_index(2, i => apply_together(ann, 1, [raise_to(10 + i), loans[i]]).status())
    expect statuses.sorted() == [200, 409]

    (event, winner) = (ann.get("/events/1"), if statuses[0] == 200 { 0 } else { 1 })
    expect event.int_at("revision") == 2 and event.int_at("rules.cost_limit") == 10 + winner
    expect event.int_at("rules.loans.size") == 1
    expect event.text_at("rules.loans.0.character") == ["owl", "dryad"][winner]
  })
}

test "the database itself refuses to change or delete a published event" {
  with_server(() => {
    (_, ann) = (set_up_game(), set_up_weekend())
    expect publish(ann, 1).status() == 200
    with db.Pool = db.new_pool(), db.Db = test_db.of_scene() {
      expect db.execute(db.unchecked("update event set name = 'x'")) fails error.Error {
        status: 500,
        ..,
      }

      expect db.execute(db.unchecked("delete from event")) fails error.Error { status: 500, .. }

      expect post_event(admin(), weekend_rules()).status() == 201
      expect db.execute(db.unchecked("delete from event where published_at is null")) == 1
    }
  })
}

test "the database itself refuses an edit that keeps its revision, or is published unseen" {
  with_server(() => {
    ann = set_up_weekend()
    with db.Pool = db.new_pool(), db.Db = test_db.of_scene() {
      for edit_made in [
        "name = 'x'",
        "rules = jsonb_set(rules, array['cost_limit'], '1')",
        "revision = 0",
        "name = 'x', revision = 2, published_at = now()",
      ] {
        expect db.execute(db.unchecked("update event set {edit_made}")) fails error.Error {
          status: 500,
          ..,
        }
      }

      expect db.execute(db.unchecked("update event set name = 'x', revision = 2")) == 1
    }

    expect publish(ann, 1).text_at("code") == "stale_revision"
  })
}

test "no reply to the game server depends on a draft" {
  set_time_limit(5m)
  two_worlds.run(with_server, worlds => {
    (game, ann) = (set_up_players(), set_up_weekend())
    expect publish(ann, 1).status() == 200
    _ = worlds.secretly(owner: ann, outsiders: [game], () => post_event(ann, weekend_rules(99)))
    _ = replace_rules(game, 1, weekend_rules(), id: 2)
    _ = apply(game, 1, lend_owl, id: 2)
    _ = delete(game, 1, id: 2)
    worlds.also_get(["/events?limit=1", "/events/2/players/ada", "/events/2/players/nobody"])
  })
}
