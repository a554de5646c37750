import error
import json { Json }
import random
import sql
import server/access_test { Customer }
import server/scenarios { Reply, TestClient, anonymous }
import server/test_db
import ./catalog { Character, Holding }
import ./games { set_up_players, weekend_rules }
import ./model { Person, Tally, World, draw_changes, draw_goals, draw_listed, draw_world, fits }
import ./requests {
  allow_jumpers, apply, apply_together, delete, everyone, first_week, lend_owl, player,
  post_comparison, post_event, post_plan, publish, refusal, replace_rules, supply,
  supply_characters,
}
import ./scenes { add_account, admin, post_account, test_keys, with_server, with_token }

with scenarios
with Keys, KeyChecks = test_keys()

test "the server doesn't start unless ADMIN_TOKEN has 16 bytes, and its error names that setting" {
  var given: List<(Str, [u8])> = [("DATABASE_URL", "".bytes)]
  if each(false, true) { given.push(("ADMIN_TOKEN", "just 15 bytes..".bytes)) }
  with Keys, KeyChecks = keys.FakeKeys.with_keys(given) {
    test_db.run(main, database.Migrations.steps, autostart: false, scene: () => {
      ended = scenarios.run_command("")
      expect ended.exit_code == 2 and ended.stderr.contains("ADMIN_TOKEN")
    })
  }
}

test "an account has a name of 1 to 100 characters and a role, and a missing one gets no token" {
  with_server(() => {
    for (size, status) in [(100, 201), (101, 400), (0, 400)] {
      expect post_account("é".repeat(size), "designer").status() == status
    }

    expect post_account("pat", "player").status() == 400
    expect admin().post("/accounts/99/token", "").status() == 404
  })
}

test "only admins hand out tokens, and a new token ends the last one" {
  with_server(() => {
    ann = add_account("ann", :designer)
    expect ann.get("/characters").status() == 200
    expect anonymous().get("/characters").status() == 401
    expect ann.post("/accounts", `{"name":"bo","role":"admin"}`).status() == 403
    expect ann.post("/accounts/2/token", "").status() == 403
    expect admin().post("/accounts/2/token", "").status() == 201
    expect ann.get("/characters").status() == 401
  })
}

test "the first admin is issued no token, since that couldn't end ADMIN_TOKEN" {
  with_server(() => {
    reply = admin().post("/accounts/1/token", "")
    expect refusal(reply) == "409 token_is_a_setting"
    expect admin().get("/characters").status() == 200
  })
}

test "whichever accounts ask for new tokens, each is left with just one that works" {
  with_server(() => {
    var held: List<List<TestClient>> = [[admin()]]
    for role in Role.all { held.push([add_account("{role}", role)]) }
    for _ in 0..2 {
      for n in 0..held.size {
        reply = admin().post("/accounts/{n + 1}/token", "")
        if reply.status() == 201 { held[n].push(with_token("{n + 1}", reply.text_at("token"))) }
        for clients in held {
          for i, client in clients {
            expect client.get("/characters").status()
              == if i == clients.size - 1 { 200 } else { 401 }
          }
        }
      }
    }

    expect held[1..].all(clients => clients.size == 3)
  })
}

test "an upgrade ends a token that the first admin was issued, and no other" {
  issued: [Sql] = [
    "update account set token_hash = sha256('first')",
    "insert into account (name, role, token_hash) values ('bo', 'admin', sha256('second'))",
  ]

  test_db.run(main, database.Migrations.steps[..9], inserts: issued, scene: () => {
    expect with_token("first", "first").get("/characters").status() == 401
    expect with_token("bo", "second").get("/characters").status() == 200
    expect admin().get("/characters").status() == 200
  })
}

// The migrations of the last build that knew nothing of caps.
type BeforeCaps {}
BeforeCaps is db.Schema { steps = copy database.Migrations.steps[..10] }

test "an upgrade keeps every event as it was, and a build from before caps then can't start" {
  saved: [Sql] = [
    `insert into event (name, rules, published_at) values ('Cup', '{"slots":[{}],"cost_limit":6,"max_level":10,"loans":[{"character":"owl","level":11}]}', now())`,
    `insert into event (name, rules) values ('Next cup', '{"slots":[{}],"cost_limit":6,"max_level":10}')`,
  ]

  test_db.run(main, BeforeCaps.steps, inserts: saved, scene: () => {
    (published, draft) = (admin().get("/events/1"), admin().get("/events/2"))
    expect published.json_at("rules.loans") == `[{"character":"owl","level":11}]`
    expect refusal(publish(admin(), 1)) == "409 published"
    expect draft.int_at("revision") == 1 and draft.int_at("rules.max_level") == 10

    var opened = test_db.of_scene()
    expect opened.migrate<BeforeCaps>() fails error.Error { status: 500, .. }
    opened.migrate<database.Migrations>()

    scenarios.start([])
    expect admin().get("/events").json_at("items") == "[{published.body},{draft.body}]"
  })
}

// This finds the routes by itself, so it covers any that are added later.
test "on every route, a role changes only its own tables" {
  set_time_limit(5m)
  access_test.run(with_server, set_up_roles, [:shared("/*")], read_rows: test_db.rows)
}

fn set_up_roles(name: Str) -> Customer {
  (game, designer) = (set_up_players(), add_account(name, :designer))
  loans = `[{"character":"elk","level":1},{"character":"frog","level":1}]`
  rules = weekend_rules().replace(`"cost_limit"`, "\"loans\":{loans},\"cost_limit\"")
  for is_published in [true, false] {
    id = post_event(designer, rules).int_at("id")
    for reply in [
      replace_rules(designer, 1, rules, id, name),
      post_comparison(designer, [lend_owl, allow_jumpers], id),
      post_plan(designer, [lend_owl, allow_jumpers], [everyone(50), first_week(50)], id),
      apply(designer, 2, lend_owl, id),
    ] {
      expect reply.status() == 200
    }

    if is_published { expect publish(designer, 3, id).status() == 200 }
  }

  unwanted = post_event(designer, rules).int_at("id")
  expect delete(designer, 1, unwanted).status() == 204

  Customer {
    people: [designer, game],
    staff: [admin()],
    staff_only: ["/accounts/*"],
    never_changes: [
      ([designer, game], "select account::text from account"),
      ([designer], "select game_character::text from game_character"),
      ([designer], "select player::text from player"),
      ([game], "select event::text from event"),
    ],
  }
}

// ## The whole service against the slow model
// This covers what the proofs can't see: the SQL, the JSON, and what each route passes on.

fn each_as_json<T: Json>(values: [T]) -> List<Text> { values.map(value => json.encode(value)) }

// Replaces the last world's players, and returns the id of a new draft.
fn upload(world: World) -> Int {
  supply_characters(admin(), each_as_json(world.characters))
  profiles = List.filled_by(world.people.size, n => {
    owned = world.people[n].owned.map(holding => "{holding.character}@{holding.level}")
    player("p{n}", owned.join(" "), "{world.people[n].joined_on()}")
  })

  expect supply(admin(), profiles).status() == 200
  post_event(admin(), json.encode(world.rules)).int_at("id")
}

fn expect_report(report: Reply, world: World) {
  expect report.json_at("unknown_tags") == json.encode(world.unknown_tags())
  for band, tally in world.by_tenure() {
    expect tally == Tally {
      eligible: report.int_at("by_tenure.{band}.eligible"),
      over_cost_limit: report.int_at("by_tenure.{band}.over_cost_limit"),
      missing_characters: report.int_at("by_tenure.{band}.missing_characters"),
    }
  }
}

fn expect_best_is_first(suggested: Reply, world: World) {
  most = world.most_after_one_change()
  if most == world.count_eligible() {
    expect suggested.int_at("outcomes.size") == 0
  } else {
    expect suggested.int_at("outcomes.0.eligible") == most
  }
}

fn expect_entrant(entrant: Reply, world: World, person: Person) {
  cost = world.lowest_cost(person) else {
    expect entrant.text_at("status") == "missing_characters"
    return
  }

  expect entrant.int_at("cost") == cost
  if cost > world.rules.cost_limit {
    expect entrant.text_at("status") == "over_cost_limit"
    return
  }

  expect entrant.text_at("status") == "eligible"
  ids = List.filled_by(entrant.int_at("team.size"), i => entrant.text_at("team.{i}.character"))
  expect Set.of(ids).size == ids.size and ids.size == world.rules.slots.size
  expect ids.sum(id => world.character(id).cost) == cost
  for i, id in ids {
    shown = Holding { character: id, level: entrant.int_at("team.{i}.level") }
    expect fits(world.rules.slots[i], world.character(id), shown.level)
    expect person.owned.has(shown) or world.rules.loans.has(shown)
    expect entrant.json_at("team.{i}.is_lent") == "{not person.owned.has(shown)}"
  }
}

test "reports, teams and the best change agree with the slow model, from upload to reply" {
  with_server(() => {
    is_capped = each(false, true)
    var rng = random.new(5), useful = 0, supplied = Map<Text, Character>()
    for _ in 0..40 {
      var world = draw_world(edit rng, is_capped)
      tried = draw_changes(edit rng, world)

      // No character is removed, so those of earlier games are still in the catalog.
      for character in world.characters { supplied[character.id] = character }
      world.characters = supplied.values()

      id = upload(world)
      expect_report(admin().get("/events/{id}/report"), world)
      expect_best_is_first(admin().get("/events/{id}/suggestions?per_kind=1"), world)

      best = tried.min_by(change => -world.after(change).count_eligible()) else continue
      changed = world.after(best)
      compared = post_comparison(admin(), each_as_json(tried), id)
      expect compared.json_at("outcomes.0.change") == json.encode(best)
      expect compared.json_at("outcomes.0.unknown_tags") == json.encode(changed.unknown_tags())
      for band, tally in changed.by_tenure() {
        expect compared.int_at("outcomes.0.by_tenure.{band}.eligible") == tally.eligible
      }

      expect apply(admin(), 1, json.encode(best), id).status() == 200
      expect_report(admin().get("/events/{id}/report"), changed)
      for n, person in changed.people {
        expect_entrant(admin().get("/events/{id}/players/p{n}"), changed, person)
      }

      if changed.count_eligible() > world.count_eligible() { useful += 1 }
    }

    expect useful >= 10
  })
}

test "plans agree with the slow model, and so does the report once one is applied" {
  with_server(() => {
    is_capped = each(false, true)
    var rng = random.new(6), of_several = 0
    for _ in 0..60 {
      world = draw_world(edit rng, is_capped)
      (listed, goals) = (draw_listed(edit rng, world), draw_goals(edit rng))
      best = world.best_plan(listed, goals)
      changed = world.after_all(best)

      id = upload(world)
      reply = post_plan(admin(), each_as_json(listed), each_as_json(goals), id)
      expect reply.json_at("baseline") == admin().get("/events/{id}/report").body
      expect reply.json_at("plan.changes") == json.encode(best)
      expect reply.int_at("plan.shortfall") == changed.shortfall(goals)
      expect reply.int_at("plan.gained") == changed.count_eligible() - world.count_eligible()
      if best.is_empty() { continue }

      expect apply_together(admin(), 1, each_as_json(best), id).status() == 200
      report = admin().get("/events/{id}/report")
      expect reply.int_at("plan.eligible") == report.int_at("total.eligible")
      expect reply.json_at("plan.unknown_tags") == report.json_at("unknown_tags")
      for band, tally in changed.by_tenure() {
        expect reply.int_at("plan.by_tenure.{band}.eligible") == tally.eligible
        expect report.int_at("by_tenure.{band}.eligible") == tally.eligible
      }

      if best.size > 1 { of_several += 1 }
    }

    expect of_several >= 5
  })
}
