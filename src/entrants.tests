import keys
import server/scenarios { TestClient }
import ./games { cup_rules, set_up_cup, set_up_players, set_up_weekend }
import ./requests {
  apply, apply_together, lend, lend_owl, player, post_event, publish, raise_to, replace_rules,
  supply,
}
import ./scenes { admin, test_keys, with_server }

with scenarios
with Keys, keys.KeyChecks = test_keys()

// Such as "eligible 5: elk@1 owl@5*", where the owl is lent.
fn summary(client: TestClient, player_id: Str) -> Text {
  entrant = json.decode<Entrant>(client.get("/events/1/players/{player_id}").body)
  cost = entrant.cost else return "{entrant.status}"
  team = entrant.team else return "{entrant.status} {cost}"
  members = team.map(each => "{each.character}@{each.level}{if each.is_lent { "*" } else { "" }}")
  "{entrant.status} {cost}: {members.join(" ")}"
}

test "each player has a sample team, or the reason that there's none" {
  with_server(() => {
    (_, ann) = (set_up_players(), set_up_weekend())
    expect summary(ann, "ada") == "eligible 11: cleric@1 wolf@1 elk@1 owl@5"
    expect summary(ann, "bea") == "eligible 12: dryad@1 wolf@1 elk@1 owl@5"
    expect summary(ann, "dev") == "over_cost_limit 17"
    for id in ["cal", "eli", "fay"] { expect summary(ann, id) == "missing_characters" }
    expect ann.get("/events/1/players/nobody").status() == 404

    first = ann.get("/events/1/players?limit=4")
    second = ann.get("/events/1/players?after={first.text_at("next")}")
    expect first.int_at("items.size") == 4 and second.int_at("items.size") == 2
    expect first.json_at("items.1") == ann.get("/events/1/players/bea").body
  })
}

test "a loan raises a level, but never lowers one or gives a second copy" {
  with_server(() => {
    _ = set_up_players()
    slots = `[{"all_of":["flier"]},{"any_of":["flier","jumper"]}]`
    loans = `[{"character":"dragon","level":7}]`
    _ = post_event(admin(), "\{\"slots\":{slots},\"cost_limit\":99,\"loans\":{loans}}")
    expect summary(admin(), "ada") == "eligible 12: dragon@9 owl@5"
    expect summary(admin(), "fay") == "eligible 10: dragon@7* frog@5"
    expect summary(admin(), "dev") == "missing_characters"

    _ = supply(admin(), [player("dev", "dragon@5 frog")])
    expect summary(admin(), "dev") == "eligible 10: dragon@7* frog@1"
  })
}

test "the game server gets teams only once the event is published" {
  with_server(() => {
    (game, ann) = (set_up_players(), set_up_weekend())
    paths = ["/events/1/players", "/events/1/players/ada"]
    for path in paths { expect game.get(path).status() == 404 }
    _ = publish(ann, 1)
    for path in paths { expect game.get(path).status() == 200 }
  })
}

// ## Level caps

test "a character at the cap can play, and one above it can't" {
  with_server(() => {
    (_, ann) = set_up_cup()
    expect summary(ann, "cy") == "eligible 5: sprite@10 owl@5"
    expect summary(ann, "ada") == "over_cost_limit 7"
    for id in ["bea", "di"] { expect summary(ann, id) == "missing_characters" }

    expect apply_together(ann, 1, [lend_owl, raise_to(7)]).status() == 200
    expect summary(ann, "ada") == "eligible 7: dryad@10 owl@10"
  })
}

test "teams follow the cap as it's raised, lowered and removed" {
  with_server(() => {
    (_, ann) = set_up_cup()
    expect replace_rules(ann, 1, cup_rules("11")).status() == 200
    expect summary(ann, "ada") == "over_cost_limit 7"
    expect summary(ann, "bea") == "eligible 5: sprite@11 owl@8"
    expect summary(ann, "cy") == "eligible 5: sprite@10 owl@5"

    expect replace_rules(ann, 2, cup_rules("5")).status() == 200
    for id in ["ada", "bea", "cy", "di"] { expect summary(ann, id) == "missing_characters" }

    no_cap = if each(true, false) { cup_rules("null") } else { cup_rules(none) }
    expect replace_rules(ann, 3, no_cap).status() == 200
    expect summary(ann, "ada") == "eligible 5: sprite@30 owl@10"
    for id in ["bea", "cy"] { expect summary(ann, id).starts_with("eligible 5:") }
  })
}

test "a player can outgrow a published event" {
  with_server(() => {
    (game, ann) = set_up_cup()
    expect publish(ann, 1).status() == 200
    expect game.get("/events/1").int_at("rules.max_level") == 10
    expect summary(game, "cy") == "eligible 5: sprite@10 owl@5"

    expect supply(game, [player("cy", "sprite@11 owl@5")]).status() == 200
    expect summary(game, "cy") == "missing_characters"
    expect ann.get("/events/1/report").int_at("total.eligible") == 0
  })
}

test "a loan above the cap takes away neither a player's own copy nor an earlier loan" {
  with_server(() => {
    (_, ann) = set_up_cup()
    too_high = lend("owl", 11)
    expect apply(ann, 1, too_high).status() == 200
    expect summary(ann, "cy") == "eligible 5: sprite@10 owl@5"
    expect summary(ann, "di") == "missing_characters"

    expect apply(ann, 2, lend_owl).status() == 200 and apply(ann, 3, too_high).status() == 200
    expect summary(ann, "di") == "eligible 5: sprite@3 owl@5*"
  })
}

test "a loan doesn't bring a player's own copy down to the cap" {
  with_server(() => {
    (_, ann) = set_up_cup()
    expect apply(ann, 1, lend("sprite", 10)).status() == 200
    expect summary(ann, "ada") == "over_cost_limit 7"
    expect summary(ann, "bea") == "missing_characters"
  })
}
