import keys
import server/scenarios { TestClient }
import ./scenes { admin, post_event, set_up_players, set_up_weekend, test_keys, with_server }

with scenarios
with Keys, keys.KeyChecks = test_keys()

// Such as "eligible 5: elk@1 owl@5*", where the owl is lent.
fn summary(client: TestClient, player_id: Str) -> Text {
  entrant = json.decode<Entrant>(client.get("/events/1/players/{player_id}").body)
  cost = entrant.cost else return "{entrant.status}"
  team = entrant.team else return "{entrant.status} {cost}"
  members = team.map(each => "{each.character}@{each.level}{if each.is_lent { "*" } else { "" }}")
  "{entrant.status} {cost}: {members.join(" ")}"
}

test "each player has a sample team, or the reason that there's none" {
  with_server(() => {
    (_, ann) = (set_up_players(), set_up_weekend())
    expect summary(ann, "ada") == "eligible 11: cleric@1 wolf@1 elk@1 owl@5"
    expect summary(ann, "bea") == "eligible 12: dryad@1 wolf@1 elk@1 owl@5"
    expect summary(ann, "dev") == "over_cost_limit 17"
    for id in ["cal", "eli", "fay"] { expect summary(ann, id) == "missing_characters" }
    expect ann.get("/events/1/players/nobody").status() == 404

    first = ann.get("/events/1/players?limit=4")
    second = ann.get("/events/1/players?after={first.text_at("next")}")
    expect first.int_at("items.size") == 4 and second.int_at("items.size") == 2
    expect first.json_at("items.1") == ann.get("/events/1/players/bea").body
  })
}

test "a loan raises a level, but never lowers one or gives a second copy" {
  with_server(() => {
    _ = set_up_players()
    slots = `[{"all_of":["flier"]},{"any_of":["flier","jumper"]}]`
    loans = `[{"character":"dragon","level":7}]`
    _ = post_event(admin(), "\{\"slots\":{slots},\"cost_limit\":99,\"loans\":{loans}}")
    expect summary(admin(), "ada") == "eligible 12: dragon@9 owl@5"
    expect summary(admin(), "fay") == "eligible 10: dragon@7* frog@5"
    expect summary(admin(), "dev") == "missing_characters"

    _ = scenes.supply(admin(), [scenes.player("dev", "dragon@5 frog")])
    expect summary(admin(), "dev") == "eligible 10: dragon@7* frog@1"
  })
}

test "the game server gets teams only once the event is published" {
  with_server(() => {
    (game, ann) = (set_up_players(), set_up_weekend())
    paths = ["/events/1/players", "/events/1/players/ada"]
    for path in paths { expect game.get(path).status() == 404 }
    _ = ann.post("/events/1/publish", `{"revision":1}`)
    for path in paths { expect game.get(path).status() == 200 }
  })
}
