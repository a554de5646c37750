import keys
import server/scenarios
import ./scenes { add_account, admin, test_keys, with_server }

with scenarios
with Keys, keys.KeyChecks = test_keys()

fn upload(characters: [Str]) -> Text { "\{\"characters\":[{characters.join(",")}]}" }

const owl: Str = `{"id":"owl","cost":3,"tags":["flier"]}`

test "the game server adds and replaces characters, and a designer can't" {
  with_server(() => {
    (game, ann) = (add_account("game", :game_server), add_account("ann", :designer))
    expect game.post("/characters", upload([owl])).int_at("saved") == 1

    dearer = `{"id":"owl","cost":4,"tags":["flier","forest"]}`
    expect game.post("/characters", upload([dearer])).int_at("saved") == 1
    expect ann.post("/characters", upload([owl])).status() == 403
    expect ann.get("/characters").json_at("items") == "[{dearer}]"
  })
}

test "an upload with a bad character saves nothing" {
  with_server(() => {
    for bad in [
      owl,
      `{"id":"elk","cost":-1,"tags":[]}`,
      `{"id":"elk","cost":1000001,"tags":[]}`,
      `{"id":"elk","cost":1,"tags":["Forest"]}`,
      `{"id":"an elk","cost":1,"tags":[]}`,
    ] {
      expect admin().post("/characters", upload([owl, bad])).status() == 400
    }

    expect admin().get("/characters").int_at("items.size") == 0
  })
}

test "a full catalog takes no new character, but its own can still change" {
  with_server(() => {
    characters = List.filled_by(max_characters, n => Character { id: "c{n}", cost: 1, tags: [] })
    expect admin().post("/characters", json.encode(Upload { characters })).status() == 200
    expect admin().post("/characters", upload([owl])).text_at("code") == "catalog_full"
    expect admin().post("/characters", upload([`{"id":"c0","cost":2,"tags":[]}`])).status() == 200
  })
}
