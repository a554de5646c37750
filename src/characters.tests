import keys
import server/scenarios
import ./games { supply_extras }
import ./requests { character, post_characters }
import ./scenes { add_account, admin, test_keys, with_server }

with scenarios
with Keys, keys.KeyChecks = test_keys()

const owl: Text = character("owl", 3, "flier")

test "the game server adds and replaces characters, and a designer can't" {
  with_server(() => {
    (game, ann) = (add_account("game", :game_server), add_account("ann", :designer))
    expect post_characters(game, [owl]).int_at("saved") == 1

    dearer = character("owl", 4, "flier forest")
    expect post_characters(game, [dearer]).int_at("saved") == 1
    expect post_characters(ann, [owl]).status() == 403
    expect ann.get("/characters").json_at("items") == "[{dearer}]"
  })
}

test "an upload with a bad character saves nothing" {
  with_server(() => {
    for bad in [
      owl,
      character("elk", -1),
      character("elk", 1000001),
      character("elk", 1, "Forest"),
      character("an elk", 1),
    ] {
      expect post_characters(admin(), [owl, bad]).status() == 400
    }

    expect admin().get("/characters").int_at("items.size") == 0
  })
}

test "a full catalog takes no new character, but its own can still change" {
  with_server(() => {
    _ = supply_extras(admin(), max_characters)
    expect post_characters(admin(), [owl]).text_at("code") == "catalog_full"
    expect post_characters(admin(), [character("c0", 2)]).status() == 200
  })
}
