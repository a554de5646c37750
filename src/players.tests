import keys
import tasks
import server/scenarios { kill, start }
import ./games { set_up_game, set_up_small_cup }
import ./requests { player, refusal, supply }
import ./scenes { add_account, test_keys, with_server }

with scenarios
with Keys, keys.KeyChecks = test_keys()

test "an upload replaces a collection, which outlasts a restart until it's deleted" {
  with_server(() => {
    game = set_up_game()
    expect supply(game, [player("p", "elk wolf"), player("q", "")]).int_at("saved") == 2
    expect supply(game, [player("p", "owl@5 elk@2", "2026-01-31")]).int_at("saved") == 1
    expect supply(game, []).int_at("saved") == 0
    kill()
    start([])
    expect game.get("/players/p").body == player("p", "owl@5 elk@2", "2026-01-31")
    expect game.delete("/players/p").status() == 204
    expect game.get("/players/p").status() == 404 and game.delete("/players/p").status() == 404
    expect game.get("/players/q").body == player("q", "")
  })
}

test "a designer can look at a collection, but not change it" {
  with_server(() => {
    (game, ann) = (set_up_game(), add_account("ann", :designer))
    expect supply(game, [player("p", "elk")]).status() == 200
    expect supply(ann, [player("p", "")]).status() == 403
    expect ann.delete("/players/p").status() == 403
    expect ann.get("/players/p").body == player("p", "elk")
  })
}

test "an upload with a bad player says where, and saves nobody" {
  with_server(() => {
    (game, good) = (set_up_game(), player("p", "elk", "2027-03-02"))
    for (bad, field) in [
      (player("p", ""), "id"),
      (player("q", "elk yeti"), "collection[1].character"),
      (player("q", "elk owl elk@2"), "collection[2].character"),
      (player("q", "elk@0"), "collection[0].level"),
      (player("q", "", "2027-03-03"), "joined_on"),
      (player("q", "", "0001-01-01"), "joined_on"),
    ] {
      reply = supply(game, [good, bad])
      expect reply.status() == 400 and reply.text_at("field") == "players[1].{field}"
    }

    expect game.get("/players/p").status() == 404
  })
}

test "an upload of over 1,000 players saves none" {
  with_server(() => {
    (game, ann) = set_up_small_cup()
    crowd = List.filled_by(1_001, n => player("p{n}", "owl"))
    expect supply(game, crowd).status() == 400
    expect ann.get("/events/1/report").int_at("total.players") == 2
    expect supply(game, crowd[..1_000]).int_at("saved") == 1_000
  })
}

test "the earliest join date is the first day of 1970" {
  with_server(() => {
    (game, _) = set_up_small_cup()
    expect refusal(supply(game, [player("p", "owl", "1969-12-31")])) == "400 impossible_date"
    expect supply(game, [player("p", "owl", "1970-01-01")]).int_at("saved") == 1
    expect game.get("/players/p").text_at("joined_on") == "1970-01-01"
  })
}

test "uploads at the same time are saved whole, one after the other" {
  with_server(() => {
    (game, collections) = (set_up_game(), ["elk@2 owl", "wolf@3", "frog dryad@4 cleric"])
    statuses = tasks.map_index(3, i => {
      supply(game, [player("p", collections[i]), player("q", collections[i])]).status()
    })

    expect statuses == [200, 200, 200]
    saved = (game.get("/players/p").body, game.get("/players/q").body)
    expect collections.any(sent => saved == (player("p", sent), player("q", sent)))
  })
}
