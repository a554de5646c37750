import keys
import tasks
import server/scenarios { day, kill, start, wait }
import ./games { set_up_game, set_up_players, set_up_small_cup, set_up_weekend }
import ./requests {
  bands, character, everyone, plan_for, player, publish, raise_to, supply, supply_characters,
}
import ./scenes { test_keys, with_server }

with scenarios
with Keys, keys.KeyChecks = test_keys()

test "a report counts players by tenure, and says what keeps the others out" {
  with_server(() => {
    ann = set_up_weekend()
    expect bands(ann) == "0/0 0/0 0/0 0/0 0/0"

    game = set_up_players()
    expect ann.get("/events/1/report").json_at("total")
      == `{"players":6,"eligible":2,"over_cost_limit":1,"missing_characters":3}`
    expect bands(ann) == "0/3 1/1 0/0 0/1 1/1"
    expect game.get("/events/1/report").status() == 403
    expect ann.get("/events/2/report").status() == 404
  })
}

test "a report follows the calendar, the costs and the collections" {
  with_server(() => {
    (game, ann) = (set_up_players(), set_up_weekend())
    kill()
    wait(day * 25)
    start([])
    expect bands(ann) == "0/0 0/2 1/2 0/1 1/1"

    supply_characters(game, [character("dragon", 4, "flier")])
    _ = supply(game, [player("ada", "elk", "2020-01-01")])
    expect bands(ann) == "0/0 0/2 1/2 1/1 0/1"
  })
}

test "a deleted player is in no report, and an event that nobody can enter may be published" {
  with_server(() => {
    (game, ann) = set_up_small_cup()
    expect game.delete("/players/cy").status() == 204
    expect ann.get("/events/1/report").json_at("total")
      == `{"players":1,"eligible":0,"over_cost_limit":0,"missing_characters":1}`
    expect ann.get("/events/1/players/cy").status() == 404
    expect publish(ann, 1).status() == 200
  })
}

const legal_team: Str = "cleric elk wolf owl@5"

// Each upload moves the only legal team between the first player and the last. A report that mixed
// two moments would count both of them, or neither.
test "a report or a plan counts everyone once, at one moment, while uploads go on" {
  with_server(() => {
    (game, ann) = (set_up_game(), set_up_weekend())
    crowd = List.filled_by(players.batch_size * 2 - 1, n => player("p{n}", "elk"))
    expect supply(game, crowd + [player("a", legal_team), player("z", "")]).status() == 200

    tasks.each_index(3, task => {
      for round in 0..6 {
        if task == 0 {
          (has, lacks) = if round % 2 == 0 { ("z", "a") } else { ("a", "z") }
          expect supply(game, [player(has, legal_team), player(lacks, "")]).status() == 200
        } else {
          expect bands(ann) == "1/{crowd.size + 2} 0/0 0/0 0/0 0/0"
          planned = plan_for(ann, [raise_to(20)], [everyone(100)])
          expect (planned.eligible, planned.shortfall) == (1, crowd.size + 1)
        }
      }
    })
  })
}
