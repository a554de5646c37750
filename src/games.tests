// The four small games that the scenes are played in.
import json
import server/scenarios { TestClient }
import ./catalog { Holding }
import ./requests { character, player, post_event, supply, supply_characters }
import ./rules { Rules, Slot }
import ./scenes { add_account }

// Adds characters who have no tags to any game, and returns a loan of each.
pub fn supply_extras(game: TestClient, count: Size) -> List<Holding> {
  supply_characters(game, List.filled_by(count, n => character("c{n}", 1)))
  List.filled_by(count, n => Holding { character: "c{n}", level: 1 })
}

// ## The weekend challenge

// Supplies a small catalog, and returns the game server.
pub fn set_up_game() -> TestClient {
  game = add_account("game", :game_server)
  supply_characters(game, [
    character("cleric", 3, "healer"),
    character("dryad", 4, "healer forest"),
    character("elk", 2, "forest"),
    character("wolf", 3, "forest"),
    character("owl", 3, "forest flier"),
    character("dragon", 9, "flier"),
    character("frog", 1, "jumper"),
  ])

  game
}

// A healer, two forest characters and a flier of level 5.
pub fn weekend_rules(cost_limit: Int = 12) -> Text {
  forest = `{"all_of":["forest"]}`
  slots = [`{"all_of":["healer"]}`, forest, forest, `{"all_of":["flier"],"min_level":5}`]
  "\{\"slots\":[{slots.join(",")}],\"cost_limit\":{cost_limit}}"
}

// Drafts the weekend challenge as event 1, and returns its designer.
pub fn set_up_weekend() -> TestClient {
  ann = add_account("ann", :designer)
  expect post_event(ann, weekend_rules()).body == `{"id":1,"revision":1}`
  ann
}

// Against the weekend challenge, only ada and bea can enter.
pub fn set_up_players() -> TestClient {
  game = set_up_game()
  players = [
    player("ada", "cleric elk wolf owl@5 dragon@9", "2020-01-01"),
    player("bea", "dryad elk wolf owl@5", "2027-02-22"),      // Exactly at the cost limit.
    player("cal", "dryad elk owl@5", "2027-02-23"),           // Three can't fill four slots.
    player("dev", "cleric elk wolf dragon@5", "2026-12-01"),  // The team costs 17.
    player("eli", "cleric elk wolf owl@4", "2027-03-01"),     // The flier is a level short.
    player("fay", "cleric elk wolf frog@5", "2027-03-02"),    // There's no flier.
  ]

  expect supply(game, players).status() == 200
  game
}

// ## The pond

// A game of an owl and a frog, in which ada and bea own only the frog. Drafts event 1 with these
// slots, and returns the game server and the designer.
pub fn set_up_pond(slots: [Str], cost_limit: Int = 5) -> (TestClient, TestClient) {
  (game, ann) = (add_account("game", :game_server), add_account("ann", :designer))
  supply_characters(game, [character("owl", 9, "flier"), character("frog", 1, "jumper")])
  expect supply(game, [player("ada", "frog@2"), player("bea", "frog@5")]).status() == 200
  rules = "\{\"slots\":[{slots.join(",")}],\"cost_limit\":{cost_limit}}"
  expect post_event(ann, rules).status() == 201
  (game, ann)
}

// ## The grove

// Drafts event 1, which asks for a healer and a flier of level 5 at a cost of 8, so that only ada
// can enter. It also lends `extras` more characters, who have no tags. Returns the game server and
// the designer.
pub fn set_up_grove(extras: Size = 0) -> (TestClient, TestClient) {
  (game, ann) = (add_account("game", :game_server), add_account("ann", :designer))
  supply_characters(game, [
    character("dryad", 4, "healer"),
    character("owl", 3, "flier"),
    character("roc", 6, "flier"),
    character("frog", 1, "jumper"),
  ])

  players = [
    player("ada", "dryad@9 owl@9", "2026-01-25"),
    player("bea", "dryad@9 roc@9", "2026-01-25"),
    player("cy", "dryad@2 frog@2", "2027-02-27"),
    player("di", "dryad", "2027-02-27"),
    player("eve", "frog", "2027-02-27"),
  ]

  expect supply(game, players).status() == 200
  rules = Rules {
    slots: [Slot { all_of: ["healer"], min_level: 5 }, Slot { all_of: ["flier"], min_level: 5 }],
    cost_limit: 8,
    loans: supply_extras(game, extras),
  }

  expect post_event(ann, json.encode(rules)).status() == 201
  (game, ann)
}

// ## The rookie cup

// A healer and a flier of level 5, at a cost of 6. `max_level` is JSON, or none to leave it out.
pub fn cup_rules(max_level: Str?) -> Text {
  slots = `[{"all_of":["healer"]},{"all_of":["flier"],"min_level":5}]`
  cap = max_level else return "\{\"slots\":{slots},\"cost_limit\":6}"
  "\{\"slots\":{slots},\"cost_limit\":6,\"max_level\":{cap}}"
}

// Drafts the rookie cup as event 1, with a cap of 10. Returns the game server and the designer.
pub fn set_up_cup() -> (TestClient, TestClient) {
  (game, ann) = (add_account("game", :game_server), add_account("ann", :designer))
  supply_characters(game, [
    character("sprite", 2, "healer"),
    character("dryad", 4, "healer"),
    character("owl", 3, "flier"),
  ])

  players = [
    player("ada", "sprite@30 dryad@10 owl@10", "2026-01-25"),
    player("bea", "sprite@11 owl@8", "2026-01-25"),
    player("cy", "sprite@10 owl@5", "2027-02-27"),
    player("di", "sprite@3", "2027-02-27"),
  ]

  expect supply(game, players).status() == 200
  expect post_event(ann, cup_rules("10")).status() == 201
  (game, ann)
}

// The same draft, in a game that has only the sprite, the owl, cy and di.
pub fn set_up_small_cup() -> (TestClient, TestClient) {
  (game, ann) = (add_account("game", :game_server), add_account("ann", :designer))
  supply_characters(game, [character("sprite", 2, "healer"), character("owl", 3, "flier")])
  expect supply(game, [player("cy", "sprite@10 owl@5"), player("di", "sprite@3")]).status() == 200
  expect post_event(ann, cup_rules("10")).status() == 201
  (game, ann)
}
