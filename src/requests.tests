// The requests that scenes make, and the JSON that goes in them.
import server/scenarios { Reply, TestClient }

// Its status and its code.
pub fn refusal(reply: Reply) -> Text { "{reply.status()} {reply.text_at("code")}" }

// ## The game server's

pub fn supply_characters(game: TestClient, characters: [Str]) {
  expect game.post("/characters", "\{\"characters\":[{characters.join(",")}]}").status() == 200
}

// A player's JSON. In `collection`, "elk owl@5" is an elk at level 1 and an owl at level 5.
pub fn player(id: Str, collection: Str, joined_on: Str = "2027-03-01") -> Text {
  holdings = collection.words().map(word => {
    (character, level) = word.cut('@')
    "\{\"character\":\"{character}\",\"level\":{level else "1"}}"
  })

  "\{\"id\":\"{id}\",\"joined_on\":\"{joined_on}\",\"collection\":[{holdings.join(",")}]}"
}

pub fn supply(game: TestClient, players: [Text]) -> Reply {
  game.post("/players", "\{\"players\":[{players.join(",")}]}")
}

// ## A designer's

pub fn post_event(designer: TestClient, rules: Str) -> Reply {
  designer.post("/events", "\{\"name\":\"Weekend\",\"rules\":{rules}}")
}

pub fn replace_rules(designer: TestClient, revision: Int, rules: Str) -> Reply {
  designer.put("/events/1", "\{\"revision\":{revision},\"name\":\"Edited\",\"rules\":{rules}}")
}

pub fn apply(designer: TestClient, revision: Int, change: Str) -> Reply {
  designer.post("/events/1/changes", "\{\"revision\":{revision},\"change\":{change}}")
}

pub fn apply_together(designer: TestClient, revision: Int, changes: [Text]) -> Reply {
  designer.post("/events/1/changes", "\{\"revision\":{revision},\"changes\":[{changes.join(",")}]}")
}

// ## Changes

pub const lend_owl: Str = `{"type":"lend","character":"owl","level":5}`
pub const lend_dryad: Str = `{"type":"lend","character":"dryad","level":5}`
pub const lend_yeti: Str = `{"type":"lend","character":"yeti","level":5}`

pub const allow_jumpers: Str =
  `{"type":"loosen","slot":3,"to":{"all_of":[],"any_of":["flier","jumper"],"min_level":5}}`

pub fn healer_at(level: Int) -> Text {
  `{"type":"loosen","slot":0,"to":{"all_of":["healer"],"any_of":[],"min_level":N}}`.replace(
    "N",
    "{level}",
  )
}

pub fn raise_to(limit: Int) -> Text { "\{\"type\":\"raise_cost_limit\",\"to\":{limit}}" }
