// The requests that scenes make, the JSON that goes in them, and the replies.
import json { Json }
import server/scenarios { Reply, TestClient }
import ./changes { Change }
import ./reports { Report }

fn list_of(items: [Text]) -> Text { "[{items.join(",")}]" }

fn list_of_words(words: Str) -> Text { list_of(words.words().map(word => "\"{word}\"")) }

// ## The game server's requests

// Spaces separate the tags.
pub fn character(id: Str, cost: Int, tags: Str = "") -> Text {
  "\{\"id\":\"{id}\",\"cost\":{cost},\"tags\":{list_of_words(tags)}}"
}

pub fn post_characters(game: TestClient, characters: [Text]) -> Reply {
  game.post("/characters", "\{\"characters\":{list_of(characters)}}")
}

pub fn supply_characters(game: TestClient, characters: [Text]) {
  expect post_characters(game, characters).status() == 200
}

// In `collection`, "elk owl@5" is an elk at level 1 and an owl at level 5.
pub fn player(id: Str, collection: Str, joined_on: Str = "2027-03-01") -> Text {
  holdings = collection.words().map(word => {
    (owned, level) = word.cut('@')
    "\{\"character\":\"{owned}\",\"level\":{level else "1"}}"
  })

  "\{\"id\":\"{id}\",\"joined_on\":\"{joined_on}\",\"collection\":{list_of(holdings)}}"
}

pub fn supply(game: TestClient, players: [Text]) -> Reply {
  game.post("/players", "\{\"players\":{list_of(players)}}")
}

// ## A designer's requests

pub fn post_event(designer: TestClient, rules: Str, name: Str = "Weekend") -> Reply {
  designer.post("/events", "\{\"name\":\"{name}\",\"rules\":{rules}}")
}

pub fn replace_rules(
  designer: TestClient,
  revision: Int,
  rules: Str,
  id: Int = 1,
  name: Str = "Edited",
) -> Reply {
  designer.put("/events/{id}", "\{\"revision\":{revision},\"name\":\"{name}\",\"rules\":{rules}}")
}

pub fn apply(designer: TestClient, revision: Int, change: Str, id: Int = 1) -> Reply {
  designer.post("/events/{id}/changes", "\{\"revision\":{revision},\"change\":{change}}")
}

pub fn apply_together(designer: TestClient, revision: Int, changes: [Text], id: Int = 1) -> Reply {
  designer.post("/events/{id}/changes", "\{\"revision\":{revision},\"changes\":{list_of(changes)}}")
}

pub fn publish(designer: TestClient, revision: Int, id: Int = 1) -> Reply {
  designer.post("/events/{id}/publish", "\{\"revision\":{revision}}")
}

pub fn delete(designer: TestClient, revision: Int, id: Int = 1) -> Reply {
  designer.delete("/events/{id}?revision={revision}")
}

pub fn post_comparison(designer: TestClient, changes: [Text], id: Int = 1) -> Reply {
  designer.post("/events/{id}/comparison", "\{\"changes\":{list_of(changes)}}")
}

pub fn post_plan(designer: TestClient, changes: [Text], goals: [Text], id: Int = 1) -> Reply {
  designer.post("/events/{id}/plan", "\{\"changes\":{list_of(changes)},\"goals\":{list_of(goals)}}")
}

// ## Changes and goals
// A change is written as a reply would write it.

pub fn lend(id: Str, level: Int) -> Text {
  "\{\"type\":\"lend\",\"character\":\"{id}\",\"level\":{level}}"
}

pub fn loosen(slot: Int, level: Int, all_of: Str = "", any_of: Str = "") -> Text {
  tags = "\"all_of\":{list_of_words(all_of)},\"any_of\":{list_of_words(any_of)}"
  "\{\"type\":\"loosen\",\"slot\":{slot},\"to\":\{{tags},\"min_level\":{level}}}"
}

pub fn raise_to(limit: Int) -> Text { "\{\"type\":\"raise_cost_limit\",\"to\":{limit}}" }

pub const lend_owl: Text = lend("owl", 5)
pub const lend_dryad: Text = lend("dryad", 5)
pub const lend_yeti: Text = lend("yeti", 5)
pub const allow_jumpers: Text = loosen(3, 5, any_of: "flier jumper")

pub fn healer_at(level: Int) -> Text { loosen(0, level, all_of: "healer") }
pub fn no_tags_at(level: Int) -> Text { loosen(0, level) }

pub fn everyone(percent: Int) -> Text { "\{\"percent\":{percent}}" }

pub fn of_band(tenure: Str, percent: Int) -> Text {
  "\{\"tenure\":\"{tenure}\",\"percent\":{percent}}"
}

pub fn first_week(percent: Int) -> Text { of_band("days_0_to_6", percent) }

// ## Replies

// Its status and its code.
pub fn refusal(reply: Reply) -> Text { "{reply.status()} {reply.text_at("code")}" }

// These have the fields that a caller sees, however the program's own types are nested.
pub data ShownBand { eligible: Int, gained: Int }

pub data ShownOutcome is Json {
  change: Change,
  eligible: Int,
  gained: Int,
  by_tenure: List<ShownBand>,
}

pub data ShownPlan is Json {
  changes: List<Change>,
  shortfall: Int,
  eligible: Int,
  gained: Int,
  by_tenure: List<ShownBand>,
  unknown_tags: List<Text>,
}

pub fn outcomes_in(reply: Reply) -> List<ShownOutcome> {
  json.decode<List<ShownOutcome>>(reply.json_at("outcomes"))
}

pub fn plan_in(reply: Reply) -> ShownPlan { json.decode<ShownPlan>(reply.json_at("plan")) }

pub fn plan_for(designer: TestClient, changes: [Text], goals: [Text]) -> ShownPlan {
  plan_in(post_plan(designer, changes, goals))
}

pub fn ShownPlan.written(self) -> List<Text> { @changes.map(change => json.encode(change)) }

// Each band's eligible players, out of all of its players.
pub fn bands(designer: TestClient) -> Text {
  report = json.decode<Report>(designer.get("/events/1/report").body)
  report.by_tenure.map(band => "{band.counts.value.eligible}/{band.counts.value.players}").join(" ")
}

// Each suggestion's change, and how many it admits.
pub fn suggested_to(designer: TestClient, query: Str = "") -> List<(Text, Int)> {
  outcomes = outcomes_in(designer.get("/events/1/suggestions{query}"))
  outcomes.map(outcome => (json.encode(outcome.change), outcome.gained))
}
