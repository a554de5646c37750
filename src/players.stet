// The routes by which the game server supplies each player's collection.
import error
import json { Json }
import sql { Row }
import tasks
import time { Date }
import server/db { Tx }
import server/http { SignedIn }
import server/verbs { Verbs }
import ./access { GameServer }
import ./catalog { GameId, Holding, Level }

pub fn add_routes(edit router: http.Router<Text>) {
  router.with(http.Options { max_body: 8 << 20, cpu: 2s }, group => {
    group.change("POST /players", save_players)
  })

  router.read("GET /players/:id", show_player)
  router.change("DELETE /players/:id", delete_player)
}

// A player as the database has them. `characters[i]` is at `levels[i]`.
pub data Player is Row { id: Text, joined_on: Date, characters: List<Text>, levels: List<Level> }
  where characters.size == levels.size

// Few enough to fit in a request's memory, even if each owns the whole catalog.
pub const batch_size = 200

// Visits each player once, without holding them all in memory or keeping other requests waiting.
pub fn visit_all(edit tx: Tx, visit: fn(Player)) {
  var after = ""
  loop {
    batch = tx.all<Player>("""
      select * from {access.players()} where id > {after} order by id limit {batch_size}
      """)

    after = batch.last()?.id else return
    for player in batch {
      if not tasks.yield_now() {
        fail error.unavailable("stopped before every player was seen")
      }

      visit(player)
    }
  }
}

// A player as the API has them.
data Profile is Json { id: GameId, joined_on: Date, collection: List<Holding> }

fn Profile.player(self) -> Player {
  Player {
    id: @id,
    joined_on: @joined_on,
    characters: @collection.map(holding => copy holding.character),
    levels: @collection.map(holding => holding.level),
  }
}

fn Player.profile(self) -> Profile {
  collection =
    List.filled_by(@levels.size, i => { Holding { character: @characters[i], level: @levels[i] } })

  Profile { id: @id, joined_on: @joined_on, collection }
}

table Refusal       | reason: Literal {
  duplicate         | "is listed twice"
  unknown_character | "isn't in the catalog"
  impossible_date   | "must be from 1970 to tomorrow"
}

fn Refusal.at(self, field: Str) -> error.Error {
  error.with_field(error.bad_request("{@reason}", code: "{self}"), field)
}

// It may already be tomorrow where the player lives.
fn could_join_on(day: Date, now: Moment) -> Bool {
  Moment.epoch() <= day.start_of_day() <= now + 24h
}

type Batch = List<Profile> where it.size <= 1_000
data Upload is Json { players: Batch }

fn Upload.validate(self, known_characters: Set<Text>, now: Moment) {
  var ids = Set<Text>()
  for i, profile in @players {
    if ids.has(profile.id) { fail Refusal.duplicate.at("players[{i}].id") }
    ids.add(profile.id)
    if not could_join_on(profile.joined_on, now) {
      fail Refusal.impossible_date.at("players[{i}].joined_on")
    }

    var held = Set<Text>()
    for j, holding in profile.collection {
      if not known_characters.has(holding.character) {
        fail Refusal.unknown_character.at("players[{i}].collection[{j}].character")
      }

      if held.has(holding.character) {
        fail Refusal.duplicate.at("players[{i}].collection[{j}].character")
      }

      held.add(holding.character)
    }
  }
}

data Saved is Json { saved: Int }

// Adds players, or replaces all that was known of them.
fn save_players(server: GameServer, edit tx: Tx, upload: Upload) -> Saved {
  upload.validate(Set.of(tx.all<Text>("select id from {access.characters()}")), Clock.now())

  var players = upload.players.map(profile => profile.player())
  players.sort_by(player => player.id[..])  // So uploads can't deadlock.
  saved = tx.insert_all(access.players_to_supply(server), players, on_conflict: """
    (id) do update
    set joined_on = excluded.joined_on, characters = excluded.characters, levels = excluded.levels
    """)

  Saved { saved }
}

fn show_player(_: SignedIn<Text>, id: GameId) -> Profile {
  error.found(db.find<Player>(access.players(), id)).profile()
}

fn delete_player(server: GameServer, edit tx: Tx, id: GameId) {
  tx.must_change("delete from {access.players_to_supply(server)} where id = {id}")
}
