// The routes by which the game server supplies its characters.
import error
import json { Json }
import server/db { Page, Tx }
import server/http { SignedIn }
import server/owned
import server/row
import server/verbs { Verbs }
import ./access { GameServer }
import ./catalog { Catalog, Character, max_characters }

pub fn add_routes(edit router: http.Router<Text>) {
  router.read("GET /characters", list_characters)
  router.with(http.Options { max_body: 4 << 20, cpu: 2s }, group => {
    group.change("POST /characters", save_characters)
  })
}

pub fn load_catalog(edit tx: Tx) -> Catalog {
  Catalog(tx.all<Character>("select * from {access.characters()}"))
}

fn list_characters(_: SignedIn<Text>, paging: owned.Wanted<500>) -> Page<Character> {
  db.page<Character>(access.characters(), "id", paging.page())
}

data Upload is Json { characters: List<Character> }
data Saved is Json { saved: Int }

// Adds or replaces characters. None is ever removed, so a saved collection or loan always names
// characters that exist.
fn save_characters(server: GameServer, edit tx: Tx, upload: Upload) -> Saved {
  ids = Set.of(upload.characters.map(character => copy character.id))
  error.check(ids.size == upload.characters.size, "a character is listed twice", code: "duplicate")

  rows = access.characters_to_supply(server)
  saved = tx.insert_all(
    rows,
    upload.characters.sorted_by(character => character.id[..]),  // So uploads can't deadlock.
    on_conflict: "(id) do update set cost = excluded.cost, tags = excluded.tags",
  )

  if row.required(tx.one<Int>("select count(*) from {rows}")) > max_characters {
    fail error.conflict("a game has at most {max_characters} characters", code: "catalog_full")
  }

  Saved { saved }
}
