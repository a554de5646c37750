// The game's characters, and what it is to own one.
import json { Json }
import sql { Row }

pub const max_characters = 5_000
pub const max_cost = 1_000_000

const id_bytes = ascii_set_where(c => c is 'a'..='z' | 'A'..='Z' | '0'..='9' | '_' | '-' | ':')
const tag_bytes = ascii_set_where(c => c is 'a'..='z' | '0'..='9' | '_' | '-' | ':')

// What the game server calls a character or a player.
pub type GameId = Text
  where 1 <= it.size <= 64 and it.bytes.all(byte => id_bytes.has(byte)),
    "must be 1 to 64 letters, digits, '_', '-' or ':'"

// Capitals are refused, so that "Healer" can't silently fail to match "healer".
pub type Tag = Text
  where 1 <= it.size <= 32 and it.bytes.all(byte => tag_bytes.has(byte)),
    "must be 1 to 32 lower-case letters, digits, '_', '-' or ':'"

pub type Tags = List<Tag> where it.size <= 16
pub type Cost = Int where 0 <= it <= max_cost
pub type Level = Int where 1 <= it <= 1_000_000

pub fn is_within_cap(level: Int, max_level: Level?) -> Bool {
  level <= (max_level else return true)
}

pub data Character is Json, Row { id: GameId, cost: Cost, tags: Tags }

// A character at a level, which a player owns or an event lends.
pub data Holding is Json { character: GameId, level: Level }

// Every character, cheapest first, which is the order that the search for a team needs.
pub type Catalog { pub readonly characters: List<Character>, positions: Map<Text, Size> }
  claim every i in 1..@characters.size { @characters[i - 1].cost <= @characters[i].cost }
  claim every position, character in @characters { @positions.get(character.id) == position }
  claim every id, position in @positions {
    position < @characters.size and @characters[position].id == id
  }

pub fn Catalog.new(take characters: List<Character>) -> Catalog {
  claim is_permutation(result.characters, old characters)

  characters.sort_by(character => (character.cost, character.id[..]))
  var positions = Map<Text, Size>()
  for position, character in characters {
    if positions.has(character.id) { panic("two characters have the same id") }
    positions[character.id] = position
  }

  Catalog { characters, positions }
}

pub fn Catalog.has(self, id: Str) -> Bool {
  claim result == any character in @characters { character.id == id }

  @positions.has(id)
}

pub fn Catalog.position(self, id: Str) -> Size {
  claim result < @characters.size
  claim every position, character in @characters { (character.id == id) == (position == result) }

  @positions.get(id) else panic("ids are checked as they come in, and no character is removed")
}
