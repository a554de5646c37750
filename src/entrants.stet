// The routes that show whether each player can enter an event, and with what team.
import error
import json { Json }
import server/db { Page, Tx }
import server/http { SignedIn }
import server/owned
import server/verbs { Verbs }
import ./access
import ./catalog { Catalog, GameId }
import ./characters { load_catalog }
import ./eligibility { Challenge, judge }
import ./events { Event }
import ./meaning { Status }
import ./players { Player }

pub fn add_routes(edit router: http.Router<Text>) {
  router.with(http.Options { cpu: 2s }, group => {
    group.query("GET /events/:id/players", list_entrants)
    group.query("GET /events/:id/players/:player_id", show_entrant)
  })
}

// `is_lent` is true if the player doesn't own the character at this level.
data Member { character: Text, level: Int, cost: Int, is_lent: Bool }

// `cost` is that of the cheapest team, even if it's over the limit. `team` is in the slots' order.
data Entrant is Json { player: Text, status: Status, cost: Int? = none, team: List<Member>? = none }

fn Entrant.new(catalog: Catalog, challenge: Challenge, player: Player) -> Entrant {
  levels = challenge.collection(catalog, player)
  match judge(challenge.formation, challenge.cost_limit, levels) {
    :missing_characters => Entrant { player: player.id, status: :missing_characters }
    :over_cost_limit(cost) => Entrant { player: player.id, status: :over_cost_limit, cost }
    :eligible(team) => {
      members = team.members.map(position => {
        (character, level) = (catalog.characters[position], levels[position])
        owns_it = player.characters.find(character.id) is some(i) and player.levels[i] == level
        Member { character: character.id, level, cost: character.cost, is_lent: not owns_it }
      })

      Entrant { player: player.id, status: :eligible, cost: team.cost, team: members }
    }
  }
}

fn show_entrant(caller: SignedIn<Text>, edit tx: Tx, id: Int, player_id: GameId) -> Entrant {
  event = error.found(tx.find<Event>(access.visible_events(caller), id))
  player = error.found(tx.find<Player>(access.players(), player_id))
  catalog = load_catalog(edit tx)
  Entrant(catalog, Challenge(catalog, event.rules.value), player)
}

fn list_entrants(
  caller: SignedIn<Text>,
  edit tx: Tx,
  id: Int,
  paging: owned.Wanted<100>,
) -> Page<Entrant> {
  event = error.found(tx.find<Event>(access.visible_events(caller), id))
  page = tx.page<Player>(access.players(), "id", paging.page())
  catalog = load_catalog(edit tx)
  challenge = Challenge(catalog, event.rules.value)
  Page { items: page.items.map(player => Entrant(catalog, challenge, player)), next: page.next }
}
