// The routes that show whether each player can enter an event, and with what team.
import error
import json { Json }
import server/db { Page, Tx }
import server/http { SignedIn }
import server/owned
import server/verbs { Verbs }
import ./access
import ./catalog { Catalog, Character, GameId, Level }
import ./characters { load_catalog }
import ./eligibility { Challenge, judge, verdict_is_true }
import ./events { Event }
import ./meaning { Status, holds, is_lowest_cost, is_team, lends, owns, status_of }
import ./players { Player }
import ./rules { Rules }

pub fn add_routes(edit router: http.Router<Text>) {
  router.with(http.Options { cpu: 2s }, group => {
    group.query("GET /events/:id/players", list_entrants)
    group.query("GET /events/:id/players/:player_id", show_entrant)
  })
}

// `is_lent` is true if the player doesn't own the character at this level.
data Member { character: Text, level: Level, cost: Int, is_lent: Bool }

// The member is this character, at the highest level at which it's owned or lent.
spec fn Member.shows(self, character: Character, player: Player, rules: Rules) -> Bool {
  @character == character.id
    and @cost == character.cost
    and @is_lent == not owns(player, character.id, @level)
    and every level: Level {
      (@level >= level) == holds(player, rules, character.id, level)
    }
}

fn is_owned(player: Player, id: Str, level: Level) -> Bool {
  claim result == owns(player, id, level)

  for i, owned in player.characters {
    if owned == id and player.levels[i] >= level { return true }
  }

  false
}

fn Member.new(character: Character, level: Level, player: Player) -> Member {
  is_lent = not is_owned(player, character.id, level)
  Member { character: character.id, level, cost: character.cost, is_lent }
}

// `cost` is that of the cheapest team, even if it's over the limit. `team` is in the slots' order.
data Entrant is Json { player: Text, status: Status, cost: Int? = none, team: List<Member>? = none }

spec fn shows_team(
  team: [Member],
  members: [Size],
  catalog: Catalog,
  rules: Rules,
  player: Player,
) -> Bool {
  is_team(catalog, rules, player, members)
    and team.size == members.size
    and every i, member in team { member.shows(catalog.characters[members[i]], player, rules) }
}

fn Entrant.new(catalog: Catalog, challenge: Challenge, player: Player) -> Entrant {
  spec rules = challenge.rules
  proved require challenge.is_for(catalog)
  claim never panics except [Catalog.position, "deep recursion"]
  claim result.player == player.id and result.status == status_of(catalog, rules, player)
  claim (result.cost is none) == (result.status is :missing_characters)
  claim if result.cost is some(cost) { is_lowest_cost(catalog, rules, player, cost) }

  // Everyone who is eligible is shown a legal team, and nobody else is shown one.
  claim (result.team is not none) == (result.status is :eligible)
  claim if result.team is some(team) {
    any members: List<Size> { shows_team(team, members, catalog, rules, player) }
  }

  // The game could never turn the team away for its cost, a repeat, or a character they don't have.
  claim if result.team is some(team) {
    result.cost is some(cost)
      and team.sum(member => member.cost) == cost
      and cost <= rules.cost_limit
      and team.all_distinct(member => member.character)
      and every member in team {
        if member.is_lent {
          lends(rules.loans, rules.max_level, member.character, member.level)
        } else {
          owns(player, member.character, member.level)
        }
      }
  }

  // Nor for a member's level.
  claim if result.team is some(team) and rules.max_level is some(cap) {
    every member in team {
      member.level <= cap and not owns(player, member.character, cap + 1)
    }
  }

  levels = challenge.collection(catalog, player)
  verdict = judge(challenge.formation, challenge.cost_limit, levels)
  proof verdict_is_true(catalog, player, challenge, levels, verdict)
  match verdict {
    :missing_characters => Entrant { player: player.id, status: :missing_characters }
    :over_cost_limit(cost) => Entrant { player: player.id, status: :over_cost_limit, cost }
    :eligible(team) => {
      members =
        team.members.map(position => Member(catalog.characters[position], levels[position], player))
      prove shows_team(members, team.members, catalog, rules, player)
      Entrant { player: player.id, status: :eligible, cost: team.cost, team: members }
    }
  }
}

fn show_entrant(caller: SignedIn<Text>, edit tx: Tx, id: Int, player_id: GameId) -> Entrant {
  event = error.found(tx.find<Event>(access.visible_events(caller), id))
  player = error.found(tx.find<Player>(access.players(), player_id))
  catalog = load_catalog(edit tx)
  Entrant(catalog, Challenge(catalog, event.rules.value), player)
}

fn list_entrants(
  caller: SignedIn<Text>,
  edit tx: Tx,
  id: Int,
  paging: owned.Wanted<100>,
) -> Page<Entrant> {
  event = error.found(tx.find<Event>(access.visible_events(caller), id))
  page = tx.page<Player>(access.players(), "id", paging.page())
  catalog = load_catalog(edit tx)
  challenge = Challenge(catalog, event.rules.value)
  Page { items: page.items.map(player => Entrant(catalog, challenge, player)), next: page.next }
}
