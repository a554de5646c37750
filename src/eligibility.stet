// Decides whether one player can enter an event.
part proofs/eligibility

import ./catalog { Catalog, Holding, Level, is_within_cap }
import ./meaning {
  Status, has_outgrown, holds, is_above, is_eligible, is_lowest_cost, is_team, lends, status_of,
  team_cost,
}
import ./players { Player }
import ./rules { Rules, Slot }
import ./teams { Formation, Need, Team, cost_of, fills, is_cheapest }

// An event's rules, worked out against the catalog once so that each player is quick to judge.
// `lent` is a collection that has only the event's loans.
pub data Challenge { formation: Formation, cost_limit: Int, lent: List<Int>, rules: Rules }

pub fn Challenge.new(catalog: Catalog, rules: Rules) -> Challenge {
  claim never panics except [Catalog.position]
  claim result.rules == rules and result.is_for(catalog)

  formation = Formation {
    costs: catalog.characters.map(character => character.cost),
    needs: rules.slots.map(slot => need_of(catalog, slot, rules.max_level)),
  }

  var lent = List.filled(catalog.characters.size, 0)
  for loan in rules.loans {
    // It would lift a player's own copy over the cap, and so shut them out.
    if not is_within_cap(loan.level, rules.max_level) { continue }
    grant(edit lent, catalog.position(loan.character), loan.level)
  }

  Challenge { formation, cost_limit: rules.cost_limit, lent, rules }
}

pub spec fn Challenge.is_for(self, catalog: Catalog) -> Bool {
  is_formation_of(@formation, @rules.slots, @rules.max_level, catalog)
    and @cost_limit == @rules.cost_limit
    and is_lent_by(@lent, @rules.loans, @rules.max_level, catalog)
}

spec fn has_level_for_each(levels: [Int], catalog: Catalog) -> Bool {
  levels.size == catalog.characters.size
    and every level in levels { level == 0 or Level.of(level) is not none }
}

spec fn is_lent_by(levels: [Int], loans: [Holding], cap: Level?, catalog: Catalog) -> Bool {
  has_level_for_each(levels, catalog) and every position, character in catalog.characters {
    every level: Level {
      (levels[position] >= level) == lends(loans, cap, character.id, level)
    }
  }
}

pub spec fn is_formation_of(
  formation: Formation,
  slots: [Slot],
  cap: Level?,
  catalog: Catalog,
) -> Bool {
  formation.costs.size == catalog.characters.size
    and formation.needs.size == slots.size
    and (every position, character in catalog.characters {
      formation.costs[position] == character.cost
    })
    and every i, slot in slots { stands_for(formation.needs[i], slot, cap, catalog) }
}

pub spec fn stands_for(need: Need, slot: Slot, cap: Level?, catalog: Catalog) -> Bool {
  need.min_level == slot.min_level
    and need.max_level == cap
    and need.suits.size == catalog.characters.size
    and every position, character in catalog.characters {
      need.suits[position] == slot.suits(character.tags)
    }
}

pub fn need_of(catalog: Catalog, slot: Slot, cap: Level?) -> Need {
  claim stands_for(result, slot, cap, catalog)

  suits = catalog.characters.map(character => slot.suits(character.tags))
  Need { suits, min_level: slot.min_level, max_level: cap }
}

// Someone who already has the character keeps one copy, at the higher level.
pub spec fn granted(levels: [Int], character: Size, level: Level) -> [Int] {
  is_raise = character < levels.size and levels[character] < level
  if is_raise { levels.with_item_at(character, level) } else { levels }
}

pub fn grant(edit levels: List<Int>, character: Size, level: Level) {
  require character < levels.size
  claim levels == granted(old levels, character, level)

  levels[character] = max(levels[character], level)
}

// Returns what a player can choose from, which is the characters that they own and the loans.
pub fn Challenge.collection(self, catalog: Catalog, player: Player) -> List<Int> {
  proved require @is_for(catalog)
  claim is_collection_of(result, player, @rules, catalog)

  var levels = @lent
  for i, id in player.characters { grant(edit levels, catalog.position(id), player.levels[i]) }
  levels
}

// Each character is at the highest level at which it's owned or lent.
pub spec fn is_collection_of(
  levels: [Int],
  player: Player,
  rules: Rules,
  catalog: Catalog,
) -> Bool {
  has_level_for_each(levels, catalog) and every position, character in catalog.characters {
    every level: Level {
      (levels[position] >= level) == holds(player, rules, character.id, level)
    }
  }
}

pub spec fn is_legal(
  formation: Formation,
  cost_limit: Int,
  levels: [Int],
  members: [Size],
) -> Bool {
  fills(formation.needs, levels, members) and cost_of(formation.costs, members) <= cost_limit
}

pub spec fn can_enter(formation: Formation, cost_limit: Int, levels: [Int]) -> Bool {
  any members: List<Size> { is_legal(formation, cost_limit, levels, members) }
}

pub type Verdict = eligible(Team) | over_cost_limit(lowest_cost: Int) | missing_characters

pub spec fn Verdict.status(self) -> Status {
  match self {
    :eligible(_) => :eligible
    :over_cost_limit(_) => :over_cost_limit
    :missing_characters => :missing_characters
  }
}

pub fn judge(formation: Formation, cost_limit: Int, levels: [Int]) -> Verdict {
  require levels.size == formation.costs.size
  claim if result is :eligible(team) {
    is_legal(formation, cost_limit, levels, team.members) and team.cost <= cost_limit
  }

  claim (result is :eligible(_)) == can_enter(formation, cost_limit, levels)
  claim match result {
    :eligible(team) => is_cheapest(formation.costs, formation.needs, levels, team)
    :over_cost_limit(lowest_cost) => any team: Team {
      is_cheapest(formation.costs, formation.needs, levels, team) and team.cost == lowest_cost
    }
    :missing_characters => is_cheapest(formation.costs, formation.needs, levels, none)
  }

  team = formation.cheapest_team(levels) else return :missing_characters
  if team.cost > cost_limit { :over_cost_limit(team.cost) } else { :eligible(team) }
}

// A verdict on a player's collection is true of that player and the saved rules.
pub proof fn verdict_is_true(
  catalog: Catalog,
  player: Player,
  challenge: Challenge,
  levels: [Int],
  verdict: Verdict,
) {
  require challenge.is_for(catalog), is_collection_of(levels, player, challenge.rules, catalog)

  spec rules = challenge.rules

  require verdict == judge(challenge.formation, challenge.cost_limit, levels)

  claim verdict.status() == status_of(catalog, rules, player)
  claim if verdict is :over_cost_limit(cost) { is_lowest_cost(catalog, rules, player, cost) }
  claim if verdict is :eligible(team) {
    is_team(catalog, rules, player, team.members)
      and team_cost(catalog, team.members) == team.cost
      and is_lowest_cost(catalog, rules, player, team.cost)
  }

  teams_are_the_same(catalog, rules, player, challenge.formation, levels)
}
