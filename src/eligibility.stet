// Decides whether one player can enter an event.
import ./catalog { Catalog, Level }
import ./rules { Rules, Slot }
import ./search { Need }
import ./teams { Formation, Team, cost_of, fills }

// An event's rules, worked out against the catalog once so that each player is quick to judge.
// `lent` is a collection that has only the event's loans.
pub data Challenge { formation: Formation, cost_limit: Int, lent: List<Int> }

pub fn Challenge.new(catalog: Catalog, rules: Rules) -> Challenge {
  claim never panics except [Catalog.position]
  claim result.cost_limit == rules.cost_limit and result.formation.needs.size == rules.slots.size
  claim every position, character in catalog.characters {
    result.formation.costs[position] == character.cost
  }

  claim every i, slot in rules.slots { stands_for(result.formation.needs[i], slot, catalog) }

  formation = Formation {
    costs: catalog.characters.map(character => character.cost),
    needs: rules.slots.map(slot => need_of(catalog, slot)),
  }

  var lent = List.filled(catalog.characters.size, 0)
  for loan in rules.loans {
    grant(edit lent, catalog.position(loan.character), loan.level)
  }

  Challenge { formation, cost_limit: rules.cost_limit, lent }
}

pub spec fn stands_for(need: Need, slot: Slot, catalog: Catalog) -> Bool {
  need.min_level == slot.min_level
    and need.suits.size == catalog.characters.size
    and every position, character in catalog.characters {
      need.suits[position] == slot.suits(character)
    }
}

pub fn need_of(catalog: Catalog, slot: Slot) -> Need {
  claim stands_for(result, slot, catalog)

  suits = catalog.characters.map(character => slot.suits(character))
  Need { suits, min_level: slot.min_level }
}

// Someone who already has the character keeps one copy, at the higher level.
pub spec fn granted(levels: [Int], character: Size, level: Level) -> [Int] {
  is_raise = character < levels.size and levels[character] < level
  if is_raise { levels.with_item_at(character, level) } else { levels }
}

pub fn grant(edit levels: List<Int>, character: Size, level: Level) {
  require character < levels.size
  claim levels == granted(old levels, character, level)

  levels[character] = max(levels[character], level)
}

// Returns what a player can choose from, which is the characters that they own and the loans.
pub fn Challenge.collection(
  self,
  catalog: Catalog,
  owned: [Text],
  owned_levels: [Level],
) -> List<Int> {
  require owned.size == owned_levels.size

  var levels = @lent
  for i, id in owned { grant(edit levels, catalog.position(id), owned_levels[i]) }
  levels
}

pub spec fn is_legal(
  formation: Formation,
  cost_limit: Int,
  levels: [Int],
  members: [Size],
) -> Bool {
  fills(formation.needs, levels, members) and cost_of(formation.costs, members) <= cost_limit
}

pub spec fn can_enter(formation: Formation, cost_limit: Int, levels: [Int]) -> Bool {
  any members: List<Size> { is_legal(formation, cost_limit, levels, members) }
}

pub type Verdict = eligible(Team) | over_cost_limit(lowest_cost: Int) | missing_characters

pub fn judge(formation: Formation, cost_limit: Int, levels: [Int]) -> Verdict {
  require levels.size == formation.costs.size
  claim if result is :eligible(team) {
    is_legal(formation, cost_limit, levels, team.members) and team.cost <= cost_limit
  }

  claim (result is :eligible(_)) == can_enter(formation, cost_limit, levels)

  team = formation.cheapest_team(levels) else return :missing_characters
  if team.cost > cost_limit { :over_cost_limit(team.cost) } else { :eligible(team) }
}
