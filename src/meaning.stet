// What SPEC.md's words mean, said of the saved rules and players. The claims about replies are in
// these terms, so nothing here may depend on how the service works its answers out.
import ./catalog { Catalog, Holding, Level, Tag }
import ./players { Player }
import ./rules { Rules, Slot }

// At this level, or a higher one.
pub spec fn owns(player: Player, id: Str, level: Int) -> Bool {
  any i, owned in player.characters { owned == id and player.levels[i] >= level }
}

pub spec fn is_above(level: Int, cap: Level?) -> Bool { cap is some(highest) and level > highest }

pub spec fn has_loan_of(loans: [Holding], id: Str) -> Bool {
  any loan in loans { loan.character == id }
}

// A loan above the cap counts for nothing.
pub spec fn lends(loans: [Holding], cap: Level?, id: Str, level: Int) -> Bool {
  any loan in loans {
    loan.character == id and loan.level >= level and not is_above(loan.level, cap)
  }
}

pub spec fn lends_as_promised(rules: Rules) -> Bool {
  every loan in rules.loans {
    lends(rules.loans, rules.max_level, loan.character, loan.level)
  }
}

pub spec fn holds(player: Player, rules: Rules, id: Str, level: Int) -> Bool {
  owns(player, id, level) or lends(rules.loans, rules.max_level, id, level)
}

// The player's one copy is then above the cap, whatever is lent.
pub spec fn has_outgrown(player: Player, cap: Level?, id: Str) -> Bool {
  any i, owned in player.characters { owned == id and is_above(player.levels[i], cap) }
}

// Each slot has a different character of the catalog, who has the slot's tags, and whom the player
// owns or is lent at the slot's level, and doesn't own above the cap.
pub spec fn is_team(catalog: Catalog, rules: Rules, player: Player, members: [Size]) -> Bool {
  members.size == rules.slots.size and every i, slot in rules.slots {
    catalog.characters.get(members[i]) is some(character)
      and slot.suits(character.tags)
      and holds(player, rules, character.id, slot.min_level)
      and not has_outgrown(player, rules.max_level, character.id)
      and every earlier in 0..i { members[earlier] != members[i] }
  }
}

// A cap changes nothing for a player unless something that they own or are lent is above it.
pub proof fn a_cap_only_matters_above_it(
  catalog: Catalog,
  capped: Rules,
  open: Rules,
  player: Player,
) {
  require open.max_level is none, open.slots == capped.slots, open.loans == capped.loans
  require every level in player.levels { not is_above(level, capped.max_level) }
  require every loan in capped.loans { not is_above(loan.level, capped.max_level) }
  claim every members: List<Size> {
    is_team(catalog, capped, player, members) == is_team(catalog, open, player, members)
  }
}

pub spec fn team_cost(catalog: Catalog, members: [Size]) -> Int {
  members.sum(member => catalog.characters.get(member)?.cost else 0)
}

pub spec fn is_lowest_cost(catalog: Catalog, rules: Rules, player: Player, cost: Int) -> Bool {
  is_reached = any members: List<Size> {
    is_team(catalog, rules, player, members) and team_cost(catalog, members) == cost
  }

  is_reached and every members: List<Size> {
    if is_team(catalog, rules, player, members) { cost <= team_cost(catalog, members) }
  }
}

pub spec fn has_team(catalog: Catalog, rules: Rules, player: Player) -> Bool {
  any members: List<Size> { is_team(catalog, rules, player, members) }
}

pub spec fn is_eligible(catalog: Catalog, rules: Rules, player: Player) -> Bool {
  any members: List<Size> {
    is_team(catalog, rules, player, members) and team_cost(catalog, members) <= rules.cost_limit
  }
}

pub type Status = eligible | over_cost_limit | missing_characters

pub spec fn status_of(catalog: Catalog, rules: Rules, player: Player) -> Status {
  if is_eligible(catalog, rules, player) { return :eligible }
  if has_team(catalog, rules, player) { :over_cost_limit } else { :missing_characters }
}

pub spec fn names(slots: [Slot], tag: Tag) -> Bool {
  any slot in slots { slot.all_of.has(tag) or slot.any_of.has(tag) }
}

pub spec fn is_known(catalog: Catalog, tag: Tag) -> Bool {
  any character in catalog.characters { character.tags.has(tag) }
}

// Each is listed once, in byte order.
pub spec fn lists_unknown_tags(listed: [Tag], catalog: Catalog, slots: [Slot]) -> Bool {
  is_in_order = every i in 1..listed.size { listed[i - 1] < listed[i] }
  is_in_order and every tag: Tag {
    listed.has(tag) == (names(slots, tag) and not is_known(catalog, tag))
  }
}
