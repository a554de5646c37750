// What SPEC.md's words mean, said of the saved rules and players. The claims about replies are in
// these terms, so nothing here may depend on how the service works its answers out.
import ./catalog { Catalog, Holding, Tag }
import ./players { Player }
import ./rules { Rules, Slot }

// At this level, or a higher one.
pub spec fn owns(player: Player, id: Str, level: Int) -> Bool {
  any i, owned in player.characters { owned == id and player.levels[i] >= level }
}

pub spec fn lends(loans: [Holding], id: Str, level: Int) -> Bool {
  any loan in loans { loan.character == id and loan.level >= level }
}

pub spec fn can_field(player: Player, loans: [Holding], id: Str, level: Int) -> Bool {
  owns(player, id, level) or lends(loans, id, level)
}

// Each slot has a different character of the catalog, who has the slot's tags, and whom the player
// owns or is lent at the slot's level.
pub spec fn is_team(catalog: Catalog, rules: Rules, player: Player, members: [Size]) -> Bool {
  members.size == rules.slots.size and every i, slot in rules.slots {
    catalog.characters.get(members[i]) is some(character)
      and slot.suits(character.tags)
      and can_field(player, rules.loans, character.id, slot.min_level)
      and every earlier in 0..i { members[earlier] != members[i] }
  }
}

pub spec fn team_cost(catalog: Catalog, members: [Size]) -> Int {
  members.sum(member => catalog.characters.get(member)?.cost else 0)
}

pub spec fn is_lowest_cost(catalog: Catalog, rules: Rules, player: Player, cost: Int) -> Bool {
  is_reached = any members: List<Size> {
    is_team(catalog, rules, player, members) and team_cost(catalog, members) == cost
  }

  is_reached and every members: List<Size> {
    if is_team(catalog, rules, player, members) { cost <= team_cost(catalog, members) }
  }
}

pub spec fn has_team(catalog: Catalog, rules: Rules, player: Player) -> Bool {
  any members: List<Size> { is_team(catalog, rules, player, members) }
}

pub spec fn is_eligible(catalog: Catalog, rules: Rules, player: Player) -> Bool {
  any members: List<Size> {
    is_team(catalog, rules, player, members) and team_cost(catalog, members) <= rules.cost_limit
  }
}

pub type Status = eligible | over_cost_limit | missing_characters

pub spec fn status_of(catalog: Catalog, rules: Rules, player: Player) -> Status {
  if is_eligible(catalog, rules, player) { return :eligible }
  if has_team(catalog, rules, player) { :over_cost_limit } else { :missing_characters }
}

pub spec fn names(slots: [Slot], tag: Tag) -> Bool {
  any slot in slots { slot.all_of.has(tag) or slot.any_of.has(tag) }
}

pub spec fn is_known(catalog: Catalog, tag: Tag) -> Bool {
  any character in catalog.characters { character.tags.has(tag) }
}

// Each is listed once, in byte order.
pub spec fn lists_unknown_tags(listed: [Tag], catalog: Catalog, slots: [Slot]) -> Bool {
  is_in_order = every i in 1..listed.size { listed[i - 1] < listed[i] }
  is_in_order and every tag: Tag {
    listed.has(tag) == (names(slots, tag) and not is_known(catalog, tag))
  }
}
