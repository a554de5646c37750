part of eligibility

// Working in positions and levels loses nothing, and adds nothing.
pub proof fn teams_are_the_same(
  catalog: Catalog,
  rules: Rules,
  player: Player,
  formation: Formation,
  levels: [Int],
) {
  require is_formation_of(formation, rules.slots, rules.max_level, catalog)
  require is_collection_of(levels, player, rules, catalog)
  claim every members: List<Size> {
    fills(formation.needs, levels, members) == is_team(catalog, rules, player, members)
  }

  claim every members: List<Size> {
    cost_of(formation.costs, members) == team_cost(catalog, members)
  }

  claim can_enter(formation, rules.cost_limit, levels) == is_eligible(catalog, rules, player)
}

// No loan lifts a character over the cap.
pub proof fn only_the_outgrown_are_above(
  catalog: Catalog,
  rules: Rules,
  player: Player,
  levels: [Int],
) {
  require is_collection_of(levels, player, rules, catalog)
  claim every position, character in catalog.characters {
    is_above(levels[position], rules.max_level)
      == has_outgrown(player, rules.max_level, character.id)
  }
}
