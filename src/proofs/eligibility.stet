part of eligibility

// Working in positions and levels loses nothing, and adds nothing.
pub proof fn teams_are_the_same(
  catalog: Catalog,
  rules: Rules,
  player: Player,
  formation: Formation,
  levels: [Int],
) {
  require is_formation_of(formation, rules.slots, rules.max_level, catalog)
  require is_collection_of(levels, player, rules, catalog)
  claim every members: List<Size> {
    fills(formation.needs, levels, members) == is_team(catalog, rules, player, members)
  }

  claim every members: List<Size> {
    cost_of(formation.costs, members) == team_cost(catalog, members)
  }

  claim can_enter(formation, rules.cost_limit, levels) == is_eligible(catalog, rules, player)
}
