part of roster

// Whoever had slot `from` on the roster has slot `to` in `fits`, and so does anybody whom the new
// levels let meet its need.
proof fn marks_carry_over(
  roster: Roster,
  from: Size,
  fits: [SlotSet],
  to: Size,
  levels: [Int],
  team_size: Int,
) {
  require from < roster.formation.needs.size, team_size <= roster.formation.needs.size
  require fits.size == roster.fits.size, levels.size == roster.levels.size

  spec held = roster.held.positions
  spec need = roster.formation.needs[from]

  require every character, level in levels {
    level == roster.levels[character] or held.has(character)
  }

  require every seat, character in held {
    if levels[character] == roster.levels[character] and not fits[seat].has(to) {
      not roster.fits[seat].has(from)
    } else {
      fits[seat].has(to) == qualifies(need, levels, character)
    }
  }

  require every character in held {
    if qualifies(need, roster.levels, character) { qualifies(need, levels, character) }
  }

  claim is_marked(held, fits, to, need, levels, team_size)

  stand_ins_carry_over(
    need,
    marked(held, roster.fits, from),
    roster.levels,
    roster.formation.needs.size,
    marked(held, fits, to),
    levels,
    team_size,
  )
}
