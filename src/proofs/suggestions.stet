part of suggestions

spec fn is_best_loan(change: Change, rules: Rules, character: Character) -> Bool {
  change is :lend(loan)
    and loan.character == character.id
    and (any slot in rules.slots { slot.min_level == loan.level })
    and every slot in rules.slots {
      if slot.suits(character.tags) { slot.min_level <= loan.level }
    }
}

spec fn has_best_loans(tried: [Change], catalog: Catalog, rules: Rules) -> Bool {
  every character in catalog.characters {
    if rules.has_room_to_lend(character.id)
        and any slot in rules.slots { slot.suits(character.tags) } {
      any change in tried { is_best_loan(change, rules, character) }
    }
  }
}

// The slot is open already, or one of the changes opens it or its twin.
spec fn opens(tried: [Change], rules: Rules, slot: Slot) -> Bool {
  slot == Slot {} or any change in tried {
    change is :loosen(loosening)
      and loosening.to == Slot {}
      and rules.slots.get(loosening.slot) == slot
  }
}

proof fn no_change_is_better(
  tried: [Change],
  catalog: Catalog,
  rules: Rules,
  change: Change,
  rival: Rules,
) {
  require has_best_loans(tried, catalog, rules),
    every slot in rules.slots { opens(tried, rules, slot) }
  require change is not :raise_cost_limit(_), differ_just_by(rules, rival, [change])
  claim can_match(tried, catalog, rules, rival)

  match change {
    :lend(loan) => no_loan_is_better(tried, catalog, rules, loan, rival)
    :loosen(loosening) => no_loosening_is_better(tried, catalog, rules, loosening, rival)
    :raise_cost_limit(_) => {}
  }
}

// A character's level only matters up to the highest that is asked by a slot which it suits.
proof fn no_loan_is_better(
  tried: [Change],
  catalog: Catalog,
  rules: Rules,
  loan: Holding,
  rival: Rules,
) {
  require has_best_loans(tried, catalog, rules), differ_just_by(rules, rival, [Change.lend(loan)])
  claim can_match(tried, catalog, rules, rival)

  // If that is above the cap, no loan could fill the slot.
  if any slot in rules.slots { is_above(slot.min_level, rules.max_level) } {
    prove every player: Player { not is_eligible(catalog, rival, player) }
    return
  }

  prove every character in catalog.characters {
    every change in tried {
      every applied: Rules {
        if character.id == loan.character
            and is_best_loan(change, rules, character)
            and differ_just_by(rules, applied, [change]) {
          admits_all_of(catalog, applied, rival)
        }
      }
    }
  } by {
    prove every player: Player {
      every members: List<Size> {
        if is_team(catalog, rival, player, members) { is_team(catalog, applied, player, members) }
      }
    }
  }
}

// An open slot takes whoever any loosening of it would.
proof fn no_loosening_is_better(
  tried: [Change],
  catalog: Catalog,
  rules: Rules,
  loosening: Loosening,
  rival: Rules,
) {
  require differ_just_by(rules, rival, [Change.loosen(loosening)]),
    opens(tried, rules, rules.slots[loosening.slot])
  claim can_match(tried, catalog, rules, rival)

  prove every twin: Size {
    every opened: Rules {
      every player: Player {
        every members: List<Size> {
          if rules.slots.get(twin) == rules.slots[loosening.slot]
              and differ_just_by(rules, opened, [
                Change.loosen(Loosening { slot: twin, to: Slot {} }),
              ])
              and is_team(catalog, rival, player, members)
              and team_cost(catalog, members) <= rival.cost_limit {
            is_eligible(catalog, opened, player)
          }
        }
      }
    }
  } by {
    // If it's the slot's twin that was opened, their two members change places.
    swapped = members
      .with_item_at(twin, members[loosening.slot])
      .with_item_at(loosening.slot, members[twin])
    prove is_team(catalog, opened, player, swapped)
  }
}

// ## From the changes that were tried to the numbers in a reply

// The rival rules would add nobody, or no more players than a change that was tried.
spec fn has_as_large_a_gain(survey: Survey, gains: [Gain], rival: Rules) -> Bool {
  gained = count_in_all(survey.seen, survey.catalog, rival, :eligible)
    - survey.participation.total.eligible
  gained <= 0 or any gain in gains { gained <= gain.by_tenure.sum() }
}

proof fn a_match_counts_as_many(survey: Survey, gains: [Gain], rival: Rules) {
  spec rules = survey.challenge.rules

  require gains.map(gain => gain.change) == survey.tried,
    every gain in gains { gain.is_true_of(survey) }
  require can_match(survey.tried, survey.catalog, rules, rival)

  claim has_as_large_a_gain(survey, gains, rival)

  prove every wider: Rules {
    if admits_all_of(survey.catalog, wider, rival) {
      count_in_all(survey.seen, survey.catalog, rival, :eligible)
        <= count_in_all(survey.seen, survey.catalog, wider, :eligible)
    }
  }

  // A gain speaks of the rules that its change would give, so there have to be such rules.
  prove every gain in gains {
    gain.change.applied_to(rules) returns applied and differ_just_by(rules, applied, [gain.change])
  }
}
