// Several changes that are made at once.
part proofs/combinations

import error
import ./catalog { Catalog, Holding, Level }
import ./changes { Change }
import ./meaning { has_loan_of, is_above, is_eligible, is_team, lends }
import ./players { Player }
import ./rules { Rules, Slot, max_loans }

pub const max_changes = 10

pub type Combination = List<Change> where 1 <= it.size <= max_changes

// ## What the claims mean by them

spec fn are_alternatives(one: Change, other: Change) -> Bool {
  match one {
    :lend(loan) => other is :lend(rival) and rival.character == loan.character
    :loosen(loosening) => other is :loosen(rival) and rival.slot == loosening.slot
    :raise_cost_limit(_) => other is :raise_cost_limit(_)
  }
}

spec fn are_independent(changes: [Change]) -> Bool {
  every i in 0..changes.size {
    every earlier in 0..i { not are_alternatives(changes[earlier], changes[i]) }
  }
}

spec fn count_new_loans(changes: [Change], rules: Rules) -> Int {
  changes.count(change => change is :lend(loan) and not has_loan_of(rules.loans, loan.character))
}

pub spec fn can_be_combined(changes: [Change], rules: Rules) -> Bool {
  (every change in changes { change.is_valid_for(rules) })
    and are_independent(changes)
    and rules.loans.size + count_new_loans(changes, rules) <= max_loans
}

// The two differ by these changes alone.
pub spec fn all_turn(changes: [Change], before: Rules, after: Rules) -> Bool {
  can_be_combined(changes, before)
    and sets_slots(changes, before.slots, after.slots)
    and adds_loans(changes, before.loans, after.loans, before.max_level)
    and sets_limit(changes, before.cost_limit, after.cost_limit)
    and after.max_level == before.max_level
}

spec fn sets_slots(changes: [Change], before: [Slot], after: [Slot]) -> Bool {
  are_made = every change in changes {
    if change is :loosen(loosening) { after.get(loosening.slot) == loosening.to }
  }

  are_made and after.size == before.size and every i, slot in after {
    slot == before[i] or any change in changes { change is :loosen(made) and made.slot == i }
  }
}

pub spec fn offers(changes: [Change], cap: Level?, id: Str, level: Int) -> Bool {
  any change in changes {
    change is :lend(loan)
      and loan.character == id
      and loan.level >= level
      and not is_above(loan.level, cap)
  }
}

spec fn adds_loans(changes: [Change], before: [Holding], after: [Holding], cap: Level?) -> Bool {
  every id: Text {
    has_loan_of(after, id) == (has_loan_of(before, id) or offers(changes, none, id, 1))
      and every level: Level {
        lends(after, cap, id, level)
          == (lends(before, cap, id, level) or offers(changes, cap, id, level))
      }
  }
}

spec fn sets_limit(changes: [Change], before: Int, after: Int) -> Bool {
  are_made = every change in changes {
    if change is :raise_cost_limit(raise) { after == raise.to }
  }

  are_made and (after == before or any change in changes { change is :raise_cost_limit(_) })
}

// ## Making them

// What a change is about. Two with the same subject are alternatives.
type Subject = character(Text) | slot(Size) | cost_limit

fn subject_of(change: Change) -> Subject {
  match change {
    :lend(loan) => :character(loan.character)
    :loosen(loosening) => :slot(loosening.slot)
    :raise_cost_limit(_) => :cost_limit
  }
}

fn has_alternatives(changes: [Change]) -> Bool {
  claim result == not are_independent(changes)

  for i, change in changes {
    if changes[..i].any(earlier => subject_of(earlier) == subject_of(change)) { return true }
  }

  false
}

pub fn go_together(changes: [Change], rules: Rules) -> Bool {
  proved require every change in changes { change.is_valid_for(rules) }
  claim result == can_be_combined(changes, rules)

  new_loans =
    changes.count(change => change is :lend(loan) and not rules.is_lending(loan.character))
  not has_alternatives(changes) and rules.loans.size + new_loans <= max_loans
}

// Each change is judged against the rules as they are, and not as the ones before it leave them.
pub fn apply_all(changes: [Change], rules: Rules) -> Rules {
  claim never panics
  claim succeeds == can_be_combined(changes, rules)
  claim if succeeds { all_turn(changes, rules, result) }
  claim if succeeds and changes.size == 1 { changes[0].turns(rules, result) }

  for change in changes { change.validate(rules) }
  if has_alternatives(changes) {
    fail error.bad_request("two of the changes are alternatives", code: "conflicting_changes")
  }

  // All that can still go wrong is that the loans run out of room.
  var changed = rules
  for done, change in changes {
    // The changes so far have all been made, and no others.
    invariant is_partway(changes[..done], rules, changed)
    invariant if done == 0 {
      changed == rules
    } else {
      done > 1 or changes[0].turns(rules, changed)
    }

    next = change.applied_to(changed)
    proof one_more_is_made(changes, done, rules, changed, next)
    changed = next
  }

  changed
}

// Whatever a designer applies, each player keeps every team that they had.
pub proof fn no_set_shuts_anybody_out(
  catalog: Catalog,
  player: Player,
  changes: [Change],
  before: Rules,
  after: Rules,
) {
  require all_turn(changes, before, after)
  claim every members: List<Size> {
    if is_team(catalog, before, player, members) { is_team(catalog, after, player, members) }
  }

  claim if is_eligible(catalog, before, player) { is_eligible(catalog, after, player) }
}

// Nor does adding changes to a set shut out anybody whom that set admits.
pub proof fn more_changes_admit_as_many(
  catalog: Catalog,
  player: Player,
  rules: Rules,
  fewer: [Change],
  with_fewer: Rules,
  more: [Change],
  with_more: Rules,
) {
  require all_turn(fewer, rules, with_fewer), all_turn(more, rules, with_more)
  require every change in fewer { more.has(change) }
  claim every members: List<Size> {
    if is_team(catalog, with_fewer, player, members) {
      is_team(catalog, with_more, player, members)
    }
  }

  claim if is_eligible(catalog, with_fewer, player) { is_eligible(catalog, with_more, player) }
}
