// Several changes that are made at once.
part proofs/combinations

import error
import ./changes { Change, are_independent, can_be_combined, count_new_loans, differ_just_by }
import ./meaning { has_loan_of }
import ./rules { Rules, max_loans }

pub const max_changes = 10

pub type Combination = List<Change> where 1 <= it.size <= max_changes

// What a change is about. Two with the same subject are alternatives.
type Subject = character(Text) | slot(Size) | cost_limit

fn subject_of(change: Change) -> Subject {
  match change {
    :lend(loan) => :character(loan.character)
    :loosen(loosening) => :slot(loosening.slot)
    :raise_cost_limit(_) => :cost_limit
  }
}

fn has_alternatives(changes: [Change]) -> Bool {
  claim result == not are_independent(changes)

  for i, change in changes {
    if changes[..i].any(earlier => subject_of(earlier) == subject_of(change)) { return true }
  }

  false
}

pub fn go_together(changes: [Change], rules: Rules) -> Bool {
  proved require every change in changes { change.is_valid_for(rules) }
  claim result == can_be_combined(changes, rules)

  new_loans =
    changes.count(change => change is :lend(loan) and not rules.is_lending(loan.character))
  not has_alternatives(changes) and rules.loans.size + new_loans <= max_loans
}

// Each change is judged against the rules as they are, and not as the ones before it leave them.
pub fn apply_all(changes: [Change], rules: Rules) -> Rules {
  claim never panics
  claim succeeds == can_be_combined(changes, rules)
  claim if succeeds { differ_just_by(rules, result, changes) }

  for change in changes { change.validate(rules) }
  if has_alternatives(changes) {
    fail error.bad_request("two of the changes are alternatives", code: "conflicting_changes")
  }

  // All that can still go wrong is that the loans run out of room.
  var changed = rules
  for done, change in changes {
    // The changes so far have all been made, and no others.
    invariant is_partway(changes[..done], rules, changed)

    next = change.applied_to(changed)
    proof one_more_is_made(changes, done, rules, changed, next)
    changed = next
  }

  changed
}
