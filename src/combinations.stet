// Several changes that are made at once.
import error
import ./changes { Change }
import ./rules { Rules, max_loans }

pub const max_changes = 10

pub type Combination = List<Change> where 1 <= it.size <= max_changes

fn are_alternatives(one: Change, other: Change) -> Bool {
  match one {
    :lend(loan) => other is :lend(rival) and rival.character == loan.character
    :loosen(loosening) => other is :loosen(rival) and rival.slot == loosening.slot
    :raise_cost_limit(_) => other is :raise_cost_limit(_)
  }
}

fn has_alternatives(changes: [Change]) -> Bool {
  for i, change in changes {
    if changes[..i].any(earlier => are_alternatives(earlier, change)) { return true }
  }

  false
}

// Supposes that each change is acceptable by itself.
pub fn go_together(changes: [Change], rules: Rules) -> Bool {
  new_loans = changes.count(
    change => change is :lend(loan)
      and not rules.loans.any(each => each.character == loan.character)
  )
  not has_alternatives(changes) and rules.loans.size + new_loans <= max_loans
}

// Each change is judged against the rules as they are, and not as the ones before it leave them.
pub fn apply_all(changes: [Change], rules: Rules) -> Rules {
  for change in changes { change.validate(rules) }
  if has_alternatives(changes) {
    fail error.bad_request("two of the changes are alternatives", code: "conflicting_changes")
  }

  // All that can still go wrong is that the loans run out of room.
  var changed = rules
  for change in changes { changed = change.applied_to(changed) }
  changed
}
