part of combinations

spec fn is_partway(made: [Change], rules: Rules, changed: Rules) -> Bool {
  differ_just_by(rules, changed, made)
    and changed.loans.size == rules.loans.size + count_new_loans(made, rules)
}

// The changes before this one left its slot, its character or the limit alone.
proof fn only_room_can_run_out(changes: [Change], done: Size, rules: Rules, changed: Rules) {
  require done < changes.size, is_partway(changes[..done], rules, changed)
  require are_independent(changes), every change in changes { change.is_valid_for(rules) }
  claim if changes[done] is :lend(loan) {
    has_loan_of(changed.loans, loan.character) == has_loan_of(rules.loans, loan.character)
  }

  claim if can_be_combined(changes, rules) { changes[done].is_valid_for(changed) }
}

proof fn one_more_is_made(
  changes: [Change],
  done: Size,
  rules: Rules,
  changed: Rules,
  next: Rules,
) {
  require done < changes.size, is_partway(changes[..done], rules, changed)
  require are_independent(changes), every change in changes { change.is_valid_for(rules) }
  require differ_just_by(changed, next, [changes[done]])
  require next.loans.size == changed.loans.size + count_new_loans([changes[done]], changed)
  claim is_partway(changes[..done + 1], rules, next)

  only_room_can_run_out(changes, done, rules, changed)
}
