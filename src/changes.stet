// The three ways in which a designer can open an event to more players.
import error
import json { Json }
import ./catalog { Catalog, Character, Holding, Level, Tag, is_within_cap }
import ./meaning { has_loan_of, is_above, is_eligible, is_team, lends }
import ./players { Player }
import ./rules { Rules, Slot, Slots, max_loans }
import ./search { above_any_team }

// `slot` counts from 0.
pub data Loosening { slot: Size, to: Slot }

// It may be negative, so that every number below the event's limit gets the same refusal.
pub type NewLimit = Int where it < above_any_team
pub data Raise { to: NewLimit }

pub type Change = lend(Holding) | loosen(Loosening) | raise_cost_limit(Raise)
pub Change is Json { tag = :member("type") }

// This goes by the slots' words alone, so it stays true whatever characters the game adds.
pub fn is_as_loose(after: Slot, before: Slot) -> Bool {
  claim result
    == (after.min_level <= before.min_level and every tags: List<Tag> {
      if before.suits(tags) { after.suits(tags) }
    })

  // Dropping tags, adding choices and lowering the level are always accepted.
  spec has_no_new_tag = every tag in after.all_of { before.all_of.has(tag) }
  spec has_every_choice = before.any_of.size > 0
    and every tag in before.any_of { after.any_of.has(tag) }
  claim if has_no_new_tag and (after.any_of.size == 0 or has_every_choice) {
    result == (after.min_level <= before.min_level)
  }

  // Another tag never counts against a character, so it's enough to try the fewest that suit.
  if after.min_level > before.min_level { return false }
  if before.any_of.is_empty() { return after.suits(before.all_of) }
  before.any_of.all(choice => after.suits((copy before.all_of) + [choice]))
}

pub spec fn Change.is_valid_for(self, rules: Rules) -> Bool {
  match self {
    :lend(loan) => rules.loans.size < max_loans or has_loan_of(rules.loans, loan.character)
    :loosen(Loosening { slot, to }) =>
      slot < rules.slots.size and is_as_loose(to, rules.slots[slot])
    :raise_cost_limit(raise) => raise.to >= rules.cost_limit
  }
}

pub spec fn Change.can_be_tried(self, catalog: Catalog, rules: Rules) -> Bool {
  @is_valid_for(rules) and if self is :lend(loan) { catalog.has(loan.character) }
}

// Trying a change and applying it both start here, so nothing is promised that can't be applied.
pub fn Change.validate(self, rules: Rules) {
  claim succeeds == @is_valid_for(rules)

  match self {
    :loosen(Loosening { slot, to }) => {
      before = rules.slots.get(slot)
        else fail error.bad_request("there's no slot {slot}, counting from 0", code: "unknown_slot")
      if not is_as_loose(to, before) {
        fail error.bad_request("slot {slot} would ask for something new", code: "not_looser")
      }
    }
    :lend(loan) => if not rules.has_room_to_lend(loan.character) {
      fail error.conflict("an event lends at most {max_loans} characters", code: "too_many_loans")
    }
    :raise_cost_limit(raise) => if raise.to < rules.cost_limit {
      fail error.bad_request("the cost limit is already {rules.cost_limit}", code: "not_looser")
    }
  }
}

// A comparison and a plan both refuse a change with this.
pub fn Change.validate_in(self, catalog: Catalog, rules: Rules) {
  claim succeeds == @can_be_tried(catalog, rules)

  @validate(rules)
  if self is :lend(loan) and not catalog.has(loan.character) {
    fail error.bad_request("a lent character isn't in the catalog", code: "unknown_character")
  }
}

pub fn Change.applied_to(self, rules: Rules) -> Rules {
  claim never panics
  claim succeeds == @is_valid_for(rules)
  claim if succeeds { differ_just_by(rules, result, [self]) }
  claim if succeeds {
    result.loans.size == rules.loans.size + count_new_loans([self], rules)
  }

  @validate(rules)
  var changed = Rules { ..copy rules, slots: @applied_to_slots(rules.slots) }
  match self {
    :loosen(_) => {}
    :lend(loan) => match rules.loans.find_where(each => each.character == loan.character) {
      some(i) =>
        changed.loans[i].level = better_loan(rules.loans[i].level, loan.level, rules.max_level)
      none => changed.loans.push(loan)
    }
    :raise_cost_limit(raise) => changed.cost_limit = raise.to
  }

  changed
}

// Each of thousands of outcomes needs just this part, and copying the loans too would slow them.
pub fn Change.applied_to_slots(self, take slots: Slots) -> Slots {
  if self is :loosen(loosening) { slots[loosening.slot] = loosening.to }
  slots
}

// Raising a loan over the cap would take it from the players who rely on it.
fn better_loan(one: Level, other: Level, cap: Level?) -> Level {
  (lower, higher) = (min(one, other), max(one, other))
  if is_within_cap(lower, cap) and not is_within_cap(higher, cap) { lower } else { higher }
}

// ## What it means to make changes
// One change is a list of one.

spec fn are_alternatives(one: Change, other: Change) -> Bool {
  match one {
    :lend(loan) => other is :lend(rival) and rival.character == loan.character
    :loosen(loosening) => other is :loosen(rival) and rival.slot == loosening.slot
    :raise_cost_limit(_) => other is :raise_cost_limit(_)
  }
}

pub spec fn are_independent(changes: [Change]) -> Bool {
  every i in 0..changes.size {
    every earlier in 0..i { not are_alternatives(changes[earlier], changes[i]) }
  }
}

pub spec fn count_new_loans(changes: [Change], rules: Rules) -> Int {
  changes.count(change => change is :lend(loan) and not has_loan_of(rules.loans, loan.character))
}

pub spec fn can_be_combined(changes: [Change], rules: Rules) -> Bool {
  (every change in changes { change.is_valid_for(rules) })
    and are_independent(changes)
    and rules.loans.size + count_new_loans(changes, rules) <= max_loans
}

// The changes go together, and `after` has all of them and is otherwise the same as `before`.
pub spec fn differ_just_by(before: Rules, after: Rules, changes: [Change]) -> Bool {
  can_be_combined(changes, before)
    and sets_slots(changes, before.slots, after.slots)
    and adds_loans(changes, before.loans, after.loans, before.max_level)
    and sets_limit(changes, before.cost_limit, after.cost_limit)
    and after.max_level == before.max_level
}

spec fn sets_slots(changes: [Change], before: [Slot], after: [Slot]) -> Bool {
  are_made = every change in changes {
    if change is :loosen(loosening) { after.get(loosening.slot) == loosening.to }
  }

  are_made and after.size == before.size and every i, slot in after {
    slot == before[i] or any change in changes { change is :loosen(made) and made.slot == i }
  }
}

pub spec fn offers(changes: [Change], cap: Level?, id: Str, level: Int) -> Bool {
  any change in changes {
    change is :lend(loan)
      and loan.character == id
      and loan.level >= level
      and not is_above(loan.level, cap)
  }
}

spec fn adds_loans(changes: [Change], before: [Holding], after: [Holding], cap: Level?) -> Bool {
  (after == before or any change in changes { change is :lend(_) }) and every id: Text {
    has_loan_of(after, id) == (has_loan_of(before, id) or offers(changes, none, id, 1))
      and every level: Level {
        lends(after, cap, id, level)
          == (lends(before, cap, id, level) or offers(changes, cap, id, level))
      }
  }
}

spec fn sets_limit(changes: [Change], before: Int, after: Int) -> Bool {
  are_made = every change in changes {
    if change is :raise_cost_limit(raise) { after == raise.to }
  }

  are_made and (after == before or any change in changes { change is :raise_cost_limit(_) })
}

// With more changes, each player keeps every team that they had with fewer. That includes none, so
// nothing that a designer applies shuts anybody out.
pub proof fn more_changes_admit_as_many(
  catalog: Catalog,
  player: Player,
  rules: Rules,
  fewer: [Change],
  with_fewer: Rules,
  more: [Change],
  with_more: Rules,
) {
  require differ_just_by(rules, with_fewer, fewer), differ_just_by(rules, with_more, more)
  require every change in fewer { more.has(change) }
  claim every members: List<Size> {
    if is_team(catalog, with_fewer, player, members) {
      is_team(catalog, with_more, player, members)
    }
  }

  claim if is_eligible(catalog, with_fewer, player) { is_eligible(catalog, with_more, player) }
}
