// The three ways in which a designer can open an event to more players.
import error
import json { Json }
import ./catalog { Catalog, Character, Holding, Level, Tag, is_within_cap }
import ./meaning { has_loan_of, is_above, is_eligible, is_team, lends }
import ./players { Player }
import ./rules { Rules, Slot, max_loans }
import ./search { above_any_team }

// `slot` counts from 0.
pub data Loosening { slot: Size, to: Slot }

// It may be negative, so that every number below the event's limit gets the same refusal.
pub type NewLimit = Int where it < above_any_team
pub data Raise { to: NewLimit }

pub type Change = lend(Holding) | loosen(Loosening) | raise_cost_limit(Raise)
pub Change is Json { tag = :member("type") }

// This goes by the slots' words alone, so it stays true whatever characters the game adds.
pub fn is_as_loose(after: Slot, before: Slot) -> Bool {
  claim result
    == (after.min_level <= before.min_level and every tags: List<Tag> {
      if before.suits(tags) { after.suits(tags) }
    })

  // Dropping tags, adding choices and lowering the level are always accepted.
  spec has_no_new_tag = every tag in after.all_of { before.all_of.has(tag) }
  spec has_every_choice = before.any_of.size > 0
    and every tag in before.any_of { after.any_of.has(tag) }
  claim if has_no_new_tag and (after.any_of.size == 0 or has_every_choice) {
    result == (after.min_level <= before.min_level)
  }

  // Another tag never counts against a character, so it's enough to try the fewest that suit.
  if after.min_level > before.min_level { return false }
  if before.any_of.is_empty() { return after.suits(before.all_of) }
  before.any_of.all(choice => after.suits((copy before.all_of) + [choice]))
}

pub spec fn Change.is_valid_for(self, rules: Rules) -> Bool {
  match self {
    :lend(loan) => rules.loans.size < max_loans or has_loan_of(rules.loans, loan.character)
    :loosen(Loosening { slot, to }) =>
      slot < rules.slots.size and is_as_loose(to, rules.slots[slot])
    :raise_cost_limit(raise) => raise.to >= rules.cost_limit
  }
}

pub spec fn Change.can_be_tried(self, catalog: Catalog, rules: Rules) -> Bool {
  @is_valid_for(rules) and if self is :lend(loan) { catalog.has(loan.character) }
}

// Trying a change and applying it both start here, so nothing is promised that can't be applied.
pub fn Change.validate(self, rules: Rules) {
  claim succeeds == @is_valid_for(rules)

  match self {
    :loosen(Loosening { slot, to }) => {
      before = rules.slots.get(slot)
        else fail error.bad_request("there's no slot {slot}, counting from 0", code: "unknown_slot")
      if not is_as_loose(to, before) {
        fail error.bad_request("slot {slot} would ask for something new", code: "not_looser")
      }
    }
    :lend(loan) => if not rules.has_room_to_lend(loan.character) {
      fail error.conflict("an event lends at most {max_loans} characters", code: "too_many_loans")
    }
    :raise_cost_limit(raise) => if raise.to < rules.cost_limit {
      fail error.bad_request("the cost limit is already {rules.cost_limit}", code: "not_looser")
    }
  }
}

// A comparison and a plan both refuse a change with this.
pub fn Change.validate_in(self, catalog: Catalog, rules: Rules) {
  claim succeeds == @can_be_tried(catalog, rules)

  @validate(rules)
  if self is :lend(loan) and not catalog.has(loan.character) {
    fail error.bad_request("a lent character isn't in the catalog", code: "unknown_character")
  }
}

// `after` lends all that `before` does, and the loan if it's within the cap, and nothing else.
pub spec fn adds_loan(before: [Holding], after: [Holding], loan: Holding, cap: Level?) -> Bool {
  every id: Text {
    has_loan_of(after, id) == (has_loan_of(before, id) or id == loan.character)
      and every level: Level {
        lends(after, cap, id, level)
          == (lends(before, cap, id, level)
            or (id == loan.character and level <= loan.level and not is_above(loan.level, cap)))
      }
  }
}

// The two differ by this change alone.
pub spec fn Change.turns(self, before: Rules, after: Rules) -> Bool {
  cost_limit = if self is :raise_cost_limit(raise) { raise.to } else { before.cost_limit }
  cap = before.max_level
  @is_valid_for(before)
    and after.cost_limit == cost_limit
    and after.max_level == cap
    and match self {
      :lend(loan) => after.slots == before.slots and adds_loan(before.loans, after.loans, loan, cap)
      :loosen(Loosening { slot, to }) =>
        after.slots == before.slots.with_item_at(slot, to) and after.loans == before.loans
      :raise_cost_limit(_) => after.slots == before.slots and after.loans == before.loans
    }
}

pub fn Change.applied_to(self, rules: Rules) -> Rules {
  claim never panics
  claim succeeds == @is_valid_for(rules)
  claim if succeeds { @turns(rules, result) }
  spec is_new_loan = self is :lend(loan) and not has_loan_of(rules.loans, loan.character)
  claim if succeeds { result.loans.size == rules.loans.size + Int(is_new_loan) }

  @validate(rules)
  var changed = copy rules
  match self {
    :loosen(loosening) => changed.slots[loosening.slot] = loosening.to
    :lend(loan) => match rules.loans.find_where(each => each.character == loan.character) {
      some(i) =>
        changed.loans[i].level = better_loan(rules.loans[i].level, loan.level, rules.max_level)
      none => changed.loans.push(loan)
    }
    :raise_cost_limit(raise) => changed.cost_limit = raise.to
  }

  changed
}

// Raising a loan over the cap would take it from the players who rely on it.
fn better_loan(one: Level, other: Level, cap: Level?) -> Level {
  (lower, higher) = (min(one, other), max(one, other))
  if is_within_cap(lower, cap) and not is_within_cap(higher, cap) { lower } else { higher }
}

// Whatever a designer applies, each player keeps every team that they had. This is why a comparison
// only has to try its changes on the players who can't enter yet.
pub proof fn no_change_shuts_anybody_out(
  catalog: Catalog,
  player: Player,
  change: Change,
  before: Rules,
  after: Rules,
) {
  require change.turns(before, after)
  claim every members: List<Size> {
    if is_team(catalog, before, player, members) { is_team(catalog, after, player, members) }
  }

  claim if is_eligible(catalog, before, player) { is_eligible(catalog, after, player) }
}
