// The two ways in which a designer can open an event to more players.
import error
import json { Json }
import ./catalog { Character, Holding }
import ./rules { Rules, Slot, max_loans }

// `slot` counts from 0.
pub data Loosening { slot: Size, to: Slot }

pub type Change = lend(Holding) | loosen(Loosening)
pub Change is Json { tag = :member("type") }

// This goes by the slots' words alone, so it stays true whatever characters the game adds.
pub fn is_as_loose(after: Slot, before: Slot) -> Bool {
  claim if result {
    after.min_level <= before.min_level and every character: Character {
      if before.suits(character) { after.suits(character) }
    }
  }

  keeps_choices = after.any_of.is_empty()
    or after.any_of.any(tag => before.all_of.has(tag))
    or (not before.any_of.is_empty() and before.any_of.all(tag => after.any_of.has(tag)))

  keeps_choices
    and after.all_of.all(tag => before.all_of.has(tag))
    and after.min_level <= before.min_level
}

// Trying a change and applying it both start here, so nothing is promised that can't be applied.
pub fn Change.validate(self, rules: Rules) {
  match self {
    :loosen(Loosening { slot, to }) => {
      before = rules.slots.get(slot)
        else fail error.bad_request("there's no slot {slot}, counting from 0", code: "unknown_slot")
      if not is_as_loose(to, before) {
        fail error.bad_request("slot {slot} would ask for something new", code: "not_looser")
      }
    }
    :lend(loan) => if not rules.has_room_to_lend(loan.character) {
      fail error.conflict("an event lends at most {max_loans} characters", code: "too_many_loans")
    }
  }
}

pub fn Change.applied_to(self, rules: Rules) -> Rules {
  @validate(rules)
  var changed = rules
  match self {
    :loosen(loosening) => changed.slots[loosening.slot] = loosening.to
    :lend(loan) => match rules.loans.find_where(each => each.character == loan.character) {
      some(i) => changed.loans[i].level = max(rules.loans[i].level, loan.level)
      none => changed.loans.push(loan)
    }
  }

  changed
}
