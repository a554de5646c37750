// Tries changes on one player, without applying them to the event.
import ./catalog { Catalog, Level, is_within_cap }
import ./changes { Change, differ_just_by }
import ./eligibility {
  Challenge, Verdict, can_enter, granted, is_collection_of, is_formation_of, judge, need_of,
  teams_are_the_same,
}
import ./loans { enters_with_loan }
import ./meaning { is_above, is_eligible }
import ./players { Player }
import ./rests { Rests, differs_only_in, enters_if_loosened }
import ./roster { Roster, are_slots_for, slots_for }
import ./rules { Rules }
import ./slot_sets { SlotSet }
import ./teams { Formation }

// A change, worked out against the catalog. A loan holds the slots that the lent copy could fill,
// and a loosening holds all of the slots as they would be.
pub type Trial =
  | lend(character: Size, level: Level, slots: SlotSet)
  | lend_above_cap
  | loosen(slot: Size, looser: Formation)
  | raise_cost_limit(to: Int)

pub spec fn Trial.is_of(self, change: Change, catalog: Catalog, rules: Rules) -> Bool {
  change.is_valid_for(rules) and match change {
    :lend(loan) if is_above(loan.level, rules.max_level) => self is :lend_above_cap
    :lend(loan) => self is :lend(character, level, slots)
      and character < catalog.characters.size
      and catalog.characters[character].id == loan.character
      and level == loan.level
      and every i, slot in rules.slots {
        slots.has(i) == (slot.suits(catalog.characters[character].tags) and level >= slot.min_level)
      }
    :loosen(loosening) => self is :loosen(slot, looser)
      and slot == loosening.slot
      and is_formation_of(
        looser,
        rules.slots.with_item_at(loosening.slot, loosening.to),
        rules.max_level,
        catalog,
      )
    :raise_cost_limit(raise) => self is :raise_cost_limit(to) and to == raise.to
  }
}

pub fn Trial.new(catalog: Catalog, rules: Rules, formation: Formation, change: Change) -> Trial {
  proved require is_formation_of(formation, rules.slots, rules.max_level, catalog)
  claim never panics
  claim succeeds == change.can_be_tried(catalog, rules)
  claim if succeeds { result.is_of(change, catalog, rules) }

  change.validate_in(catalog, rules)
  match change {
    :loosen(loosening) => {
      var needs = formation.needs
      needs[loosening.slot] = need_of(catalog, loosening.to, rules.max_level)
      :loosen(loosening.slot, Formation { costs: formation.costs, needs })
    }
    :lend(loan) if not is_within_cap(loan.level, rules.max_level) => :lend_above_cap
    :lend(loan) => {
      character = catalog.position(loan.character)
      :lend(character, loan.level, slots_for(formation.needs, character, loan.level))
    }
    :raise_cost_limit(raise) => :raise_cost_limit(raise.to)
  }
}

pub spec fn admits(trial: Trial, formation: Formation, cost_limit: Int, levels: [Int]) -> Bool {
  match trial {
    :lend(character, level, _) =>
      can_enter(formation, cost_limit, granted(levels, character, level))
    :lend_above_cap => can_enter(formation, cost_limit, levels)
    :loosen(_, looser) => can_enter(looser, cost_limit, levels)
    :raise_cost_limit(to) => can_enter(formation, to, levels)
  }
}

// Says of each trial, by itself, whether it would admit a player who can't enter yet.
pub fn try_each(
  trials: [Trial],
  formation: Formation,
  cost_limit: Int,
  levels: [Int],
  verdict: Verdict,
) -> List<Bool> {
  proved require levels.size == formation.costs.size
  proved require every trial in trials {
    match trial {
      :lend(character, level, slots) => character < levels.size
        and are_slots_for(slots, formation.needs, character, level)
        and every need in formation.needs { not is_above(level, need.max_level) }
      :loosen(slot, looser) => differs_only_in(slot, formation, looser)
      :lend_above_cap | :raise_cost_limit(_) => true
    }
  }

  proved require verdict == judge(formation, cost_limit, levels), verdict is not :eligible(_)
  claim result.size == trials.size
  claim every i, trial in trials { result[i] == admits(trial, formation, cost_limit, levels) }

  roster = Roster(formation, levels)
  rests = Rests(roster, cost_limit)
  var answers = List<Bool>()
  for trial in trials {
    answers.push(match trial {
      :loosen(slot, looser) => enters_if_loosened(roster, rests, slot, looser)
      :lend(character, level, slots) => enters_with_loan(roster, rests, character, level, slots)
      :lend_above_cap => false
      :raise_cost_limit(to) => verdict is :over_cost_limit(lowest_cost) and lowest_cost <= to
    })
  }

  answers
}

// A trial admits just the players who will be eligible once its change has been applied.
pub proof fn trial_is_true(
  catalog: Catalog,
  player: Player,
  challenge: Challenge,
  levels: [Int],
  trial: Trial,
  change: Change,
  applied: Rules,
) {
  require challenge.is_for(catalog), is_collection_of(levels, player, challenge.rules, catalog)
  require trial.is_of(change, catalog, challenge.rules),
    differ_just_by(challenge.rules, applied, [change])
  claim admits(trial, challenge.formation, challenge.cost_limit, levels)
    == is_eligible(catalog, applied, player)

  match trial {
    :lend(character, level, _) => teams_are_the_same(
      catalog,
      applied,
      player,
      challenge.formation,
      granted(levels, character, level),
    )
    :loosen(_, looser) => teams_are_the_same(catalog, applied, player, looser, levels)
    :lend_above_cap | :raise_cost_limit(_) =>
      teams_are_the_same(catalog, applied, player, challenge.formation, levels)
  }
}
