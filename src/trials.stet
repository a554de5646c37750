// Tries changes on one player, without applying them to the event.
import error
import ./catalog { Catalog, Level }
import ./changes { Change, is_as_loose }
import ./eligibility { can_enter, granted, judge, need_of }
import ./loans { cheapest_rests, enters_with_loan }
import ./rules { Rules, Slot }
import ./teams { Formation }

// A change, worked out against the catalog. A loosening holds all of the slots as they would be.
pub type Trial = lend(character: Size, level: Level) | loosen(Formation)

pub fn Trial.new(catalog: Catalog, rules: Rules, formation: Formation, change: Change) -> Trial {
  change.validate(rules)
  match change {
    :loosen(loosening) => {
      var needs = formation.needs
      needs[loosening.slot] = need_of(catalog, loosening.to)
      :loosen(Formation { costs: formation.costs, needs })
    }
    :lend(loan) => {
      if not catalog.has(loan.character) {
        fail error.bad_request("a lent character isn't in the catalog", code: "unknown_character")
      }

      :lend(catalog.position(loan.character), loan.level)
    }
  }
}

pub spec fn admits(trial: Trial, formation: Formation, cost_limit: Int, levels: [Int]) -> Bool {
  match trial {
    :lend(character, level) => can_enter(formation, cost_limit, granted(levels, character, level))
    :loosen(looser) => can_enter(looser, cost_limit, levels)
  }
}

// Says of each trial, by itself, whether it would admit a player who can't enter yet.
pub fn try_each(
  trials: [Trial],
  formation: Formation,
  cost_limit: Int,
  levels: [Int],
) -> List<Bool> {
  proved require not can_enter(formation, cost_limit, levels)
  claim result.size == trials.size
  claim every i, trial in trials { result[i] == admits(trial, formation, cost_limit, levels) }

  rests = cheapest_rests(formation, levels)
  var answers = List<Bool>()
  for trial in trials {
    answers.push(match trial {
      :loosen(looser) => judge(looser, cost_limit, levels) is :eligible(_)
      :lend(character, level) =>
        enters_with_loan(formation, cost_limit, levels, rests, character, level)
    })
  }

  answers
}
