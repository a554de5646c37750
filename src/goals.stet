// Whom an event has to reach.
import error
import json { Json }
import ./participation { Participation, Tenure }

pub type Percent = Int where 1 <= it <= 100

// A goal with no `tenure` is about all players.
pub data Goal is Json { tenure: Tenure? = none, percent: Percent }
pub type Goals = List<Goal> where 1 <= it.size <= 6

pub fn check_distinct(goals: [Goal]) {
  for i, goal in goals {
    is_repeat = goals[..i].any(earlier => earlier.tenure == goal.tenure)
    error.check(not is_repeat, "two goals are about the same players", code: "duplicate")
  }
}

// How many more players the goal needs. `eligible` is in the order of Tenure's cases.
pub fn Goal.shortfall(self, baseline: Participation, eligible: [Size]) -> Int {
  (players, reached) = match @tenure {
    some(band) => (baseline.by_tenure[Int(band)].players, Int(eligible[Int(band)]))
    none => (baseline.total.players, eligible.sum())
  }

  max((players * @percent).ceil_div(100) - reached, 0)
}
