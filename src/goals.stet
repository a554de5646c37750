// Whom an event has to reach.
import error
import json { Json }
import time { Date }
import ./catalog { Catalog }
import ./participation { Tenure, tenure_on }
import ./players { Player }
import ./rules { Rules }
import ./survey { Survey, count_in_all, count_in_band }

pub type Percent = Int where 1 <= it <= 100

// A goal with no `tenure` is about all players.
pub data Goal is Json { tenure: Tenure? = none, percent: Percent }
pub type Goals = List<Goal> where 1 <= it.size <= 6

pub fn check_distinct(goals: [Goal]) {
  for i, goal in goals {
    is_repeat = goals[..i].any(earlier => earlier.tenure == goal.tenure)
    error.check(not is_repeat, "two goals are about the same players", code: "duplicate")
  }
}

// How many more of the goal's players would have to be eligible under these rules.
spec fn Goal.shortfall(
  self,
  players: [Player],
  catalog: Catalog,
  rules: Rules,
  today: Date,
) -> Int {
  match @tenure {
    some(band) => lacking(
      @percent,
      players.count(player => tenure_on(today, player.joined_on) == band),
      count_in_band(players, catalog, rules, :eligible, today, band),
    )
    none => lacking(@percent, players.size, count_in_all(players, catalog, rules, :eligible))
  }
}

spec fn lacking(percent: Int, players: Int, eligible: Int) -> Int {
  // That many more would reach the percentage, and no fewer would.
  claim result >= 0 and (eligible + result) * 100 >= percent * players
  claim result == 0 or (eligible + result - 1) * 100 < percent * players

  max((percent * players + 99).floor_div(100) - eligible, 0)
}

pub spec fn total_shortfall(
  goals: [Goal],
  players: [Player],
  catalog: Catalog,
  rules: Rules,
  today: Date,
) -> Int {
  goals.sum(goal => goal.shortfall(players, catalog, rules, today))
}

// `counts` is in the order of Tenure's cases.
pub spec fn counts_eligible(
  counts: [Size],
  players: [Player],
  catalog: Catalog,
  rules: Rules,
  today: Date,
) -> Bool {
  counts.size == Tenure.all.size
    and counts.sum() == count_in_all(players, catalog, rules, :eligible)
    and every band: Tenure {
      counts[Int(band)] == count_in_band(players, catalog, rules, :eligible, today, band)
    }
}

// `eligible` is how many of the survey's players the rules would admit.
pub fn shortfall_of(
  goals: [Goal],
  survey: Survey,
  eligible: [Size],
  rules: ProofOnly<Rules>,
) -> Int {
  proved require counts_eligible(eligible, survey.seen, survey.catalog, rules, survey.today)
  claim result == total_shortfall(goals, survey.seen, survey.catalog, rules, survey.today)

  var total = 0
  for done, goal in goals {
    invariant total
      == total_shortfall(goals[..done], survey.seen, survey.catalog, rules, survey.today)

    (players, reached) = match goal.tenure {
      some(band) => (survey.participation.by_tenure[Int(band)].players, Int(eligible[Int(band)]))
      none => (survey.participation.total.players, eligible.sum())
    }

    total += max((players * goal.percent).ceil_div(100) - reached, 0)
  }

  total
}
