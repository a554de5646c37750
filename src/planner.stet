// One pass over the players, which counts whom each set of the listed changes would admit.
import time { Date }
import ./catalog { Catalog }
import ./changes { Change }
import ./combinations { Combination, apply_all, go_together }
import ./eligibility { Challenge, judge }
import ./goals { Goal }
import ./participation { Tenure, tenure_on }
import ./players { Player }
import ./rules { Rules }
import ./subsets { Subset, positions_in }
import ./survey { Survey }

// Some of the listed changes, and the rules that they would give. `eligible` is in the order of
// Tenure's cases.
pub data Plan { positions: List<Size>, changes: List<Change>, rules: Rules, eligible: List<Size> }

// Returns none if the changes don't go together.
fn Plan.of(subset: Subset, listed: Combination, rules: Rules) -> Plan? {
  positions = positions_in(subset, listed.size)
  changes = positions.map(position => listed[position])
  if not go_together(changes, rules) { return none }
  eligible = List.filled<Size>(Tenure.all.size, 0)
  Plan { rules: apply_all(changes, rules), positions, changes, eligible }
}

pub type Planner { pub readonly baseline: Survey, plans: List<Plan>, challenges: List<Challenge> }

pub fn Planner.new(
  take catalog: Catalog,
  rules: Rules,
  listed: Combination,
  today: Date,
) -> Planner {
  for change in listed { change.validate_in(catalog, rules) }

  var plans = List<Plan>()
  for subset in 0..1 << listed.size {
    if Plan.of(subset, listed, rules) is some(plan) { plans.push(plan) }
  }

  challenges = plans.map(plan => Challenge(catalog, plan.rules))
  Planner { baseline: Survey(catalog, rules, [], today), plans, challenges }
}

pub fn Planner.add(edit self, player: Player) {
  @baseline.add(player)
  band = Int(tenure_on(@baseline.today, player.joined_on))
  for i, challenge in @challenges {
    levels = challenge.collection(@baseline.catalog, player)
    if judge(challenge.formation, challenge.cost_limit, levels) is :eligible(_) {
      @plans[i].eligible[band] += 1
    }
  }
}

pub fn Planner.shortfall(self, plan: Plan, goals: [Goal]) -> Int {
  goals.sum(goal => goal.shortfall(@baseline.participation, plan.eligible))
}

pub fn Planner.best(self, goals: [Goal]) -> read Plan {
  @plans.min_by(plan => (@shortfall(plan, goals), plan.positions.size, plan.positions[..]))
    else panic("making no changes is always a plan")
}
