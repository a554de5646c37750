// One pass over the players, which counts whom each set of the listed changes would admit.
import time { Date }
import ./bench { Bench, Scope, Terms }
import ./catalog { Catalog }
import ./changes { Change }
import ./combinations { Combination, apply_all, go_together }
import ./goals { Goal }
import ./participation { Tenure, tenure_on }
import ./players { Player }
import ./rules { Rules }
import ./subsets { Answers, Subset, positions_in, record }
import ./survey { Survey }

// Some of the listed changes, and the rules that they would give. `eligible` is in the order of
// Tenure's cases.
pub data Plan {
  subset: Subset,
  positions: List<Size>,
  changes: List<Change>,
  rules: Rules,
  terms: Terms,
  eligible: List<Size>,
}

// Returns none if the changes don't go together.
fn Plan.of(
  subset: Subset,
  listed: Combination,
  catalog: Catalog,
  rules: Rules,
  scope: Scope,
) -> Plan? {
  proved require every change in listed { change.can_be_tried(catalog, rules) }
  proved require scope.is_for(catalog), scope.covers(catalog, rules, listed)
  claim succeeds and if result is some(plan) { plan.terms.are_within(scope) }

  positions = positions_in(subset, listed.size)
  changes = positions.map(position => listed[position])
  if not go_together(changes, rules) { return none }

  applied = apply_all(changes, rules)
  terms = Terms(scope, catalog, changes, applied)
  Plan {
    subset,
    positions,
    changes,
    rules: applied,
    terms,
    eligible: List.filled(Tenure.all.size, 0),
  }
}

pub type Planner { pub readonly baseline: Survey, scope: Scope, plans: List<Plan> }
  claim every plan in @plans { plan.terms.are_within(@scope) }

pub fn Planner.new(
  take catalog: Catalog,
  rules: Rules,
  listed: Combination,
  today: Date,
) -> Planner {
  for change in listed { change.validate_in(catalog, rules) }

  scope = Scope(catalog, rules, listed)
  var plans = List<Plan>()
  for subset in 0..1 << listed.size {
    if Plan.of(subset, listed, catalog, rules, scope) is some(plan) { plans.push(plan) }
  }

  // The smallest and largest plans are judged first, since their answers settle the most others.
  plans.sort_by(plan => min(plan.changes.size, listed.size - plan.changes.size))
  Planner { baseline: Survey(catalog, rules, [], today), scope, plans }
}

pub fn Planner.add(edit self, player: Player) {
  @baseline.add(player)
  band = Int(tenure_on(@baseline.today, player.joined_on))
  levels = @baseline.challenge.collection(@baseline.catalog, player)
  bench = Bench(@scope, levels)
  var answers: Answers = List.filled<Bool?>(1 << combinations.max_changes, none)
  for edit plan in @plans {
    if answers[plan.subset] is none {
      record(
        edit answers,
        plan.subset,
        bench.meets(plan.terms, proof_only(@scope), proof_only(levels)),
      )
    }

    if answers[plan.subset] == true { plan.eligible[band] += 1 }
  }
}

pub fn Planner.shortfall(self, plan: Plan, goals: [Goal]) -> Int {
  goals.sum(goal => goal.shortfall(@baseline.participation, plan.eligible))
}

pub fn Planner.best(self, goals: [Goal]) -> read Plan {
  @plans.min_by(plan => (@shortfall(plan, goals), plan.positions.size, plan.positions[..]))
    else panic("making no changes is always a plan")
}
