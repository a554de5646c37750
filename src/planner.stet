// One pass over the players, which counts whom each set of the listed changes would admit.
part proofs/planner

import time { Date }
import ./bench { Bench, Scope, Terms, terms_are_true }
import ./catalog { Catalog }
import ./changes { Change, can_be_combined, differ_just_by, more_changes_admit_as_many }
import ./combinations { Combination, apply_all, go_together }
import ./eligibility { is_collection_of }
import ./goals { Goal, counts_eligible, shortfall_of, total_shortfall }
import ./meaning { is_eligible }
import ./participation { Tenure, credit, is_raised, no_counts, tenure_on }
import ./players { Player }
import ./rules { Rules }
import ./subsets {
  Answers, Subset, is_within, no_answers, pick, picked, record, settles, smaller_sets_pick_fewer,
}
import ./survey { Survey, count_in_all, count_in_band }

// Some of the listed changes, and the rules that they would give.
pub data Plan {
  subset: Subset,
  positions: List<Size>,
  changes: List<Change>,
  rules: Rules,
  terms: Terms,
}

spec fn Plan.is_from(self, listed: [Change], catalog: Catalog, rules: Rules, scope: Scope) -> Bool {
  @changes == picked(listed, @subset)
    and differ_just_by(rules, @rules, @changes)
    and @terms.stand_for(scope, catalog, @changes, @rules)
    and @terms.are_within(scope)
}

// Returns none if the changes don't go together.
fn Plan.of(
  subset: Subset,
  listed: Combination,
  catalog: Catalog,
  rules: Rules,
  scope: Scope,
) -> Plan? {
  proved require every change in listed { change.can_be_tried(catalog, rules) }
  proved require scope.is_for(catalog), scope.covers(catalog, rules, listed)
  claim succeeds and match result {
    some(plan) => plan.subset == subset and plan.is_from(listed, catalog, rules, scope)
    none => not can_be_combined(picked(listed, subset), rules)
  }

  (changes, positions) = pick(listed, subset)
  if not go_together(changes, rules) { return none }

  applied = apply_all(changes, rules)
  terms = Terms(scope, catalog, changes, applied)
  Plan { subset, positions, changes, rules: applied, terms }
}

fn all_plans(listed: Combination, catalog: Catalog, rules: Rules, scope: Scope) -> List<Plan> {
  proved require every change in listed { change.can_be_tried(catalog, rules) }
  proved require scope.is_for(catalog), scope.covers(catalog, rules, listed)
  claim succeeds
    and has_each_set(result, listed, rules, 1 << listed.size)
    and every plan in result { plan.is_from(listed, catalog, rules, scope) }

  var plans = List<Plan>()
  for subset in 0..1 << listed.size {
    invariant has_each_set(plans, listed, rules, subset)

    if Plan.of(subset, listed, catalog, rules, scope) is some(plan) { plans.push(plan) }
  }

  plans.sort_by(plan => plan.judging_order(listed))
  plans
}

// Any odd number of a few dozen does about as well. A power of two wouldn't, since it would leave
// each set after all of its own subsets.
const shuffler = 37

// The smallest and largest plans are judged first, since their answers settle the most others. If
// the rest went from the outside in too, a player who needs half of the changes would be judged
// under every plan. So a remainder mixes their sizes up, and about half are skipped.
fn Plan.judging_order(self, listed: Combination) -> (Int, Int) {
  from_outside = min(@changes.size, listed.size - @changes.size)
  (min(from_outside, 2), @subset % shuffler)
}

// Of the subsets below `end`, each one whose changes go together is a plan.
spec fn has_each_set(plans: [Plan], listed: [Change], rules: Rules, end: Int) -> Bool {
  every subset: Subset {
    if subset < end and can_be_combined(picked(listed, subset), rules) {
      any plan in plans { plan.subset == subset }
    }
  }
}

// `eligible[i]` counts the players whom `plans[i]` would admit, in the order of Tenure's cases.
pub type Planner {
  pub readonly baseline: Survey,
  pub readonly listed: ProofOnly<List<Change>>,
  scope: Scope,
  plans: List<Plan>,
  eligible: List<List<Size>>,
}
  claim @scope.is_for(@baseline.catalog) and @eligible.size == @plans.size
  claim has_each_set(@plans, @listed, @baseline.challenge.rules, 1 << @listed.size)
  claim every plan in @plans {
    plan.is_from(@listed, @baseline.catalog, @baseline.challenge.rules, @scope)
  }
  claim every i, plan in @plans {
    counts_eligible(@eligible[i], @baseline.seen, @baseline.catalog, plan.rules, @baseline.today)
  }

pub fn Planner.new(
  take catalog: Catalog,
  rules: Rules,
  listed: Combination,
  today: Date,
) -> Planner {
  claim succeeds == every change in listed { change.can_be_tried(old catalog, rules) }
  claim if succeeds {
    identical(result.baseline.catalog, old catalog)
      and result.baseline.challenge.rules == rules
      and result.baseline.today == today
      and result.baseline.seen.size == 0
      and result.listed == listed
  }

  for change in listed { change.validate_in(catalog, rules) }

  scope = Scope(catalog, rules, listed)
  plans = all_plans(listed, catalog, rules, scope)
  Planner {
    baseline: Survey(catalog, rules, [], today),
    listed: proof_only(listed),
    eligible: no_counts(plans.size),
    scope,
    plans,
  }
}

pub fn Planner.add(edit self, player: Player) {
  claim terminates
  claim @baseline.seen == (old @baseline).seen + [player] and @listed == old @listed
  claim identical(@baseline.catalog, (old @baseline).catalog)
    and @baseline.challenge.rules == (old @baseline).challenge.rules
    and @baseline.today == (old @baseline).today

  admitted = @try_each(player)
  credit(edit @eligible, tenure_on(@baseline.today, player.joined_on), admitted)
  prove every i, plan in @plans {
    counts_eligible(
      @eligible[i],
      @baseline.seen + [player],
      @baseline.catalog,
      plan.rules,
      @baseline.today,
    )
  } by {
    counts_stay_true(
      (old @eligible)[i],
      @eligible[i],
      @baseline.seen,
      player,
      @baseline.catalog,
      plan.rules,
      @baseline.today,
    )
  }

  @baseline.add(player)
}

// Says of each plan whether it would admit the player.
fn Planner.try_each(self, player: Player) -> List<Bool> {
  spec catalog = @baseline.catalog
  claim result.size == @plans.size
  claim every i, plan in @plans { result[i] == is_eligible(catalog, plan.rules, player) }

  levels = @baseline.challenge.collection(@baseline.catalog, player)
  bench = Bench(@scope, levels)
  var answers: Answers = no_answers(), admitted = List<Bool>()
  for done, plan in @plans {
    invariant are_true_of(answers, @plans, catalog, player)
    invariant admitted.size == done
      and every i in 0..done { admitted[i] == is_eligible(catalog, @plans[i].rules, player) }

    if answers[plan.subset] is none {
      answer = bench.meets(plan.terms, @scope, levels)
      proof terms_are_true(
        catalog, player, @baseline.challenge.rules, levels, @scope, plan.terms, plan.changes,
        plan.rules,
      )
      proof an_answer_carries_over(self, plan, player, answer)
      record(edit answers, plan.subset, answer)
    }

    admitted.push(answers[plan.subset] == true)
  }

  admitted
}

pub data Choice { plan: Plan, eligible: List<Size>, shortfall: Int }

pub spec fn Planner.shortfall_under(self, rules: Rules, goals: [Goal]) -> Int {
  total_shortfall(goals, @baseline.seen, @baseline.catalog, rules, @baseline.today)
}

// No set of the listed changes that go together has a lower shortfall, or the same with fewer.
pub spec fn Planner.finds_nothing_better(self, goals: [Goal], shortfall: Int, size: Int) -> Bool {
  every subset: Subset {
    every rival: Rules {
      changes = picked(@listed, subset)
      if subset < 1 << @listed.size and differ_just_by(@baseline.challenge.rules, rival, changes) {
        shortfall < @shortfall_under(rival, goals)
          or (shortfall == @shortfall_under(rival, goals) and size <= changes.size)
      }
    }
  }
}

pub fn Planner.best(self, goals: [Goal]) -> Choice {
  claim result.plan.changes == picked(@listed, result.plan.subset)
  claim differ_just_by(@baseline.challenge.rules, result.plan.rules, result.plan.changes)
  claim counts_eligible(
    result.eligible, @baseline.seen, @baseline.catalog, result.plan.rules, @baseline.today,
  )
  claim result.shortfall == @shortfall_under(result.plan.rules, goals)
  claim @finds_nothing_better(goals, result.shortfall, result.plan.changes.size)

  var ranks = List<(Int, Int, List<Size>)>()
  for i, plan in @plans {
    invariant ranks.size == i and every done in 0..i {
      ranks[done].0 == @shortfall_under(@plans[done].rules, goals)
        and ranks[done].1 == @plans[done].changes.size
    }

    shortfall = shortfall_of(goals, @baseline, @eligible[i], proof_only(plan.rules))
    ranks.push((shortfall, plan.changes.size, plan.positions))
  }

  best = ranks.find_min_by(rank => rank) else panic("making no changes is always a plan")
  proof the_plans_stand_for_every_set(self, goals, ranks[best].0, ranks[best].1)
  Choice { plan: @plans[best], eligible: @eligible[best], shortfall: ranks[best].0 }
}
