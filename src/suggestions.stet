// The route that looks for the best changes when a designer names none.
part proofs/suggestions

import server/http
import server/verbs { Verbs }
import ./access { Designer }
import ./catalog { Catalog, Character, Holding }
import ./changes { Change, Loosening, differ_just_by, is_as_loose }
import ./comparisons { Comparison, Outcome }
import ./meaning { is_above, is_eligible, is_team, team_cost }
import ./players { Player }
import ./reports { Report, run_survey }
import ./rules { Rules, Slot }
import ./survey { Gain, Survey, count_in_all, is_best_first }

pub fn add_routes(edit router: http.Router<Text>) {
  router.read("GET /events/:id/suggestions", suggest)
}

type PerKind = Int where 1 <= it <= catalog.max_characters
data Wanted is http.Query { per_kind: PerKind = 5 }

fn suggest(designer: Designer, id: Int, wanted: Wanted) -> Comparison {
  (revision, survey) = run_survey(designer, id, candidates)
  best_suggestions(revision, survey, wanted.per_kind)
}

fn best_suggestions(revision: Int, survey: Survey, per_kind: PerKind) -> Comparison {
  spec rules = survey.challenge.rules
  claim result.baseline == Report(revision, survey)
  claim every outcome in result.outcomes {
    outcome.forecast.value.gained > 0
      and any gain in survey.gains() { outcome == Outcome(survey, gain) }
  }

  // No loan or loosening admits more than the first suggestion, or admits anybody if there's none.
  claim if survey.tried == candidates(survey.catalog, rules) {
    most = result.outcomes.first()?.forecast.value.eligible else result.baseline.total.eligible
    every change: Change {
      every rival: Rules {
        if change is not :raise_cost_limit(_) and differ_just_by(rules, rival, [change]) {
          count_in_all(survey.seen, survey.catalog, rival, :eligible) <= most
        }
      }
    }
  }

  spec gains = survey.gains()
  prove every rival: Rules {
    if can_match(survey.tried, survey.catalog, rules, rival) {
      has_as_large_a_gain(survey, gains, rival)
    }
  } by {
    a_match_counts_as_many(survey, gains, rival)
  }

  shown = best_of_each_kind(survey.ranking(), per_kind)

  // Without this step, the proof takes a long search.
  prove every gain in shown { gains.has(gain) }
  Comparison(revision, survey, shown)
}

// The limit is for each kind, so that a run of similar loans can't hide the best loosening.
fn best_of_each_kind(ranking: [Gain], per_kind: PerKind) -> List<Gain> {
  proved require is_best_first(ranking)
  claim is_best_first(result)
  claim every gain in result { ranking.has(gain) and gain.by_tenure.sum() > 0 }

  // Nothing that was tried beats the first suggestion.
  claim every gain in ranking {
    gain.by_tenure.sum() <= if result.first() is some(best) { best.by_tenure.sum() } else { 0 }
  }

  var shown = List<Gain>(), loans = 0, loosenings = 0
  for done, gain in ranking {
    invariant if done == 0 {
      loans == 0 and loosenings == 0 and shown.size == 0
    } else {
      ranking[0].by_tenure.sum() <= 0 or shown.first() == ranking[0]
    }

    edit of_its_kind = if gain.change is :lend(_) { loans } else { loosenings }
    of_its_kind += 1
    if of_its_kind <= per_kind and gain.total() > 0 { shown.push(gain) }
  }

  shown
}

// ## The changes that are tried

spec fn admits_all_of(catalog: Catalog, wider: Rules, other: Rules) -> Bool {
  every player: Player {
    if is_eligible(catalog, other, player) { is_eligible(catalog, wider, player) }
  }
}

// The rival rules add nobody, or else one of the changes admits everybody whom they do.
spec fn can_match(tried: [Change], catalog: Catalog, rules: Rules, rival: Rules) -> Bool {
  admits_all_of(catalog, rules, rival) or any change in tried {
    every applied: Rules {
      if differ_just_by(rules, applied, [change]) { admits_all_of(catalog, applied, rival) }
    }
  }
}

// The loans come first, then dropping one demand, and then opening a slot to everyone. Ties keep
// this order, so the smaller change is suggested first.
pub fn candidates(catalog: Catalog, rules: Rules) -> List<Change> {
  // One that was refused would fail the whole request.
  claim every change in result { change.can_be_tried(catalog, rules) }
  claim every change in result { change is not :raise_cost_limit(_) }

  // No loan or loosening that a designer could think of does better, whatever the players own.
  claim every change: Change {
    every rival: Rules {
      if change is not :raise_cost_limit(_) and differ_just_by(rules, rival, [change]) {
        can_match(result, catalog, rules, rival)
      }
    }
  } by {
    no_change_is_better(result, catalog, rules, change, rival)
  }

  var found = best_loans(catalog, rules), openings = List<Change>()
  for index, slot in rules.slots {
    invariant has_best_loans(found, catalog, rules)
    invariant every done in 0..index {
      opens(found, rules, rules.slots[done]) or opens(openings, rules, rules.slots[done])
    }

    if rules.slots[..index].has(slot) { continue }  // Its twin would give the same numbers.
    looser = with_one_demand_dropped(slot)
    for to in looser { found.push(:loosen(Loosening { slot: index, to })) }
    if slot != Slot {} and not looser.has(Slot {}) {
      openings.push(:loosen(Loosening { slot: index, to: Slot {} }))
    }
  }

  found + openings
}

// The cheapest comes first.
fn best_loans(catalog: Catalog, rules: Rules) -> List<Change> {
  claim every change in result { change.can_be_tried(catalog, rules) }
  claim has_best_loans(result, catalog, rules)

  var found = List<Change>()
  for character in catalog.characters {
    if not rules.has_room_to_lend(character.id) { continue }

    // At this level it qualifies wherever its tags do, so a higher one would admit nobody more.
    levels = rules.slots.filter(slot => slot.suits(character.tags)).map(slot => slot.min_level)
    level = levels.max() else continue
    found.push(:lend(Holding { character: character.id, level }))
  }

  found
}

fn with_one_demand_dropped(slot: Slot) -> List<Slot> {
  claim every to in result { is_as_loose(to, slot) }

  var looser = List<Slot>()
  for dropped in slot.all_of {
    looser.push_unique(Slot { ..copy slot, all_of: slot.all_of.filter(tag => tag != dropped) })
  }

  if not slot.any_of.is_empty() { looser.push(Slot { ..copy slot, any_of: [] }) }
  if slot.min_level > 1 { looser.push(Slot { ..copy slot, min_level: 1 }) }
  looser
}
