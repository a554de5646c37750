// One pass over the players, which counts who can enter and whom each change would add.
part proofs/survey

import time { Date }
import ./catalog { Catalog }
import ./changes { Change, differ_just_by, more_changes_admit_as_many }
import ./eligibility { Challenge, is_collection_of, judge, verdict_is_true }
import ./meaning { Status, is_eligible, status_of }
import ./participation { Participation, Tenure, credit, is_raised, no_counts, tenure_on }
import ./players { Player }
import ./rules { Rules }
import ./tags { KnownTags }
import ./trials { Trial, admits, trial_is_true, try_each }

// The players whom a change would add, in the order of Tenure's cases.
pub data Gain { change: Change, by_tenure: List<Size> }

pub fn Gain.total(self) -> Int { @by_tenure.sum() }

pub spec fn count_in_all(players: [Player], catalog: Catalog, rules: Rules, status: Status) -> Int {
  players.count(player => status_of(catalog, rules, player) == status)
}

pub spec fn count_in_band(
  players: [Player],
  catalog: Catalog,
  rules: Rules,
  status: Status,
  today: Date,
  band: Tenure,
) -> Int {
  players.count(
    player => status_of(catalog, rules, player) == status
      and tenure_on(today, player.joined_on) == band
  )
}

// In all and in each band, `gained` is how many more would be eligible if the change were applied.
pub spec fn counts_gain(
  gained: [Size],
  change: Change,
  players: [Player],
  catalog: Catalog,
  rules: Rules,
  today: Date,
) -> Bool {
  change.is_valid_for(rules) and gained.size == Tenure.all.size and every applied: Rules {
    if differ_just_by(rules, applied, [change]) {
      gained.sum()
          == count_in_all(players, catalog, applied, :eligible)
            - count_in_all(players, catalog, rules, :eligible)
        and every band: Tenure {
          gained[Int(band)]
            == count_in_band(players, catalog, applied, :eligible, today, band)
              - count_in_band(players, catalog, rules, :eligible, today, band)
        }
    }
  }
}

pub spec fn Gain.is_true_of(self, survey: Survey) -> Bool {
  counts_gain(
    @by_tenure, @change, survey.seen, survey.catalog, survey.challenge.rules, survey.today,
  )
}

// `trials[i]` and `gained[i]` are about the change `tried[i]`. `seen` is the players who have been
// added.
pub type Survey {
  pub readonly catalog: Catalog,
  pub readonly known_tags: KnownTags,
  pub readonly challenge: Challenge,
  pub readonly today: Date,
  pub readonly participation: Participation,
  pub readonly tried: List<Change>,
  trials: List<Trial>,
  gained: List<List<Size>>,
  pub readonly seen: ProofOnly<List<Player>>,
}
  claim @challenge.is_for(@catalog) and identical(@known_tags.catalog, @catalog)
  claim @trials.size == @tried.size and @gained.size == @tried.size
  claim every i, trial in @trials { trial.is_of(@tried[i], @catalog, @challenge.rules) }
  // Each player is counted once, under their own status and in their own band.
  claim @participation.total.players == @seen.size
  claim every band: Tenure {
    @participation.by_tenure[Int(band)].players
      == @seen.count(player => tenure_on(@today, player.joined_on) == band)
  }
  claim every status: Status {
    @participation.total.with_status(status)
      == count_in_all(@seen, @catalog, @challenge.rules, status)
  }
  claim every status: Status {
    every band: Tenure {
      @participation.by_tenure[Int(band)].with_status(status)
        == count_in_band(@seen, @catalog, @challenge.rules, status, @today, band)
    }
  }
  claim every i, change in @tried {
    counts_gain(@gained[i], change, @seen, @catalog, @challenge.rules, @today)
  }

pub fn Survey.new(take catalog: Catalog, rules: Rules, changes: [Change], today: Date) -> Survey {
  claim never panics except [Catalog.position]
  claim succeeds == every change in changes { change.can_be_tried(old catalog, rules) }
  claim if succeeds {
    identical(result.catalog, old catalog)
      and result.challenge.rules == rules
      and result.today == today
      and result.seen.size == 0
      and result.tried == changes
  }

  challenge = Challenge(catalog, rules)
  Survey {
    trials: changes.map(change => Trial(catalog, rules, challenge.formation, change)),
    challenge,
    known_tags: KnownTags(catalog),
    catalog,
    today,
    participation: Participation(),
    tried: copy changes,
    gained: no_counts(changes.size),
    seen: proof_only([]),
  }
}

pub fn Survey.add(edit self, player: Player) {
  // No collection of known characters can fail a report. The last two only add 1 to a count.
  claim never panics except [Catalog.position, "deep recursion", participation.Counts.add, credit]
  claim terminates
  claim @seen == old @seen + [player]
  claim identical(@catalog, old @catalog)
    and @challenge.rules == (old @challenge).rules
    and @today == old @today
  claim @tried == old @tried

  tenure = tenure_on(@today, player.joined_on)
  levels = @challenge.collection(@catalog, player)
  verdict = judge(@challenge.formation, @challenge.cost_limit, levels)
  proof verdict_is_true(@catalog, player, @challenge, levels, verdict)
  @participation.add(tenure, verdict)
  if verdict is not :eligible(_) and not @trials.is_empty() {
    admitted = try_each(@trials, @challenge.formation, @challenge.cost_limit, levels, verdict)
    credit(edit @gained, tenure, admitted)
  }

  prove every i, change in @tried {
    counts_gain(@gained[i], change, @seen + [player], @catalog, @challenge.rules, @today)
  } by {
    gain_stays_true(old self, i, @gained[i], player, levels)
  }

  @seen = proof_only(@seen + [player])
}

// There's one for each change that was tried, in order.
pub fn Survey.gains(self) -> List<Gain> {
  claim result.map(gain => gain.change) == @tried
  claim every gain in result { gain.is_true_of(self) }

  List.filled_by(@tried.size, i => Gain { change: @tried[i], by_tenure: @gained[i] })
}

// The change that admits the most players comes first. Ties keep their order.
pub fn Survey.ranking(self) -> List<Gain> {
  claim is_permutation(result, @gains()) and is_best_first(result)

  var gains = @gains()
  gains.sort_by(gain => -gain.total())
  gains
}

pub spec fn is_best_first(gains: [Gain]) -> Bool {
  every i in 0..gains.size {
    every earlier in 0..i { gains[earlier].by_tenure.sum() >= gains[i].by_tenure.sum() }
  }
}
