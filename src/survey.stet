// One pass over the players, which counts who can enter and whom each change would add.
import time { Date }
import ./catalog { Catalog }
import ./changes { Change }
import ./eligibility { Challenge, can_enter, judge }
import ./participation { Participation, Tenure, tenure_on }
import ./players { Player }
import ./rules { Rules }
import ./trials { Trial, admits, try_each }

// The players whom a change would add, in the order of Tenure's cases.
pub data Gain { change: Change, by_tenure: List<Size> }

pub fn Gain.total(self) -> Int { @by_tenure.sum() }

pub type Survey {
  catalog: Catalog,
  challenge: Challenge,
  trials: List<Trial>,
  pub readonly today: Date,
  pub readonly participation: Participation,
  pub readonly gains: List<Gain>,
}
  claim @trials.size == @gains.size

pub fn Survey.new(take catalog: Catalog, rules: Rules, changes: [Change], today: Date) -> Survey {
  challenge = Challenge(catalog, rules)
  Survey {
    trials: changes.map(change => Trial(catalog, rules, challenge.formation, change)),
    challenge,
    catalog,
    today,
    participation: Participation(),
    gains: changes.map(change => Gain { change, by_tenure: List.filled(Tenure.all.size, 0) }),
  }
}

pub fn Survey.add(edit self, player: Player) {
  levels = @challenge.collection(@catalog, player)
  @count(tenure_on(@today, player.joined_on), levels)
}

fn Survey.count(edit self, tenure: Tenure, levels: [Int]) {
  spec challenge = old @challenge
  spec is_eligible = can_enter(challenge.formation, challenge.cost_limit, levels)
  claim @participation.total.players == old @participation.total.players + 1
  claim @participation.total.eligible
    == old @participation.total.eligible + if is_eligible { 1 } else { 0 }
  claim @gains.size == old @gains.size and every i, trial in old @trials {
    is_gained = not is_eligible and admits(trial, challenge.formation, challenge.cost_limit, levels)
    @gains[i].by_tenure.sum() == (old @gains)[i].by_tenure.sum() + if is_gained { 1 } else { 0 }
  }

  verdict = judge(@challenge.formation, @challenge.cost_limit, levels)
  @participation.add(tenure, verdict)
  if verdict is :eligible(_) or @trials.is_empty() { return }

  for i, is_admitted in try_each(@trials, @challenge.formation, @challenge.cost_limit, levels) {
    if is_admitted { @gains[i].by_tenure[Int(tenure)] += 1 }
  }
}

// The change that admits the most players comes first. Ties keep their order.
pub fn Survey.ranking(self) -> List<Gain> { @gains.sorted_by(gain => -gain.total()) }
