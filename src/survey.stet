// One pass over the players, which counts who can enter and whom each change would add.
import time { Date }
import ./catalog { Catalog }
import ./changes { Change }
import ./eligibility { Challenge, judge }
import ./participation { Participation, Tenure, tenure_on }
import ./players { Player }
import ./rules { Rules }
import ./trials { Trial, try_each }

// The players whom a change would add, in the order of Tenure's cases.
pub data Gain { change: Change, by_tenure: List<Size> }

pub fn Gain.total(self) -> Int { @by_tenure.sum() }

pub type Survey {
  catalog: Catalog,
  challenge: Challenge,
  trials: List<Trial>,  // One for each of `gains`.
  pub readonly today: Date,
  pub readonly participation: Participation,
  pub readonly gains: List<Gain>,
}

pub fn Survey.new(take catalog: Catalog, rules: Rules, changes: [Change], today: Date) -> Survey {
  challenge = Challenge(catalog, rules)
  Survey {
    trials: changes.map(change => Trial(catalog, rules, challenge.formation, change)),
    challenge,
    catalog,
    today,
    participation: Participation(),
    gains: changes.map(change => Gain { change, by_tenure: List.filled(Tenure.all.size, 0) }),
  }
}

pub fn Survey.add(edit self, player: Player) {
  tenure = tenure_on(@today, player.joined_on)
  levels = @challenge.collection(@catalog, player.characters, player.levels)
  verdict = judge(@challenge.formation, @challenge.cost_limit, levels)
  @participation.add(tenure, verdict)
  if verdict is :eligible(_) or @trials.is_empty() { return }

  for i, is_admitted in try_each(@trials, @challenge.formation, @challenge.cost_limit, levels) {
    if is_admitted { @gains[i].by_tenure[Int(tenure)] += 1 }
  }
}

// The change that admits the most players comes first. Ties keep their order.
pub fn Survey.ranking(self) -> List<Gain> { @gains.sorted_by(gain => -gain.total()) }
