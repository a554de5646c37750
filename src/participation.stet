// Counts players by how long they have been playing.
import json { Json }
import time { Date }
import ./eligibility { Verdict }
import ./meaning { Status }

pub type Tenure = days_0_to_6 | days_7_to_29 | days_30_to_89 | days_90_to_364 | days_365_and_up

// The days are negative for someone who joined in a time zone where it's already tomorrow.
table tenure_after(days: Int) -> Tenure {
  ..7     => :days_0_to_6
  7..30   => :days_7_to_29
  30..90  => :days_30_to_89
  90..365 => :days_90_to_364
  else    => :days_365_and_up
}

pub fn tenure_on(today: Date, joined_on: Date) -> Tenure {
  spec days = today.day_number() - joined_on.day_number()
  claim match result {
    :days_0_to_6 => days <= 6
    :days_7_to_29 => 7 <= days <= 29
    :days_30_to_89 => 30 <= days <= 89
    :days_90_to_364 => 90 <= days <= 364
    :days_365_and_up => 365 <= days
  }

  tenure_after(Int(today.day_number()) - joined_on.day_number())
}

pub type Counts {
  pub readonly players: Int = 0,
  pub readonly eligible: Int = 0,
  pub readonly over_cost_limit: Int = 0,
  pub readonly missing_characters: Int = 0,
}
  claim @players == @eligible + @over_cost_limit + @missing_characters

pub Counts is Json

pub spec fn Counts.with_status(self, status: Status) -> Int {
  match status {
    :eligible => @eligible
    :over_cost_limit => @over_cost_limit
    :missing_characters => @missing_characters
  }
}

fn Counts.add(edit self, verdict: Verdict) {
  @players += 1
  match verdict {
    :eligible(_) => @eligible += 1
    :over_cost_limit(_) => @over_cost_limit += 1
    :missing_characters => @missing_characters += 1
  }
}

// `by_tenure` is in the order of Tenure's cases.
pub type Participation { pub readonly total: Counts, pub readonly by_tenure: List<Counts> }
  claim @by_tenure.size == Tenure.all.size
  claim @total.players == @by_tenure.sum(counts => counts.players)
  claim @total.eligible == @by_tenure.sum(counts => counts.eligible)

pub fn Participation.new() -> Participation {
  Participation { total: Counts {}, by_tenure: List.filled(Tenure.all.size, Counts {}) }
}

pub fn Participation.add(edit self, tenure: Tenure, verdict: Verdict) {
  claim @total.players == old @total.players + 1
  claim every band: Tenure {
    @by_tenure[Int(band)].players == (old @by_tenure)[Int(band)].players + Int(band == tenure)
  }

  claim every status: Status {
    is_counted = status == verdict.status()
    @total.with_status(status) == (old @total).with_status(status) + Int(is_counted)
      and every band: Tenure {
        @by_tenure[Int(band)].with_status(status)
          == (old @by_tenure)[Int(band)].with_status(status) + Int(is_counted and band == tenure)
      }
  }

  @total.add(verdict)
  @by_tenure[Int(tenure)].add(verdict)
}

// ## Counting under many changes or plans at once
// Each has a row of counts, in the order of Tenure's cases.

pub fn no_counts(rows: Size) -> List<List<Size>> {
  List.filled(rows, List.filled<Size>(Tenure.all.size, 0))
}

pub spec fn is_raised(counts: [Size], before: [Size], tenure: Tenure, is_admitted: Bool) -> Bool {
  counts.size == before.size
    and counts.sum() == before.sum() + Int(is_admitted)
    and every i, count in counts { count == before[i] + Int(is_admitted and i == Int(tenure)) }
}

// Counts one more player of this tenure, in each row that admits them.
pub fn credit(edit rows: List<List<Size>>, tenure: Tenure, admitted: [Bool]) {
  proved require admitted.size == rows.size, every counts in rows { counts.size == Tenure.all.size }
  claim rows.size == admitted.size
    and every i, counts in rows { is_raised(counts, (old rows)[i], tenure, admitted[i]) }

  for i, is_admitted in admitted {
    if is_admitted { rows[i][Int(tenure)] += 1 }
  }
}
