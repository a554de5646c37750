// What a reply says would come of a change or a plan.
import json { Json }
import ./catalog { Tag }
import ./goals { counts_eligible }
import ./meaning { lists_unknown_tags }
import ./participation { Tenure }
import ./rules { Rules, Slot }
import ./survey { Survey, count_in_all, count_in_band }

pub data BandForecast { tenure: Tenure, eligible: Int, gained: Int }

pub data Forecast is Json {
  eligible: Int,
  gained: Int,
  by_tenure: List<BandForecast>,
  unknown_tags: List<Tag>,
}

// A report on the survey's players would say the same if the event had these rules.
pub spec fn Forecast.is_true_of(self, survey: Survey, applied: Rules) -> Bool {
  players = survey.seen
  rules = survey.challenge.rules
  lists_unknown_tags(@unknown_tags, survey.catalog, applied.slots)
    and @eligible == count_in_all(players, survey.catalog, applied, :eligible)
    and @gained == @eligible - count_in_all(players, survey.catalog, rules, :eligible)
    and @by_tenure.map(band => band.tenure) == Tenure.all
    and every band in @by_tenure {
      before = count_in_band(players, survey.catalog, rules, :eligible, survey.today, band.tenure)
      after = count_in_band(players, survey.catalog, applied, :eligible, survey.today, band.tenure)
      band.eligible == after and band.gained == after - before
    }
}

// A change or a plan would leave these `slots`, and admit this many of the survey's players in each
// band.
pub fn Forecast.new(survey: Survey, slots: [Slot], eligible: [Size]) -> Forecast {
  proved require eligible.size == Tenure.all.size
  claim every applied: Rules {
    if applied.slots == slots
        and counts_eligible(eligible, survey.seen, survey.catalog, applied, survey.today) {
      result.is_true_of(survey, applied)
    }
  }

  baseline = survey.participation
  by_tenure = Tenure.all.map(tenure => {
    (before, after) = (baseline.by_tenure[Int(tenure)].eligible, eligible[Int(tenure)])
    BandForecast { tenure, eligible: after, gained: after - before }
  })

  Forecast {
    eligible: eligible.sum(),
    gained: eligible.sum() - baseline.total.eligible,
    by_tenure,
    unknown_tags: survey.known_tags.unknown_in(slots),
  }
}
