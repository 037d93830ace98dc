// A monitor's bulletin for each day.
part monitor_specs, monitor_proofs

import time
import ./evidence { Evidence }
import ./reductions { Reduction }
import ./series { Series }
import ./standard { Standard }
import ./verdict { Rating, Verdict }

// `series` has an entry for each of the standard's pollutants, in order.
pub data Monitor { name: Text, rules: Standard, series: List<Series> }
  where series.size == rules.pollutants.size

pub type Standing = within | over | unknown

// Only `Monitor.bulletin` makes one, so no other code can publish a band.
pub type Bulletin {
  pub readonly date: time.Date,
  pub readonly evidence: List<Evidence>,  // for each of the standard's pollutants, in order
  pub readonly verdict: Verdict,
  // Hours that are too few to count may prove a higher index in the published band. Show this
  // wherever the verdict is shown, or the gaps would pass for cleaner than clean air.
  pub readonly proven_worse: Rating?,
  // The first pollutant with a doubt in a band worse than the published one. Show this wherever the
  // verdict is shown too.
  pub readonly may_be_worse: Size?,
  pub readonly standing: Standing,
  pub readonly put_over_by: Size?,  // the pollutant that puts a day with no band over the limit
  pub readonly reductions: List<Reduction>,  // to reach the next cleaner band, if there is one
}

fn Monitor.weigh(self, date: time.Date) -> List<Evidence> {
  claim never panics
  claim terminates

  claim result.size == @series.size
  claim every i in 0..result.size {
    result[i] == Evidence(@rules.pollutants[i], @series[i], date)
  }

  var found = List<Evidence>()
  for i, pollutant in @rules.pollutants { found.push(Evidence(pollutant, @series[i], date)) }
  found
}

fn find_proven_worse(rules: Standard, found: [Evidence], judged: Verdict) -> Rating? {
  require found.size == rules.pollutants.size

  :published(top) = judged else return none
  proven = verdict.worst_proven(rules, found)
  if proven.index > top.index { proven } else { none }
}

fn find_may_be_worse(found: [Evidence], judged: Verdict) -> Size? {
  :published(top) = judged else return none
  verdict.first_doubted(found, top.band)
}

fn find_put_over_by(rules: Standard, found: [Evidence], judged: Verdict) -> Size? {
  require found.size == rules.pollutants.size

  if judged is :published(_) { return none }
  known = verdict.worst_known(rules, found)
  if known.band > rules.limit_band() { known.pollutant } else { none }
}

fn standing_of(rules: Standard, judged: Verdict, put_over_by: Size?) -> Standing {
  match judged {
    :published(top) => if top.band <= rules.limit_band() { :within } else { :over }
    :withheld(_) => if put_over_by is none { :unknown } else { :over }
  }
}

fn find_reductions(rules: Standard, found: [Evidence], judged: Verdict) -> List<Reduction> {
  :published(top) = judged else return []
  if top.band == 0 { [] } else { reductions.to_reach(rules, found, top.band - 1) }
}

pub fn Monitor.bulletin(self, date: time.Date) -> Bulletin {
  claim never panics
  claim terminates

  claim result.date == date and result.evidence == @weigh(date)
  claim result.verdict == verdict.judge(@rules, result.evidence)

  // These are the rules in monitor_specs.stet. The first follows from the claims of `Evidence.new`
  // and `judge`, but is made here too, so that no change to those can quietly lose it.
  claim result.rests_on_enough_evidence(self)
  claim result.shows_proven_index(self)
  claim result.has_true_standing(self)
  claim result.heeds_doubts(self)
  claim result.has_exact_reductions(self)

  found = @weigh(date)
  judged = verdict.judge(@rules, found)
  put_over_by = find_put_over_by(@rules, found, judged)
  Bulletin {
    date,
    verdict: judged,
    proven_worse: find_proven_worse(@rules, found, judged),
    may_be_worse: find_may_be_worse(found, judged),
    standing: standing_of(@rules, judged, put_over_by),
    put_over_by,
    reductions: find_reductions(@rules, found, judged),
    evidence: found,
  }
}
