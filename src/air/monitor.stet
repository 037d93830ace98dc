// A monitor's bulletin for each day.
part monitor_proofs

import time
import ./evidence { Evidence, has_enough_hours, has_doubt_above }
import ./reductions { Reduction, is_clean_enough, is_exact, lists_each_once }
import ./series { Series }
import ./standard { Standard }
import ./verdict { Rating, Verdict }

// `series` has an entry for each of the standard's pollutants, in order.
pub data Monitor { name: Text, rules: Standard, series: List<Series> }
  where series.size == rules.pollutants.size

pub type Standing = within | over | unknown

// Only `Monitor.bulletin` makes one, so no other code can publish a band.
pub type Bulletin {
  pub readonly date: time.Date,
  pub readonly evidence: List<Evidence>,  // for each of the standard's pollutants, in order
  pub readonly verdict: Verdict,
  // Hours that are too few to count may prove a higher index in the published band. Show this
  // wherever the verdict is shown, or the gaps would pass for cleaner than clean air.
  pub readonly proven_worse: Rating?,
  // The first pollutant with a doubt in a band worse than the published one. Show this wherever the
  // verdict is shown too.
  pub readonly may_be_worse: Size?,
  pub readonly standing: Standing,
  pub readonly put_over_by: Size?,  // the pollutant that puts a day with no band over the limit
  pub readonly reductions: List<Reduction>,  // to reach the next cleaner band, if there is one
}

fn Monitor.weigh(self, date: time.Date) -> List<Evidence> {
  claim never panics
  claim terminates

  claim result.size == @series.size
  claim every i in 0..result.size {
    result[i] == Evidence(@rules.pollutants[i], @series[i], date)
  }

  claim every i in 0..result.size {
    (result[i].average is not none) == has_enough_hours(@rules.pollutants[i], @series[i], date)
  }

  claim every i in 0..result.size {
    every band: Size {
      (result[i].doubted_band > band)
        == has_doubt_above(@rules.pollutants[i], @series[i], date, band)
    }
  }

  var found = List<Evidence>()
  for i, pollutant in @rules.pollutants { found.push(Evidence(pollutant, @series[i], date)) }
  found
}

pub fn Monitor.bulletin(self, date: time.Date) -> Bulletin {
  claim never panics
  claim terminates

  claim result.date == date and result.evidence == @weigh(date)
  claim result.verdict == verdict.judge(@rules, result.evidence)

  // No band is published without the required number of valid hours and pollutants.
  claim every i in 0..@series.size {
    (result.evidence[i].average is not none)
      == has_enough_hours(@rules.pollutants[i], @series[i], date)
  }

  claim if result.verdict is :published(_) {
    verdict.has_enough_pollutants(@rules, result.evidence)
  }

  // No pollutant's valid hours prove a higher index than the bulletin gives.
  claim every i in 0..@series.size {
    if result.verdict is :published(top) {
      verdict.rate(@rules, i, result.evidence[i].proven).index
        <= (result.proven_worse else top).index
    }
  }

  claim if result.proven_worse is some(proven) {
    verdict.is_worst_proven(@rules, result.evidence, proven)
      and result.verdict is :published(top)
      and proven.index > top.index
  }

  claim match result.verdict {
    :published(top) => result.standing
      == if top.band <= @rules.limit_band() { :within } else { :over }
    :withheld(:may_be_over(_)) => result.standing == :unknown
    :withheld(_) => result.standing != :within
  }

  claim (result.put_over_by is not none)
    == (result.verdict is :withheld(_) and result.standing == :over)
  claim if result.put_over_by is some(culprit) {
    culprit == verdict.worst_known(@rules, result.evidence).pollutant
  }

  // With or without a band, a day is over exactly if some pollutant is known to be.
  claim (result.standing == :over) == any i in 0..@series.size {
    not is_clean_enough(@rules, i, result.evidence[i], @rules.limit_band())
  }

  // No day is within the limit while a doubt is over it.
  claim every i in 0..@series.size {
    if result.standing == :within {
      not has_doubt_above(@rules.pollutants[i], @series[i], date, @rules.limit_band())
    }
  }

  // No band is published while a doubt points to a worse one, unless the bulletin names the first
  // such pollutant.
  claim every i in 0..@series.size {
    if result.verdict is :published(top)
        and has_doubt_above(@rules.pollutants[i], @series[i], date, top.band) {
      result.may_be_worse is some(doubted) and doubted <= i
    }
  }

  claim if result.may_be_worse is some(doubted) {
    doubted < @series.size
      and result.verdict is :published(top)
      and has_doubt_above(@rules.pollutants[doubted], @series[doubted], date, top.band)
  }

  // The reductions aim at the next cleaner band, and leave out no pollutant that's above it.
  claim if result.verdict is :published(top) and top.band > 0 {
    (every cut in result.reductions { is_exact(@rules, result.evidence, top.band - 1, cut) })
      and every i in 0..@series.size {
        is_clean_enough(@rules, i, result.evidence[i], top.band - 1)
          or any cut in result.reductions { cut.pollutant == i }
      }
  } else {
    result.reductions.is_empty()
  }

  claim lists_each_once(result.reductions)

  found = @weigh(date)
  judged = verdict.judge(@rules, found)
  :published(worst) = judged else {
    known = verdict.worst_known(@rules, found)
    is_over = known.band > @rules.limit_band()
    return Bulletin {
      date,
      evidence: found,
      verdict: judged,
      proven_worse: none,
      may_be_worse: none,
      standing: if is_over { :over } else { :unknown },
      put_over_by: if is_over { known.pollutant } else { none },
      reductions: [],
    }
  }

  cuts = if worst.band == 0 {
    List<Reduction>()
  } else {
    reductions.to_reach(@rules, found, worst.band - 1)
  }

  standing: Standing = if worst.band <= @rules.limit_band() { :within } else { :over }
  proven = verdict.worst_proven(@rules, found)
  proven_worse = if proven.index > worst.index { proven } else { none }
  Bulletin {
    date,
    evidence: found,
    verdict: judged,
    proven_worse,
    may_be_worse: verdict.first_doubted(found, worst.band),
    standing,
    put_over_by: none,
    reductions: cuts,
  }
}
