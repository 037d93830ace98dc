// The rules that every bulletin is proved to follow.
part of monitor

import ./evidence { has_doubt_above, has_enough_hours }
import ./reductions { is_clean_enough, is_exact, lists_each_once }

// No band is published without the required number of valid hours and pollutants.
pub spec fn Bulletin.rests_on_enough_evidence(self, station: Monitor) -> Bool {
  require @evidence.size == station.series.size

  counts_by_hours = every i, pollutant in station.rules.pollutants {
    (@evidence[i].average is not none) == has_enough_hours(pollutant, station.series[i], @date)
  }

  counts_by_hours
    and if @verdict is :published(_) { verdict.has_enough_pollutants(station.rules, @evidence) }
}

// No pollutant's proven figure has a higher index than the bulletin gives, and `proven_worse` is
// only there if it's higher than the published one.
pub spec fn Bulletin.shows_proven_index(self, station: Monitor) -> Bool {
  require @evidence.size == station.series.size

  :published(top) = @verdict else return @proven_worse is none
  hides_none = every i, found in @evidence {
    verdict.rate(station.rules, i, found.proven).index <= (@proven_worse else top).index
  }

  hides_none
    and if @proven_worse is some(proven) {
      verdict.is_worst_proven(station.rules, @evidence, proven) and proven.index > top.index
    }
}

// With or without a band, a day is over exactly if some pollutant is known to be. It's only within
// the limit if it has a band that is, and a day that's over without one names the worst pollutant.
pub spec fn Bulletin.has_true_standing(self, station: Monitor) -> Bool {
  require @evidence.size == station.series.size

  limit = station.rules.limit_band()
  is_known_over = any i, found in @evidence { not is_clean_enough(station.rules, i, found, limit) }
  fits_verdict = match @verdict {
    :published(top) => @standing == if top.band <= limit { :within } else { :over }
    :withheld(:may_be_over(_)) => @standing == :unknown
    :withheld(_) => @standing != :within
  }

  names_culprit = if @verdict is :withheld(_) and @standing == :over {
    @put_over_by == verdict.worst_known(station.rules, @evidence).pollutant
  } else {
    @put_over_by is none
  }

  (@standing == :over) == is_known_over and fits_verdict and names_culprit
}

// No day is within the limit while a doubt is over it. No band is published while a doubt points to
// a worse one, unless the bulletin names the first such pollutant, and it names none otherwise.
pub spec fn Bulletin.heeds_doubts(self, station: Monitor) -> Bool {
  (pollutants, limit) = (station.rules.pollutants, station.rules.limit_band())
  withholds = every i, pollutant in pollutants {
    if @standing == :within {
      not has_doubt_above(pollutant, station.series[i], @date, limit)
    }
  }

  warns = every i, pollutant in pollutants {
    if @verdict is :published(top)
        and has_doubt_above(pollutant, station.series[i], @date, top.band) {
      @may_be_worse is some(doubted) and doubted <= i
    }
  }

  warns_truly = if @may_be_worse is some(doubted) {
    doubted < pollutants.size
      and @verdict is :published(top)
      and has_doubt_above(pollutants[doubted], station.series[doubted], @date, top.band)
  }

  withholds and warns and warns_truly
}

// The reductions aim at the next cleaner band, and list once each pollutant that's above it.
pub spec fn Bulletin.has_exact_reductions(self, station: Monitor) -> Bool {
  require @evidence.size == station.series.size

  if @verdict is :published(top) and top.band > 0 {
    lists_each_once(@reductions)
      and (every cut in @reductions { is_exact(station.rules, @evidence, top.band - 1, cut) })
      and every i, found in @evidence {
        is_clean_enough(station.rules, i, found, top.band - 1)
          or any cut in @reductions { cut.pollutant == i }
      }
  } else {
    @reductions.is_empty()
  }
}
