// Compares a day's bulletin with the one that it would have had if its sensors had done better.
part of monitor

import ./evidence { first_hour, last_hour }
import ./series { Status }
import ./standard { Pollutant }

// The first hour that the day's figures could depend on.
spec fn reach(pollutant: Pollutant, date: time.Date) -> Int {
  first_hour(date) - pollutant.average_hours + 1
}

// Whether `spotless` has a valid zero for each hour that `patchy` is missing, and is otherwise the
// same, as far back as the day's averages reach.
spec fn fills_gaps(
  pollutant: Pollutant,
  patchy: Series,
  spotless: Series,
  date: time.Date,
) -> Bool {
  every hour in reach(pollutant, date)..last_hour(date) + 1 {
    spotless.hours.get(hour) == some(patchy.hours.get(hour) else :valid(0))
  }
}

// A missing hour never counts as clean air, whatever other hours are stuck or impossible.
pub proof fn gaps_never_beat_spotless_air(patchy: Monitor, spotless: Monitor, date: time.Date) {
  require identical(spotless.rules, patchy.rules)
  require every i, pollutant in patchy.rules.pollutants {
    fills_gaps(pollutant, patchy.series[i], spotless.series[i], date)
  }

  spec day = patchy.bulletin(date)
  spec best = spotless.bulletin(date)
  claim if best.standing == :over { day.standing == :over }
  claim if day.verdict is :published(top) and best.verdict is :published(least) {
    least.band <= top.band
      and (best.proven_worse else least).index <= (day.proven_worse else top).index
  }
}

// Whether `trusted` has each of `frozen`'s stuck hours as a valid one, and is otherwise the same,
// as far back as the day's averages reach.
spec fn trusts_stuck(
  pollutant: Pollutant,
  frozen: Series,
  trusted: Series,
  date: time.Date,
) -> Bool {
  every hour in reach(pollutant, date)..last_hour(date) + 1 {
    trusted.hours.get(hour) == match frozen.hours.get(hour) {
      some(:stuck(value)) => some(Status.valid(value))
      other => other
    }
  }
}

// Discarding stuck hours never makes a dirty day pass for a clean one.
pub proof fn stuck_hours_hide_no_dirty_day(frozen: Monitor, trusted: Monitor, date: time.Date) {
  require identical(trusted.rules, frozen.rules)
  require every i, pollutant in frozen.rules.pollutants {
    trusts_stuck(pollutant, frozen.series[i], trusted.series[i], date)
  }

  claim if trusted.bulletin(date).standing == :over { frozen.bulletin(date).standing != :within }
}
