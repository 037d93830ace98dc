// Counts the days of a period against the limit.
import time
import ./monitor { Monitor }

// Both ends are included.
pub data Period { first: time.Date, last: time.Date } where first <= last

pub fn Period.dates(self) -> List<time.Date> {
  // Each date of the period comes once, whether or not it has readings.
  claim result.size == time.days_between(@first, @last) + 1
  claim every i in 0..result.size { time.days_between(@first, result[i]) == i }

  @first.through(@last)
}

pub data Tally { within: Int = 0, over: Int = 0, unknown: Int = 0 }

pub fn Tally.days(self) -> Int { @within + @over + @unknown }

pub fn Tally.of_period(station: Monitor, period: Period) -> Tally {
  claim never panics
  claim terminates

  claim result.within + result.over + result.unknown
    == time.days_between(period.first, period.last) + 1
  claim result.within == period.dates().count(date => station.bulletin(date).standing == :within)
  claim result.over == period.dates().count(date => station.bulletin(date).standing == :over)
  claim result.unknown == period.dates().count(date => station.bulletin(date).standing == :unknown)

  var counts = Tally {}
  for done, date in period.dates() {
    invariant counts.within + counts.over + counts.unknown == done

    match station.bulletin(date).standing {
      :within => counts.within += 1
      :over => counts.over += 1
      :unknown => counts.unknown += 1
    }
  }

  counts
}
