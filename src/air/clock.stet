// Numbers the hours, and says which belong to each date.
import time

// An hour on the local clock, counted from the start of 1970.
pub type Hour = Int

pub fn first_hour(date: time.Date) -> Hour {
  claim result == 24 * date.day_number()

  date.day_number() * 24
}

pub fn last_hour(date: time.Date) -> Hour {
  claim result == 24 * (date.day_number() + 1) - 1

  first_hour(date) + 23
}

// No hour belongs to two days, and none falls between one day and the next.
pub proof fn days_share_out_the_hours(earlier: time.Date, later: time.Date) {
  claim if earlier < later { last_hour(earlier) < first_hour(later) }
  claim if time.days_between(earlier, later) == 1 { last_hour(earlier) + 1 == first_hour(later) }
}
