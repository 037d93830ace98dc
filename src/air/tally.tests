import ./samples { date, hours_of, monitor_with }

// From 2026-11-01: a clean day, a silent one, two dirty ones, and two that stop at noon. Only the
// first of those is dirty enough to prove that it's over.
fn counted(first: Str, last: Str) -> Tally {
  pm25 = hours_of(24, 20)
    + hours_of(24, none)
    + hours_of(60, 200)
    + hours_of(12, none)
    + hours_of(12, 120)
  others = hours_of(24, 10) + hours_of(24, none) + hours_of(60, 10)
  Tally.of_period(monitor_with([pm25, others, others]), Period {
    first: date(first),
    last: date(last),
  })
}

test "silent and thin days are unknown, unless they're known to be over" {
  expect counted("2026-11-01", "2026-11-06") == Tally { within: 1, over: 3, unknown: 2 }
}

test "a period may be a single day" {
  expect counted("2026-11-03", "2026-11-03") == Tally { over: 1 }
}

test "days beyond the readings are counted too, even a leap day" {
  expect counted("2026-01-01", "2026-12-31") == Tally { within: 1, over: 3, unknown: 361 }
  expect counted("2028-02-28", "2028-03-01") == Tally { unknown: 3 }
}

test "the calendar's first and last days can be counted" {
  expect counted("0000-01-01", "0000-01-01").days() == 1
  expect counted("9999-12-31", "9999-12-31").days() == 1
}
