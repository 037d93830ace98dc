import ./samples { date, hours_of, ozone, pm25, series_from }

// The evidence for a day, from values that start `hours_before` its midnight.
fn evidence(pollutant: Pollutant, values: [Concentration?], hours_before: Int = 0) -> Evidence {
  day = date("2026-11-01")
  Evidence(pollutant, series_from(first_hour(day) - hours_before, values), day)
}

test "a closing average of 24 hours covers just the calendar day" {
  values = hours_of(5, 900) + hours_of(12, 40) + hours_of(12, 60) + hours_of(5, 900)
  expect evidence(pm25(), values, hours_before: 5).average == 50
}

test "the highest average may begin the evening before" {
  expect evidence(ozone(), hours_of(8, 200) + hours_of(20, 10), hours_before: 4).average == 200
  expect evidence(ozone(), hours_of(8, 200) + hours_of(24, 8), hours_before: 8).average == 176
}

test "a day needs its own valid hours, whatever the day before had" {
  expect evidence(pm25(), hours_of(16, 120)).average == 120
  expect evidence(pm25(), hours_of(15, 120)).average is none
  expect evidence(ozone(), hours_of(39, 120), hours_before: 24).average is none
}

test "a day with enough hours still needs a complete average" {
  strict = Pollutant { ..ozone(), min_hours_per_average: 8 }
  block = hours_of(7, 50) + hours_of(1, none)
  found = evidence(strict, block + block + block)
  expect found.hours.valid == 21 and found.average is none
}

test "too few hours still give a proven figure" {
  expect evidence(pm25(), hours_of(12, 400)).proven == 200
  expect evidence(ozone(), hours_of(10, none) + hours_of(4, 400)).proven == 200
  expect evidence(pm25(), []).proven == 0
}

test "zeros in the gaps prove more only if the day and the average would then be counted" {
  day = date("1970-01-01")
  var series = series_from(0, hours_of(12, 400))
  for hour in 16..24 { series.hours[hour] = each(:impossible, :stuck(999)) }
  expect Evidence(pm25(), series, day).proven == 300
  expect Evidence(Pollutant { ..pm25(), min_hours_per_day: 17 }, series, day).proven == 200
  expect Evidence(Pollutant { ..pm25(), min_hours_per_average: 17 }, series, day).proven == 200
}

test "each hour of the day is accounted for" {
  var series = series_from(-24, hours_of(18, 70))
  series.hours[-3] = :stuck(999)
  series.hours[-2] = :stuck(999)
  series.hours[-1] = :impossible
  series.hours[0] = :impossible
  expect Evidence(pm25(), series, date("1969-12-31")).hours
    == HourCounts { valid: 18, stuck: 2, impossible: 1, missing: 3 }
}

test "a doubt's mean goes by the day's own 24 hours, even those that no average reaches" {
  evenings = Pollutant { ..ozone(), daily: :closing }
  day = date("1970-01-01")
  var series = series_from(8, hours_of(16, 50))
  for hour in 0..8 { series.hours[hour] = :stuck(200) }
  for hour in [-1, 24] { series.hours[hour] = :stuck(2000) }
  expect Evidence(evenings, series, day).doubted_band == 1

  series.hours[8] = :valid(50.001)
  expect Evidence(evenings, series, day).doubted_band == 2
}

test "a stuck hour raises a doubt as far back as an average reaches, and no further" {
  day = date("1970-01-01")
  var series = series_from(-8, hours_of(32, 0))
  for hour in [-8, 24] { series.hours[hour] = :stuck(2000) }
  expect Evidence(ozone(), series, day).doubted_band == 0

  series.hours[-7] = :stuck(800)
  expect Evidence(ozone(), series, day).doubted_band == 1

  series.hours[-7] = :stuck(800.001)
  expect Evidence(ozone(), series, day).doubted_band == 2
}
