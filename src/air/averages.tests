import ./samples { ozone, series_from }

test "an average rolls forward an hour at a time" {
  series = series_from(0, [10, 20, 30, 40, 50, 60, 70, 80, 90])
  expect [4, 5, 7, 8, 10, 11].map(last => rolling_average(ozone(), series, last))
    == [none, 35, 45, 55, 65, none]
}

test "missing and discarded hours are left out, and aren't taken for zeros" {
  var series = series_from(0, [200, none, 200, 200, none, 200, 200, 200])
  expect rolling_average(ozone(), series, 7) == 200

  series.hours[1] = :stuck(999)
  series.hours[4] = :impossible
  expect rolling_average(ozone(), series, 7) == 200

  series.hours[0] = :stuck(999)
  expect rolling_average(ozone(), series, 7) is none
}

test "an average that's barely over a breakpoint stays over it" {
  series = series_from(0, [100, 100, 100, 100, 100, 100, 100, 100.001])
  expect rolling_average(ozone(), series, 7) == 100.001
}

test "a year of the highest concentration doesn't overflow" {
  yearly = Pollutant { ..ozone(), average_hours: 8784 }
  series = series_from(0, List.filled_by(8784, _ => Concentration.of(1_000_000_000)))
  expect rolling_average(yearly, series, 8783) == 1_000_000_000
}
