import ./samples { pm25 }

fn pm25_series(values: [Millionths], calibrations: [Calibration]) -> Series {
  var readings = Map<Hour, Reading>()
  for hour, value in values { readings[hour] = :measured(value) }
  Series(pm25(), readings, calibrations)
}

test "each hour takes the latest factor that has started, or else none" {
  series = pm25_series(
    [10, 20, 30, 40],
    [Calibration { from: 3, factor: 2 }, Calibration { from: 1, factor: 0.5 }],
  )
  expect [0, 1, 2, 3, 4].map(hour => series.valid_at(hour)) == [10, 10, 15, 80, none]
}

test "a calibrated value is rounded up" {
  expect calibrate(0.000001, 0.000001) == 0.001
  expect calibrate(0, 1000) == 0
  expect calibrate(1_000_000, 1000) == 1_000_000_000
}

test "readings are screened before they're calibrated" {
  halved = pm25_series([2000, 2001], [Calibration { from: 0, factor: 0.5 }])
  expect halved.hours[0] == :valid(1000) and halved.hours[1] == :impossible

  doubled = pm25_series([2000], [Calibration { from: 0, factor: 2 }])
  expect doubled.valid_at(0) == 4000

  frozen = pm25_series([9, 9, 9, 9, 9, 9], [Calibration { from: 3, factor: 2 }])
  expect frozen.hours.all((hour, status) => status is :stuck(_) and frozen.valid_at(hour) is none)
  expect frozen.hours[2] == :stuck(9) and frozen.hours[3] == :stuck(18)
}

test "fifty years of daily factors don't take long" {
  days = 18_262
  values = List.filled_by(days * 24, hour => Millionths(10 + hour % 2))
  factors = List.filled_by(days, day => Calibration { from: day * 24, factor: 2 })
  expect pm25_series(values, factors).valid_at(days * 24 - 1) == 22
}
