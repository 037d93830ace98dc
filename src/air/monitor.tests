import ./samples { date, hours_of, monitor_with }
import ./verdict { Rating }
import ./scale

// The bulletin for a day with this PM2.5, and with clean PM10, NO2 and SO2.
fn bulletin_for(pm25: List<scale.Concentration?>) -> Bulletin {
  clean = hours_of(24, 10)
  monitor_with([pm25, clean, clean, clean]).bulletin(date("2026-11-01"))
}

test "a day in the cleanest band needs no reductions" {
  day = bulletin_for(hours_of(24, 30))
  expect day.verdict == :published(Rating { pollutant: 0, band: 0, index: 50 })
  expect day.standing == :within and day.reductions.is_empty()
}

test "a day at the limit is within it, and still has a cleaner band to reach" {
  day = bulletin_for(hours_of(24, 60))
  expect day.standing == :within
  expect day.reductions == [Reduction { pollutant: 0, from: 60, to: 30, is_minimum: false }]
  expect bulletin_for(hours_of(24, 60.001)).standing == :over
}

fn steady_day(pm25: scale.Concentration, pm10: scale.Concentration) -> Bulletin {
  monitor_with([hours_of(24, pm25), hours_of(24, pm10), hours_of(24, 10)])
    .bulletin(date("2026-11-01"))
}

test "making every cut reaches the next cleaner band, and leaving one out doesn't" {
  expect steady_day(105, 260).reductions.map(cut => (cut.pollutant, cut.to)) == [(0, 90), (1, 250)]
  expect steady_day(90, 250).verdict == :published(Rating { pollutant: 0, band: 2, index: 200 })
  expect steady_day(90, 260).verdict == :published(Rating { pollutant: 1, band: 3, index: 210 })
  expect steady_day(105, 250).verdict == :published(Rating { pollutant: 0, band: 3, index: 250 })
}

test "a day past the end of the table aims for the band below the last" {
  expect bulletin_for(hours_of(24, 900)).reductions.map(cut => cut.to) == [250]
}

test "a sensor that dies during a smog doesn't leave a clean day" {
  day = bulletin_for(hours_of(15, 401))
  expect day.verdict == :withheld(:worse_than_counted(0, 5))
  expect day.standing == :over and day.reductions.is_empty()
}

test "the highest known index puts a day with no band over, and a tie goes to the first" {
  day = date("2026-11-01")
  expect monitor_with([hours_of(12, 180), hours_of(24, 250)]).bulletin(day).put_over_by == 0
  expect monitor_with([hours_of(12, 180), hours_of(24, 251)]).bulletin(day).put_over_by == 1
}

test "a silent day is over if the evening before would put even a spotless one over" {
  evening = hours_of(17, none) + hours_of(7, 200)
  station = monitor_with([[], [], [], [], [], evening + hours_of(each(0, 24), 0)])
  expect station.bulletin(date("2026-11-02")).standing == :over
  expect station.bulletin(date("2026-11-03")).standing == :unknown
}
