import ./samples { delhi, whole_days }

fn verdict(averages: [Concentration?]) -> Verdict { judge(delhi(), whole_days(averages)) }

test "the highest index sets the band, and not the highest concentration" {
  expect verdict([105, 200, 60]) == :published(Rating { pollutant: 0, band: 3, index: 250 })
  expect verdict([20, 40, none, none, 6])
    == :published(Rating { pollutant: 4, band: 2, index: 150 })
}

test "a tie goes to the pollutant that's listed first" {
  expect verdict([60, 100, 80]) == :published(Rating { pollutant: 0, band: 1, index: 100 })
  expect verdict([none, 0, 0, 0]) == :published(Rating { pollutant: 1, band: 0, index: 0 })
}

test "a band needs enough pollutants, however bad the air is" {
  expect verdict([]) == :withheld(:too_few_pollutants(0))
  expect verdict([400, 600]) == :withheld(:too_few_pollutants(2))
}

test "a band needs one of the required pollutants, if there are any" {
  gases = whole_days([none, none, 20, 10, 0.1])
  expect judge(delhi(), gases) == :withheld(:no_required_pollutant)
  expect judge(Standard { ..delhi(), needs_one_of: [] }, gases)
    == :published(Rating { pollutant: 2, band: 0, index: 25 })
}

test "a band is withheld if hours that don't count prove a worse one" {
  var day = whole_days([none, 75, 20, 10])
  day[0].proven = 60
  expect judge(delhi(), day) == :published(Rating { pollutant: 1, band: 1, index: 75 })

  day[0].proven = 60.001
  expect judge(delhi(), day) == :withheld(:worse_than_counted(0, 2))
}

test "the first pollutant in doubt is named, and not the worst" {
  var day = whole_days([20, 75, 20, 10])
  day[1].doubted_band = 2
  day[3].doubted_band = 5
  expect judge(delhi(), day) == :withheld(:may_be_over(1))
  expect judge(Standard { ..delhi(), limit: "Severe" }, day) is :published(_)
}
