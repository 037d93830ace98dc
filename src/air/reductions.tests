import ./samples { delhi, whole_days }

fn cut(pollutant: Size, from: Concentration, to: Concentration) -> Reduction {
  Reduction { pollutant, from, to, is_minimum: false }
}

test "every pollutant above the target is listed, and none that's at its top" {
  expect to_reach(delhi(), whole_days([105, 260, 180, 10]), 2)
    == [cut(0, 105, 90), cut(1, 260, 250)]
}

test "a pollutant with too few hours is listed if they already put it above the target" {
  var day = whole_days([none, 260, 20, 10])
  day[0].proven = 100
  expect to_reach(delhi(), day, 2)
    == [Reduction { ..cut(0, 100, 90), is_minimum: true }, cut(1, 260, 250)]
}

test "an incomplete average counts if it's known to be above the complete ones" {
  var day = whole_days([20, 260, 20, none, none, 150])
  day[5].proven = 170
  expect to_reach(delhi(), day, 2)[1] == Reduction { ..cut(5, 170, 168), is_minimum: true }
}

test "a percentage is rounded up" {
  expect cut(0, 120, 90).amount() == 30
  expect cut(0, 120, 90).percent() == 25
  expect cut(0, 105, 90).percent() == 15
  expect cut(0, 90.001, 90).percent() == 1
}
