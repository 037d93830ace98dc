import ./samples { pm25 }

// Screens the readings, and spells each outcome as a letter: trusted, stuck or impossible.
fn outcomes(readings: [(Hour, Millionths)]) -> Text {
  pollutant = Pollutant { ..pm25(), min_possible: 1, max_possible: 999, stuck_hours: 3 }

  hours = screen(pollutant, Map.of(readings, ((hour, value)) => (hour, Reading.measured(value))))
  readings
    .map(((hour, _)) => match hours[hour] {
      :trusted(_) => "t"
      :stuck(_) => "s"
      :impossible => "i"
    })
    .join("")
}

test "both ends of the possible range are possible" {
  expect outcomes([(0, -5), (1, 0.999), (2, 1), (3, 999), (4, 999.000001)]) == "iitti"
}

test "a number that's off the scale is impossible" {
  expect screen(pm25(), Map.of_pairs([(0, Reading.off_scale)]))[0] == :impossible
}

test "a whole run is stuck once it's long enough" {
  expect outcomes([(0, 7), (1, 7), (2, 8), (3, 7), (4, 7)]) == "ttttt"
  expect outcomes([(0, 6), (1, 7), (2, 7), (3, 7), (4, 8)]) == "tssst"
  expect outcomes([(0, 7), (1, 7), (2, 7), (3, 8), (4, 8), (5, 8), (6, 8)]) == "sssssss"
}

test "a missing or impossible hour doesn't end a run" {
  expect outcomes([(0, 7), (5, 7), (30, 7)]) == "sss"
  expect outcomes([(0, 7), (1, -999), (2, 7), (3, 7)]) == "siss"
}

test "runs go by the clock, and not by the order of arrival" {
  expect outcomes([(0, 7), (2, 7), (4, 7), (1, 8), (3, 9)]) == "ttttt"
  expect outcomes([(2, 7), (9, 8), (0, 7), (8, 9), (1, 7)]) == "ststs"
}
