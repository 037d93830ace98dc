import ./samples { series_from }

// What one hour pools to, where none is a missing hour.
fn pooled(statuses: [Status?]) -> Status? {
  sources = statuses.map(each => {
    var hours = Map<Hour, Status>()
    if each is some(status) { hours[7] = status }
    Series { hours }
  })

  pool(sources).hours.get(7)
}

test "an hour is valid if any monitor's is, and the others don't count toward its mean" {
  expect pooled([:stuck(999), :valid(40), none, :impossible, :valid(60)]) == :valid(50)
  expect pooled([:stuck(999), :valid(0)]) == :valid(0)
}

test "failing that it's the highest stuck value, then impossible, and then missing" {
  expect pooled([:stuck(0), :impossible, :stuck(110), none, :stuck(5)]) == :stuck(110)
  expect pooled([none, :impossible]) == :impossible
  expect pooled([none, none]) is none
  expect pooled([]) is none
}

test "a mean is rounded up" {
  expect pooled([:valid(60), :valid(60), :valid(60.001)]) == :valid(60.001)
  expect pooled([:valid(1_000_000_000), :valid(1_000_000_000)]) == :valid(1_000_000_000)
}

test "monitors fill each other's gaps, and a steady mean isn't stuck" {
  rising = series_from(0, [1, 2, 3, 4, 5, 6, 7, 8, none])
  falling = series_from(1, [8, 7, 6, 5, 4, 3, 2, 1])
  expect pool([rising, falling]) == series_from(0, [1, 5, 5, 5, 5, 5, 5, 5, 1])
}
