const pm25: Breakpoints = [30, 60, 90, 120, 250, 380]

const bands: Bands = [
  Band { name: "Good", top_index: 50 },
  Band { name: "Satisfactory", top_index: 100 },
  Band { name: "Moderate", top_index: 200 },
  Band { name: "Poor", top_index: 300 },
  Band { name: "Very Poor", top_index: 400 },
  Band { name: "Severe", top_index: 500 },
]

fn rate(concentration: Concentration) -> (Int, Int) {
  (band_of(pm25, concentration), index_of(bands, pm25, concentration))
}

test "the index is interpolated within a band" {
  expect rate(0) == (0, 0)
  expect rate(15) == (0, 25)
  expect rate(45) == (1, 75)
  expect rate(185) == (4, 350)
}

test "a breakpoint is in the cleaner band, and anything above it is in the next" {
  expect rate(60) == (1, 100)
  expect rate(60.001) == (2, 101)
}

test "the index keeps rising past the end of the table" {
  expect rate(380) == (5, 500)
  expect rate(510) == (5, 600)
}

test "the steepest table and the highest concentration don't overflow" {
  steep: Bands = [Band { name: "Only", top_index: 1_000_000 }]
  expect index_of(steep, [0.001], 1_000_000_000) == 1_000_000_000_000_000_000
}

test "a table has to rise" {
  expect Breakpoints.of([]) is none
  expect Breakpoints.of([0, 30]) is none
  expect Breakpoints.of([30, 30]) is none
  expect Breakpoints.of([30, 90, 60]) is none
  expect Bands.of([]) is none
  expect Bands.of([bands[1], bands[0]]) is none
}
