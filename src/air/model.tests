// Compares the library, from CSV text to bulletins and tallies, with a slow and obvious model that
// calls none of its code.
import random
import ./logbook { Logbook }
import ./monitor { Bulletin, Standing }
import ./samples { date }
import ./scale { Band, Thousandths }
import ./sheets
import ./standard { Millionths, Pollutant, Standard }
import ./tally { Period, Tally }

const day_count = 3
const band_tops: List<Int> = [50, 100, 300]

// One pollutant's rules and readings. Readings and breakpoints are whole numbers.
data Sensor {
  breakpoints: List<Int>,
  span: Int,
  takes_highest: Bool,
  min_per_average: Int,
  min_per_day: Int,
  stuck_hours: Int,
  factor_tenths: Int,    // from the second day on
  readings: List<Int?>,  // by hour
}

data World { sensors: List<Sensor>, min_pollutants: Int, needs_first: Bool, limit: Int }

// Concentrations are in thousandths, and a cut is a pollutant with what it falls from and to.
data Day {
  averages: List<Int?>,
  worst: (Int, Int, Int)? = none,  // the pollutant, its band and its index
  cuts: List<(Int, Int, Int)> = [],
  standing: Standing = :unknown,
}

fn random_sensor(edit rng: random.Rng) -> Sensor {
  span = [1, 3, 8, 24, 30][rng.below(5)]
  gap_percent = [0, 10, 40, 90][rng.below(4)]
  scale = 2 + rng.below(45)
  var readings = List<Int?>(), value = 0
  for _ in 0..day_count * 24 {
    if rng.below(3) > 0 { value = rng.below(scale + 1) - 1 }
    readings.push(if rng.below(100) < gap_percent { none } else { value })
  }

  low = 1 + rng.below(15)
  Sensor {
    breakpoints: [low, low + 1 + rng.below(15), low + 16 + rng.below(5)],
    span,
    takes_highest: rng.below(2) == 0,
    min_per_average: 1 + rng.below(span),
    min_per_day: 1 + rng.below(18),
    stuck_hours: 2 + rng.below(6),
    factor_tenths: 5 + rng.below(10),
    readings,
  }
}

fn random_world(seed: u64) -> World {
  var rng = random.new(seed), sensors = List<Sensor>()
  for _ in 0..3 { sensors.push(random_sensor(edit rng)) }
  World {
    sensors,
    min_pollutants: 1 + rng.below(3),
    needs_first: rng.below(2) == 0,
    limit: rng.below(3),
  }
}

// Readings from 0 to 40 are possible.
fn valid_value(sensor: Sensor, hour: Int) -> Int? {
  value = try (try sensor.readings.get(hour))
  if value < 0 or value > 40 { return none }

  var repeats = 1
  for side in [sensor.readings[..hour].reversed(), copy sensor.readings[hour + 1..]] {
    for neighbor in side {
      other = neighbor else continue
      if other == value { repeats += 1 } else if 0 <= other <= 40 { break }
    }
  }

  if repeats >= sensor.stuck_hours { return none }
  value * 100 * if hour < 24 { 10 } else { sensor.factor_tenths }
}

// Returns the day's average, and the least that it could be.
fn day_figures(sensor: Sensor, day: Int) -> (Int?, Int) {
  hours = List.filled_by(day * 24 + 24, hour => valid_value(sensor, hour))
  var averages = List<Int>(), least = 0
  for end in day * 24 + 1..=day * 24 + 24 {
    if not sensor.takes_highest and end % 24 != 0 { continue }
    values = hours[..end].last_items(sensor.span).filter_map(value => value)
    least = max(least, values.sum().ceil_div(sensor.span))
    if values.size >= sensor.min_per_average { averages.push(values.sum().ceil_div(values.size)) }
  }

  is_thin = hours.last_items(24).count(value => value is not none) < sensor.min_per_day
  (if is_thin { none } else { averages.max() }, least)
}

fn band(sensor: Sensor, value: Int) -> Int {
  sensor.breakpoints[..2].count(top => value > top * 1000)
}

// Counts up to the first whole index that's on or above the table's line.
fn index(sensor: Sensor, value: Int) -> Int {
  points = [(0, 0)] + List.filled_by(3, i => (sensor.breakpoints[i] * 1000, band_tops[i]))
  ((x0, y0), (x1, y1)) = (points[band(sensor, value)], points[band(sensor, value) + 1])
  var y = y0
  while (y - y0) * (x1 - x0) < (value - x0) * (y1 - y0) { y += 1 }
  y
}

fn expected_day(world: World, day: Int) -> Day {
  figures = world.sensors.map(sensor => day_figures(sensor, day))
  averages = figures.map(pair => pair.0)
  var ranked = List<(Int, Int, Int)>()
  for i, sensor in world.sensors {
    if averages[i] is some(value) { ranked.push((i, band(sensor, value), index(sensor, value))) }
  }

  if ranked.size < world.min_pollutants or (world.needs_first and averages[0] is none) {
    return Day { averages }
  }

  worst = ranked.sorted_by(rating => -rating.2)[0]
  var cuts = List<(Int, Int, Int)>()
  for i, sensor in world.sensors {
    known = max(figures[i].1, averages[i] else 0)
    if band(sensor, known) > worst.1 { return Day { averages } }
    if band(sensor, known) == worst.1 and worst.1 > 0 {
      cuts.push((i, known, sensor.breakpoints[worst.1 - 1] * 1000))
    }
  }

  Day { averages, worst, cuts, standing: if worst.1 > world.limit { :over } else { :within } }
}

fn standard_for(world: World) -> Standard {
  Standard {
    bands: List.filled_by(3, i => Band { name: "band {i}", top_index: band_tops[i] }),
    limit: "band {world.limit}",
    min_pollutants: world.min_pollutants,
    needs_one_of: if world.needs_first { ["p0"] } else { [] },
    pollutants: List.filled_by(3, i => {
      sensor = world.sensors[i]
      Pollutant {
        name: "p{i}",
        unit: "ppb",
        breakpoints: sensor.breakpoints.map(top => scale.Concentration(Thousandths(top))),
        average_hours: sensor.span,
        daily: if sensor.takes_highest { :highest } else { :closing },
        min_hours_per_average: sensor.min_per_average,
        min_hours_per_day: sensor.min_per_day,
        max_possible: 40,
        stuck_hours: sensor.stuck_hours,
      }
    }),
  }
}

// The rows are shuffled, and a missing hour is either blank or left out.
fn logbook_for(world: World, seed: u64) -> Logbook {
  var rng = random.new(seed), rows = List<Text>(), factors = "monitor,pollutant,from,factor\n"
  for i, sensor in world.sensors {
    factors += "m,p{i},2026-11-02,{sensor.factor_tenths}e-1\n"
    for hour, reading in sensor.readings {
      row = "m,2026-11-0{hour / 24 + 1} {(hour % 24).zero_pad(2)}:00,p{i},"
      if reading is some(value) {
        rows.push("{row}{value}")
      } else if hour % 2 == 0 {
        rows.push(row)
      }
    }
  }

  rng.shuffle(edit rows)
  var book = Logbook(standard_for(world))
  sheets.add_readings(edit book, "monitor,time,pollutant,value\n{rows.join("\n")}")
  sheets.add_calibrations(edit book, factors)
  book
}

fn actual_day(day: Bulletin) -> Day {
  Day {
    averages: day.evidence.map(found => found.average?.units),
    worst: if day.verdict is :published(top) { (top.pollutant, top.band, top.index) } else { none },
    cuts: day.reductions.map(cut => (Int(cut.pollutant), cut.from.units, cut.to.units)),
    standing: day.standing,
  }
}

test "bulletins and tallies match the model" {
  period = Period { first: date("2026-11-01"), last: date("2026-11-03") }
  var seen = List<Standing>()
  for seed in 0..500 {
    world = random_world(u64(seed))
    station = logbook_for(world, u64(seed)).monitors()[0]
    days = List.filled_by(day_count, day => expected_day(world, day))
    expect (seed, period.dates().map(day => actual_day(station.bulletin(day)))) == (seed, days)
    expect Tally.of_period(station, period) == Tally {
      within: days.count(day => day.standing == :within),
      over: days.count(day => day.standing == :over),
      unknown: days.count(day => day.standing == :unknown),
    }

    seen.extend(days.map(day => day.standing))
  }

  // The worlds are varied enough to mean something.
  for standing in Standing.all { expect seen.count(each => each == standing) >= 100 }
}
