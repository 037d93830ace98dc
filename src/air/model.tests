// Compares the library, from CSV text to bulletins, tallies and rows, with a slow and obvious model
// that calls none of its code.
import random
import ./evidence { HourCounts }
import ./logbook { Logbook }
import ./monitor { Bulletin, Standing }
import ./neighborhood { NeighborhoodTally }
import ./placements { Placements }
import ./rows as daily
import ./samples { date }
import ./scale { Band, Thousandths }
import ./sheets
import ./standard { Millionths, Pollutant, Standard }
import ./tally { Period, Tally }
import ./verdict { Shortfall }

const day_count = 3
const band_tops: List<Int> = [50, 100, 300]

// Readings and factors are in millionths.
const one = 1_000_000
const max_possible = 40 * one

// What the standard says of one pollutant. Breakpoints are whole numbers.
data Rule {
  breakpoints: List<Int>,
  span: Int,
  takes_highest: Bool,
  min_per_average: Int,
  min_per_day: Int,
  min_possible: Int,
  stuck_hours: Int,
}

// One pollutant at one monitor.
data Sensor {
  factors: List<Int?>,   // by the day that each starts, from the day before the readings
  readings: List<Int?>,  // by hour
}

data World {
  rules: List<Rule>,
  min_pollutants: Int,
  needs_first: Bool,
  limit: Int,
  monitors: List<List<Sensor>>,
}

// Concentrations are in thousandths. A cut is a pollutant, what it falls from and to, and whether
// it's only a minimum.
data Day {
  hours: List<HourCounts>,
  averages: List<Int?>,
  worst: (Int, Int, Int)? = none,  // the pollutant, its band and its index
  higher: (Int, Int)? = none,      // a pollutant whose incomplete hours prove more, and that index
  doubted: Int? = none,            // the first pollutant with a doubt in a worse band
  shortfall: Shortfall? = none,
  cuts: List<(Int, Int, Int, Bool)> = [],
  standing: Standing = :unknown,
  put_over_by: Int? = none,
}

fn random_rule(edit rng: random.Rng) -> Rule {
  span = [1, 3, 8, 24, 30][rng.below(5)]
  low = 1 + rng.below(15)
  Rule {
    breakpoints: [low, low + 1 + rng.below(15), low + 16 + rng.below(5)],
    span,
    takes_highest: rng.below(2) == 0,
    min_per_average: 1 + rng.below(span),
    min_per_day: 1 + rng.below(18),
    min_possible: [0, 0, one / 2][rng.below(3)],
    stuck_hours: 2 + rng.below(6),
  }
}

// Whole readings often tie, or land on a breakpoint. The finest are sometimes a millionth apart,
// which isn't stuck.
fn random_sensor(edit rng: random.Rng) -> Sensor {
  gap_percent = [0, 10, 40, 90][rng.below(4)]
  scale = (2 + rng.below(45)) * one
  step = [one, one, one / 10, 1][rng.below(4)]
  var readings = List<Int?>(), value = 0
  for _ in 0..day_count * 24 {
    if rng.below(3) > 0 {
      value = rng.below(scale / step + 1) * step - one
    } else if step == 1 {
      value += rng.below(2)
    }

    readings.push(if rng.below(100) < gap_percent { none } else { value })
  }

  factor_step = [one / 10, 1][rng.below(2)]
  var factors = List<Int?>()
  for _ in 0..day_count + 2 {
    factor = one / 2 + rng.below(one / factor_step) * factor_step
    factors.push(if rng.below(5) < 2 { factor } else { none })
  }

  Sensor { factors, readings }
}

fn random_world(seed: u64) -> World {
  var rng = random.new(seed)
  monitor_count = 1 + rng.below(3)
  World {
    rules: List.filled_by(3, _ => random_rule(edit rng)),
    min_pollutants: 1 + rng.below(3),
    needs_first: rng.below(2) == 0,
    limit: rng.below(3),
    monitors: List.filled_by(monitor_count, _ => List.filled_by(3, _ => random_sensor(edit rng))),
  }
}

type Outcome = valid(Int) | stuck(Int) | impossible | missing

fn outcome(rule: Rule, sensor: Sensor, hour: Int) -> Outcome {
  value = sensor.readings[hour] else return :missing
  if value < rule.min_possible or value > max_possible { return :impossible }

  var repeats = 1
  for side in [sensor.readings[..hour].reversed(), copy sensor.readings[hour + 1..]] {
    for neighbor in side {
      other = neighbor else continue
      if other == value {
        repeats += 1
      } else if rule.min_possible <= other <= max_possible {
        break
      }
    }
  }

  factor = sensor.factors[..hour / 24 + 2].filter_map(each => each).last() else one
  calibrated = (value * factor).ceil_div(one * 1000)
  if repeats >= rule.stuck_hours { :stuck(calibrated) } else { :valid(calibrated) }
}

// One monitor's outcomes, by pollutant and then by hour.
fn outcomes_of(world: World, sensors: [Sensor]) -> List<List<Outcome>> {
  List.filled_by(
    3,
    p => List.filled_by(day_count * 24, hour => outcome(world.rules[p], sensors[p], hour)),
  )
}

fn valid_values(outcomes: [Outcome]) -> List<Int> {
  outcomes.filter_map(each => if each is :valid(value) { value } else { none })
}

fn mean(values: [Int]) -> Int { values.sum().ceil_div(values.size) }

// The valid values of each average that could stand for the day with which `outcomes` ends.
fn periods(rule: Rule, outcomes: [Outcome]) -> List<List<Int>> {
  List.filled_by(
    if rule.takes_highest { 24 } else { 1 },
    back => valid_values(outcomes[..outcomes.size - back].last_items(rule.span)),
  )
}

fn counted_figure(rule: Rule, outcomes: [Outcome]) -> Int? {
  if valid_values(outcomes.last_items(24)).size < rule.min_per_day { return none }
  periods(rule, outcomes)
    .filter(values => values.size >= rule.min_per_average)
    .map(values => mean(values))
    .max()
}

fn proven_figure(rule: Rule, outcomes: [Outcome]) -> Int {
  with_zeros = periods(rule, outcomes).map(values => values.sum().ceil_div(rule.span))
  spotless = outcomes.map(each => if each is :missing { Outcome.valid(0) } else { each })
  max(with_zeros.max() else 0, counted_figure(rule, spotless) else 0)
}

// `doubts` has the figures that withhold a band within the limit if they're over it, and otherwise
// bring a warning if they're above the band.
data Figures { hours: HourCounts, average: Int?, proven: Int, doubts: List<Int> }

fn day_figures(rule: Rule, all: [Outcome], day: Int) -> Figures {
  // The hours before the first reading are missing too.
  outcomes = List.filled(rule.span, Outcome.missing) + all[..day * 24 + 24]
  today = outcomes.last_items(24)
  hours = HourCounts {
    valid: today.count(each => each is :valid(_)),
    stuck: today.count(each => each is :stuck(_)),
    impossible: today.count(each => each is :impossible),
    missing: today.count(each => each is :missing),
  }

  average = counted_figure(rule, outcomes)
  valid = valid_values(today)
  stuck = today.filter_map(each => if each is :stuck(value) { value } else { none })
  var doubts = List<Int>()
  has_thin_average = periods(rule, outcomes).any(values => values.size < rule.min_per_average)
  if (average is none or has_thin_average) and valid.size > 0 { doubts.push(mean(valid)) }
  if stuck.size > 0 { doubts.push(mean(valid + stuck)) }
  trusted = outcomes.map(each => if each is :stuck(value) { Outcome.valid(value) } else { each })
  doubts.extend([counted_figure(rule, trusted) else 0, proven_figure(rule, trusted)])
  Figures { hours, average, proven: proven_figure(rule, outcomes), doubts }
}

fn band(rule: Rule, value: Int) -> Int { rule.breakpoints[..2].count(top => value > top * 1000) }

// Counts up to the first whole index that's on or above the table's line.
fn index(rule: Rule, value: Int) -> Int {
  points = [(0, 0)] + List.filled_by(3, i => (rule.breakpoints[i] * 1000, band_tops[i]))
  ((x0, y0), (x1, y1)) = (points[band(rule, value)], points[band(rule, value) + 1])
  var y = y0
  while (y - y0) * (x1 - x0) < (value - x0) * (y1 - y0) { y += 1 }
  y
}

// Gives the pollutant with the highest index, with its band and that index.
fn highest(rules: [Rule], values: [Int?]) -> (Int, Int, Int) {
  var ranked = List<(Int, Int, Int)>()
  for i, rule in rules {
    if values[i] is some(value) { ranked.push((i, band(rule, value), index(rule, value))) }
  }

  ranked.sorted_by(rating => -rating.2)[0]
}

fn day_without_band(world: World, figures: [Figures], shortfall: Shortfall) -> Day {
  (hours, averages) = (figures.map(each => each.hours), figures.map(each => each.average))
  over = List.filled_by(
    3,
    i => [figures[i].average, some(figures[i].proven)]
      .filter_map(each => each)
      .filter(value => band(world.rules[i], value) > world.limit)
      .max(),
  )
  if over.all(value => value is none) { return Day { hours, averages, shortfall } }
  Day { hours, averages, shortfall, standing: :over, put_over_by: highest(world.rules, over).0 }
}

fn expected_day(world: World, outcomes: [List<Outcome>], day: Int) -> Day {
  figures = List.filled_by(3, i => day_figures(world.rules[i], outcomes[i], day))
  (hours, averages) = (figures.map(each => each.hours), figures.map(each => each.average))
  counted = averages.count(average => average is not none)
  if counted < world.min_pollutants {
    return day_without_band(world, figures, :too_few_pollutants(counted))
  }

  if world.needs_first and averages[0] is none {
    return day_without_band(world, figures, :no_required_pollutant)
  }

  worst = highest(world.rules, averages)
  (culprit, proven_band, proven_index) =
    highest(world.rules, figures.map(each => some(each.proven)))
  if proven_band > worst.1 {
    return day_without_band(world, figures, :worse_than_counted(culprit, proven_band))
  }

  for i, rule in world.rules {
    if worst.1 <= world.limit and figures[i].doubts.any(mean => band(rule, mean) > world.limit) {
      return Day { hours, averages, shortfall: :may_be_over(i) }
    }
  }

  var cuts = List<(Int, Int, Int, Bool)>()
  for i, rule in world.rules {
    is_minimum = figures[i].proven > (averages[i] else 0)
    known = max(figures[i].proven, averages[i] else 0)
    if band(rule, known) == worst.1 and worst.1 > 0 {
      cuts.push((i, known, rule.breakpoints[worst.1 - 1] * 1000, is_minimum))
    }
  }

  standing: Standing = if worst.1 > world.limit { :over } else { :within }
  higher = if proven_index > worst.2 { (culprit, proven_index) } else { none }
  doubted = [0, 1, 2].first_where(
    i => figures[i].doubts.any(figure => band(world.rules[i], figure) > worst.1)
  )
  Day { hours, averages, worst, higher, doubted, cuts, standing }
}

fn expected_tally(days: [Day]) -> Tally {
  Tally {
    within: days.count(day => day.standing == :within),
    over: days.count(day => day.standing == :over),
    unknown: days.count(day => day.standing == :unknown),
  }
}

fn expected_note(world: World, day: Day, hot_spots: [Text]) -> Text {
  own = match day.shortfall {
    some(:too_few_pollutants(count)) => {
      plural = if count == 1 { "" } else { "s" }
      "Enough valid hours for {count} pollutant{plural}, and a band needs {world.min_pollutants}."
    }
    some(:no_required_pollutant) => "A band needs enough valid hours of p0."
    some(:worse_than_counted(p, proven)) =>
      "p{p} is at least band {proven}, but on too few valid hours to set the band."
    some(:may_be_over(p)) =>
      "p{p} may be over the limit, on hours that are stuck or too few to count."
    none => match day.higher {
      some((p, proven)) =>
        "p{p} puts the index at {proven} or more, but on too few valid hours to set it."
      none => ""
    }
  }

  var sentences = hot_spots.map(name => "Hot spot: {name} is over the limit.")
  if own != "" { sentences.push(own) }
  if day.doubted is some(p) {
    sentences.push("p{p} may be in a worse band, on hours that are stuck or too few to count.")
  }

  sentences.join(" ")
}

// The line of the table for a day, counted from 0.
fn expected_line(world: World, name: Str, number: Int, day: Day, hot_spots: [Text]) -> Text {
  verdict = match (day.worst, day.put_over_by) {
    (some((p, published, value)), _) => "band {published},{value},p{p}"
    (none, some(p)) => ",,p{p}"
    (none, none) => ",,"
  }

  note = expected_note(world, day, hot_spots)
  quote = if note.has(',') { `"` } else { "" }
  "{name},2026-11-0{number + 1},{verdict},{day.standing.name},{quote}{note}{quote}\n"
}

fn standard_for(world: World) -> Standard {
  Standard {
    bands: List.filled_by(3, i => Band { name: "band {i}", top_index: band_tops[i] }),
    limit: "band {world.limit}",
    min_pollutants: world.min_pollutants,
    needs_one_of: if world.needs_first { ["p0"] } else { [] },
    pollutants: List.filled_by(3, i => {
      rule = world.rules[i]
      Pollutant {
        name: "p{i}",
        unit: "ppb",
        breakpoints: rule.breakpoints.map(top => scale.Concentration(Thousandths(top))),
        average_hours: rule.span,
        daily: if rule.takes_highest { :highest } else { :closing },
        min_hours_per_average: rule.min_per_average,
        min_hours_per_day: rule.min_per_day,
        min_possible: standard.Level(Millionths.units(rule.min_possible)),
        max_possible: 40,
        stuck_hours: rule.stuck_hours,
      }
    }),
  }
}

fn decimal(millionths: Int) -> Text {
  sign = if millionths < 0 { "-" } else { "" }
  "{sign}{millionths.abs() / one}.{(millionths.abs() % one).zero_pad(6)}"
}

// Shuffles the rows, and cuts them into two sheets that have a few in common.
fn two_sheets(edit rng: random.Rng, header: Str, take rows: List<Text>) -> List<Text> {
  rng.shuffle(edit rows)
  cut = rng.below(rows.size + 1)
  ["{header}\n{rows[..cut].join("\n")}", "{header}\n{rows[max(cut - 3, 0)..].join("\n")}"]
}

// Readings and factors arrive in turns, and a missing hour is either blank or left out.
fn logbook_for(world: World, seed: u64) -> Logbook {
  var rng = random.new(seed), rows = List<Text>(), factor_rows = List<Text>()
  for m, sensors in world.monitors {
    for p, sensor in sensors {
      for day, factor in sensor.factors {
        from = if day == 0 { "2026-10-31" } else { "2026-11-0{day}" }
        if factor is some(value) { factor_rows.push("m{m},p{p},{from},{value}e-6") }
      }

      for hour, reading in sensor.readings {
        row = "m{m},2026-11-0{hour / 24 + 1} {(hour % 24).zero_pad(2)}:00,p{p},"
        if reading is some(value) {
          rows.push(row + decimal(value))
        } else if hour % 2 == 0 {
          rows.push(row)
        }
      }
    }
  }

  readings = two_sheets(edit rng, "monitor,time,pollutant,value", rows)
  factors = two_sheets(edit rng, "monitor,pollutant,from,factor", factor_rows)
  var book = Logbook(standard_for(world))
  for i in 0..2 {
    book = sheets.with_readings(book, readings[i])
    book = sheets.with_calibrations(book, factors[i])
  }

  book
}

fn actual_day(day: Bulletin) -> Day {
  Day {
    hours: day.evidence.map(found => found.hours),
    averages: day.evidence.map(found => found.average?.units),
    worst: if day.verdict is :published(top) { (top.pollutant, top.band, top.index) } else { none },
    higher: day.proven_worse.map(proven => (Int(proven.pollutant), proven.index)),
    doubted: day.may_be_worse,
    shortfall: if day.verdict is :withheld(shortfall) { shortfall } else { none },
    cuts: day.reductions.map(
      cut => (Int(cut.pollutant), cut.from.units, cut.to.units, cut.is_minimum)
    ),
    standing: day.standing,
    put_over_by: day.put_over_by,
  }
}

// Checks each of one world's monitors, and returns their days.
fn check_world(seed: u64) -> List<Day> {
  period = Period { first: date("2026-11-01"), last: date("2026-11-03") }
  world = random_world(seed)
  book = logbook_for(world, seed)
  stations = book.monitors()
  expect book.period == period
  expect stations.map(each => each.name) == List.filled_by(world.monitors.size, m => "m{m}")

  var seen = List<Day>()
  for m, station in stations {
    outcomes = outcomes_of(world, world.monitors[m])
    days = List.filled_by(day_count, day => expected_day(world, outcomes, day))
    expect (seed, period.dates().map(day => actual_day(station.bulletin(day)))) == (seed, days)
    expect Tally.of_period(station, period) == expected_tally(days)
    expect daily.of_monitor(station, period).map(row => row.line())
      == List.filled_by(day_count, i => expected_line(world, "m{m}", i, days[i], hot_spots: []))

    seen.extend(days)
  }

  seen
}

test "bulletins and tallies match the model" {
  set_time_limit(120s)
  var seen = List<Day>()
  for seed in 0..800 { seen.append(check_world(u64(seed))) }

  // The worlds are varied enough to mean something.
  for standing in Standing.all { expect seen.count(day => day.standing == standing) >= 100 }
  expect seen.count(day => day.shortfall is some(:too_few_pollutants(_))) >= 50
  expect seen.count(day => day.shortfall is some(:no_required_pollutant)) >= 50
  expect seen.count(day => day.shortfall is some(:worse_than_counted(_, _))) >= 50
  expect seen.count(day => day.shortfall is some(:may_be_over(_))) >= 50
  expect seen.count(day => day.put_over_by is not none) >= 50
  expect seen.count(day => day.higher is not none) >= 50
  expect seen.count(day => day.doubted is not none) >= 50
  expect seen.count(day => day.cuts.any(cut => cut.3)) >= 50
}

// `stet test --for` gives this one new worlds.
test "any world matches the model" (seed: u64) { _ = check_world(seed) }

// One monitor's rows of neighborhoods, by the day that each starts, from the day before the
// readings. An empty name means nowhere.
data Route { rows: List<Text?> }

// There's a route for one more monitor, which has no readings.
fn random_routes(edit rng: random.Rng, world: World) -> List<Route> {
  names: List<Text> = ["east", "east", "east", "east", "west", ""]
  List.filled_by(world.monitors.size + 1, _ => {
    var rows = List<Text?>()
    for day in 0..day_count + 2 {
      has_row = rng.below(4) < if day == 0 { 3 } else { 1 }
      rows.push(if has_row { names[rng.below(names.size)] } else { none })
    }

    Route { rows }
  })
}

fn Route.is_in(self, area: Str, day: Int) -> Bool {
  @rows[..day + 2].last_where(row => row is not none) is some(some(place)) and place == area
}

fn placements_for(edit rng: random.Rng, routes: [Route]) -> Placements {
  var rows = List<Text>(), places = Placements()
  for m, route in routes {
    for day, row in route.rows {
      from = if day == 0 { "2026-10-31" } else { "2026-11-0{day}" }
      if row is some(place) { rows.push("m{m},{place},{from}") }
    }
  }

  for sheet in two_sheets(edit rng, "monitor,neighborhood,from", rows) {
    places = sheets.with_placements(places, sheet)
  }

  places
}

fn outcomes_in(area: Str, world: World, m: Int, route: Route) -> List<List<Outcome>> {
  List.filled_by(3, p => List.filled_by(day_count * 24, hour => {
    if m == world.monitors.size or not route.is_in(area, hour / 24) { return Outcome.missing }
    outcome(world.rules[p], world.monitors[m][p], hour)
  }))
}

fn pooled_outcome(all: [Outcome]) -> Outcome {
  valid = all.filter_map(each => if each is :valid(value) { value } else { none })
  stuck = all.filter_map(each => if each is :stuck(value) { value } else { none })
  if valid.size > 0 { return :valid(valid.sum().ceil_div(valid.size)) }
  if stuck.max() is some(value) { return :stuck(value) }
  if all.has(:impossible) { :impossible } else { :missing }
}

data AreaDay { pooled: Day, monitors: List<(Text, Day)>, hot_spots: List<Text> }

fn expected_area_days(area: Str, world: World, routes: [Route]) -> List<AreaDay> {
  local = List.filled_by(routes.size, m => outcomes_in(area, world, m, routes[m]))
  outcomes = List.filled_by(
    3,
    p => List.filled_by(day_count * 24, hour => pooled_outcome(local.map(each => each[p][hour]))),
  )
  List.filled_by(day_count, day => {
    var found = AreaDay { pooled: expected_day(world, outcomes, day), monitors: [], hot_spots: [] }
    for m, route in routes {
      if not route.is_in(area, day) { continue }
      own = expected_day(world, local[m], day)
      found.monitors.push(("m{m}", own))
      if own.standing == :over and found.pooled.standing is :within | :unknown {
        found.hot_spots.push("m{m}")
      }
    }

    found
  })
}

fn expected_uncovered(world: World, routes: [Route]) -> List<Text> {
  var found = List<Text>()
  for m, sensors in world.monitors {
    first_row = routes[m].rows.find_where(row => row is not none) else day_count + 1
    hours = max(first_row - 1, 0) * 24
    if sensors.any(sensor => sensor.readings[..hours].any(each => each is not none)) {
      found.push("m{m}")
    }
  }

  found
}

// Checks each of one world's neighborhoods, and returns their days.
fn check_neighborhoods(seed: u64) -> List<AreaDay> {
  period = Period { first: date("2026-11-01"), last: date("2026-11-03") }
  world = random_world(seed)
  var rng = random.new(~seed)
  routes = random_routes(edit rng, world)
  (book, places) = (logbook_for(world, seed), placements_for(edit rng, routes))
  expect book.monitors_not_covered(places).join(" ") == expected_uncovered(world, routes).join(" ")

  areas = neighborhood.gather(book, places)
  all: List<Text> = ["east", "west"]
  expect areas.map(area => area.pooled.name)
    == all.filter(name => routes.any(route => route.rows.has(name)))

  var seen = List<AreaDay>()
  for area in areas {
    days = expected_area_days(area.pooled.name, world, routes)
    actual = period.dates().map(day => area.bulletin(day)).map(day => AreaDay {
      pooled: actual_day(day.pooled),
      monitors: day.monitors.map(each => (copy each.name, actual_day(each.bulletin))),
      hot_spots: day.hot_spots,
    })

    expect (seed, actual) == (seed, days)
    expect area.tally(period) == NeighborhoodTally {
      pooled: expected_tally(days.map(day => day.pooled)),
      hot_spot_days: days.count(day => day.hot_spots.size > 0),
    }

    expect daily.of_neighborhood(area, period).map(row => row.line()) == List.filled_by(
      day_count,
      i => expected_line(world, area.pooled.name, i, days[i].pooled, days[i].hot_spots),
    )

    seen.extend(days)
  }

  seen
}

test "neighborhoods match the model" {
  set_time_limit(120s)
  var seen = List<AreaDay>()
  for seed in 0..1500 { seen.append(check_neighborhoods(u64(seed))) }

  // The worlds are varied enough to mean something.
  for standing in Standing.all {
    expect seen.count(day => day.pooled.standing == standing) >= 100
  }

  for count in 0..=3 { expect seen.count(day => day.monitors.size == count) >= 100 }
  expect seen.count(day => day.hot_spots.size > 0 and day.pooled.standing == :within) >= 10
  expect seen.count(day => day.hot_spots.size > 0 and day.pooled.standing == :unknown) >= 10
}

test "any world's neighborhoods match the model" (seed: u64) { _ = check_neighborhoods(seed) }
