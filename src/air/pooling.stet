// Pools several monitors' hours of one pollutant into a single series.
import ./clock { Hour }
import ./scale { Concentration, Thousandths }
import ./series { Series, Status }

spec fn valid_count(statuses: [Status]) -> Int { statuses.count(each => each is :valid(_)) }

// In thousandths.
spec fn valid_total(statuses: [Status]) -> Int {
  statuses.sum(each => if each is :valid(value) { value.units } else { 0 })
}

// Whether `pooled` is what one hour's statuses pool to, where none is a missing hour.
pub spec fn is_pooled(statuses: [Status], pooled: Status?) -> Bool {
  (count, total) = (valid_count(statuses), valid_total(statuses))
  match pooled {
    some(:valid(mean)) => count > 0 and (mean.units - 1) * count < total <= mean.units * count
    some(:stuck(highest)) => count == 0
      and statuses.has(:stuck(highest))
      and every each in statuses {
        if each is :stuck(value) { value <= highest }
      }
    some(:impossible) => statuses.size > 0 and every each in statuses { each is :impossible }
    none => statuses.size == 0
  }
}

// Rounds up, so that rounding never makes the air look cleaner.
fn valid_mean(statuses: [Status]) -> Concentration? {
  claim (result is none) == (valid_count(statuses) == 0)
  claim if result is some(mean) { is_pooled(statuses, :valid(mean)) }

  // Nothing limits the number of monitors, so an Int could overflow.
  var total: i128 = 0, count = 0
  for each in statuses {
    :valid(value) = each else continue
    total += value.units
    count += 1
  }

  if count == 0 { return none }
  Thousandths.units(Int((total + count - 1) / count))
}

fn pool_hour(statuses: [Status]) -> Status {
  require statuses.size > 0

  claim is_pooled(statuses, result)

  if valid_mean(statuses) is some(mean) { return :valid(mean) }
  highest = statuses.filter_map(each => if each is :stuck(value) { value } else { none }).max()
  if highest is some(value) { :stuck(value) } else { :impossible }
}

// The statuses of the series that aren't missing this hour.
pub spec fn statuses_at(sources: [Series], hour: Hour) -> [Status] {
  sources.filter_map(source => source.hours.get(hour))
}

fn statuses_by_hour(sources: [Series]) -> Map<Hour, List<Status>> {
  claim every hour: Hour { (result.get(hour) else []) == statuses_at(sources, hour) }
  claim every _, statuses in result { statuses.size > 0 }

  var by_hour = Map<Hour, List<Status>>()
  for done, source in sources {
    invariant every hour: Hour {
      (by_hour.get(hour) else []) == statuses_at(sources[..done], hour)
    }

    for hour, status in source.hours { by_hour.get_or_insert(hour, []).push(status) }
  }

  by_hour
}

// The pooled hours aren't screened again, since a steady mean isn't a stuck sensor.
pub fn pool(sources: [Series]) -> Series {
  claim never panics
  claim terminates

  claim every hour: Hour {
    is_pooled(statuses_at(sources, hour), result.hours.get(hour))
  }

  var hours = Map<Hour, Status>()
  for hour, statuses in statuses_by_hour(sources) { hours[hour] = pool_hour(statuses) }
  Series { hours }
}

// A valid hour is never cleaner than all of its sources' valid values, or dirtier than all of them.
pub proof fn stays_between_valid_values(sources: [Series], hour: Hour, mean: Concentration) {
  require is_pooled(statuses_at(sources, hour), :valid(mean))

  claim any source in sources { source.valid_at(hour) is some(low) and low <= mean }
  claim any source in sources { source.valid_at(hour) is some(high) and mean <= high }

  total_is_bounded(statuses_at(sources, hour), mean.units)
}

proof fn total_is_bounded(statuses: [Status], level: Int) {
  decreases statuses.size

  claim valid_total(statuses) >= (level + 1) * valid_count(statuses)
    or any each in statuses { each is :valid(low) and low.units <= level }
  claim valid_total(statuses) <= (level - 1) * valid_count(statuses)
    or any each in statuses { each is :valid(high) and high.units >= level }

  if statuses.size > 0 { total_is_bounded(statuses[..statuses.size - 1], level) }
}
