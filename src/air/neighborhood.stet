// A neighborhood's monitors, their pooled hours, and its bulletin for each day.
import time
import ./clock { Hour, first_hour }
import ./logbook { Logbook }
import ./members { Member, are_members, was_read_in }
import ./monitor { Bulletin, Monitor, Standing }
import ./placements { Placements, names, stands_in }
import ./pooling { is_pooled, statuses_at }
import ./scale { Concentration, Name }
import ./series { Series }
import ./standard { Standard }
import ./tally { Period, Tally }

pub type Neighborhood {
  // It has the neighborhood's name, and is judged by the very code that judges a real monitor.
  pub readonly pooled: Monitor,
  pub readonly members: List<Member>,  // every monitor that's ever put here, in order of name
}
  claim every member in @members { member.local.series.size == @pooled.series.size }
  claim every p, pooled in @pooled.series {
    every hour: Hour {
      is_pooled(statuses_at(sources(@members, p), hour), pooled.hours.get(hour))
    }
  }

// Each member's hours of one pollutant.
spec fn sources(all: [Member], pollutant: Int) -> [Series] {
  all.map(member => member.local.series.get(pollutant) else Series { hours: Map() })
}

fn Neighborhood.new(name: Name, rules: Standard, take all: List<Member>) -> Neighborhood {
  require all.all(member => member.local.series.size == rules.pollutants.size)

  claim result.pooled.name == name and identical(result.pooled.rules, rules)
  claim identical(result.members, old all)

  var pooled = List<Series>()
  for p in 0..rules.pollutants.size {
    pooled.push(pooling.pool(all.map(member => member.local.series[p])))
  }

  Neighborhood { pooled: Monitor { name, rules, series: pooled }, members: all }
}

// Every neighborhood that a row names, in order of name.
pub fn gather(book: Logbook, places: Placements) -> List<Neighborhood> {
  claim never panics
  claim terminates

  claim every area in result {
    identical(area.pooled.rules, book.rules)
      and area.members.size > 0
      and are_members(area.members, area.pooled.name, book, places)
  }

  claim every name: Name, neighborhood: Name {
    if names(places.rows(name), neighborhood) {
      any area in result { area.pooled.name == neighborhood }
    }
  }

  claim every i in 1..result.size { result[i - 1].pooled.name < result[i].pooled.name }

  var groups = members.by_neighborhood(book, places), areas = List<Neighborhood>()
  spec whole = groups
  sorted = groups.keys().sorted()
  for done, name in sorted {
    invariant areas.size == done and every i, area in areas {
      area.pooled.name == sorted[i]
        and identical(area.pooled.rules, book.rules)
        and identical(area.members, whole[sorted[i]])
    }

    invariant every i in done..sorted.size {
      identical(groups.get(sorted[i]), whole.get(sorted[i]))
    }

    areas.push(Neighborhood(name, book.rules, replace(edit groups[name], [])))
  }

  prove every key, _ in whole { sorted.has(key) }
  prove every i, name in sorted { areas[i].pooled.name == name }
  areas
}

// A valid hour lies between valid readings of monitors that stood in the neighborhood in that hour.
pub proof fn valid_hours_come_from_here(
  book: Logbook,
  places: Placements,
  area: Neighborhood,
  p: Size,
  hour: Hour,
) {
  require are_members(area.members, area.pooled.name, book, places)
  require p < area.pooled.series.size

  claim if area.pooled.series[p].valid_at(hour) is some(mean) {
    (any low: Concentration {
      low <= mean and was_read_in(area.pooled.name, p, hour, low, book, places)
    })
      and any high: Concentration {
        mean <= high and was_read_in(area.pooled.name, p, hour, high, book, places)
      }
  }

  if area.pooled.series[p].valid_at(hour) is some(mean) {
    pooling.stays_between_valid_values(sources(area.members, p), hour, mean)
    prove every member in area.members {
      if member.local.series[p].valid_at(hour) is some(value) {
        was_read_in(area.pooled.name, p, hour, value, book, places)
      }
    } by {
      members.valid_hours_were_read_there(member, area.pooled.name, p, hour, book, places)
    }
  }
}

// A monitor's own bulletin, from only the hours that it has spent in the neighborhood.
pub data MonitorDay { name: Text, bulletin: Bulletin }

// Only `Neighborhood.bulletin` makes one, so no other code can leave out a hot spot.
pub type NeighborhoodBulletin {
  pub readonly pooled: Bulletin,
  pub readonly monitors: List<MonitorDay>,  // those that stand here on the day, in order of name
  // Show these wherever the pooled verdict is shown, or a clean park would hide a dirty market.
  pub readonly hot_spots: List<Text>,
}

pub spec fn Neighborhood.hosts(self, member: Member, date: time.Date) -> Bool {
  stands_in(member.itinerary.rows, @pooled.name, first_hour(date))
}

pub spec fn Neighborhood.is_hot_spot(self, member: Member, date: time.Date) -> Bool {
  @hosts(member, date)
    and member.local.bulletin(date).standing == :over
    and @pooled.bulletin(date).standing is :within | :unknown
}

// Whether `days` has the own bulletin of each monitor that stands here on the date, and no other.
pub spec fn Neighborhood.lists(self, days: [MonitorDay], date: time.Date) -> Bool {
  (every day in days {
    any member in @members {
      @hosts(member, date)
        and day.name == member.local.name
        and day.bulletin == member.local.bulletin(date)
    }
  })
    and every member in @members {
      if @hosts(member, date) {
        any day in days {
          day.name == member.local.name and day.bulletin == member.local.bulletin(date)
        }
      }
    }
}

fn Neighborhood.monitor_days(self, date: time.Date) -> List<MonitorDay> {
  claim @lists(result, date)

  var days = List<MonitorDay>()
  for done, member in @members {
    invariant every i in 0..done {
      if @hosts(@members[i], date) {
        any day in days {
          day.name == @members[i].local.name and day.bulletin == @members[i].local.bulletin(date)
        }
      }
    }

    if member.itinerary.place_at(first_hour(date)) == @pooled.name {
      days.push(MonitorDay { name: member.local.name, bulletin: member.local.bulletin(date) })
    }
  }

  days
}

fn find_hot_spots(pooled: Standing, monitors: [MonitorDay]) -> List<Text> {
  claim every each in monitors {
    if pooled != :over and each.bulletin.standing == :over { result.has(each.name) }
  }

  claim every name in result {
    pooled != :over
      and any each in monitors { each.name == name and each.bulletin.standing == :over }
  }

  if pooled == :over { return [] }
  var found = List<Text>()
  for each in monitors {
    if each.bulletin.standing == :over { found.push(each.name) }
  }

  found
}

pub fn Neighborhood.bulletin(self, date: time.Date) -> NeighborhoodBulletin {
  claim never panics
  claim terminates

  // Whatever is claimed of a monitor's bulletin holds of this one, hot spots or not.
  claim result.pooled == @pooled.bulletin(date)
  claim @lists(result.monitors, date)

  // Every hot spot is named, and nothing else is.
  claim every member in @members {
    if @is_hot_spot(member, date) { result.hot_spots.has(member.local.name) }
  }

  claim every name in result.hot_spots {
    any member in @members { member.local.name == name and @is_hot_spot(member, date) }
  }

  pooled = @pooled.bulletin(date)
  monitors = @monitor_days(date)
  hot_spots = find_hot_spots(pooled.standing, monitors)
  NeighborhoodBulletin { pooled, monitors, hot_spots }
}

fn Neighborhood.has_hot_spot(self, date: time.Date) -> Bool {
  claim result == any member in @members { @is_hot_spot(member, date) }

  found = @bulletin(date).hot_spots
  prove found.is_empty() or found.has(found[0])
  not found.is_empty()
}

pub data NeighborhoodTally { pooled: Tally, hot_spot_days: Int }

pub fn Neighborhood.tally(self, period: Period) -> NeighborhoodTally {
  claim never panics
  claim terminates

  claim result.pooled == Tally.of_period(@pooled, period)
  claim result.hot_spot_days
    == period.dates().count(date => any member in @members { @is_hot_spot(member, date) })

  NeighborhoodTally {
    pooled: Tally.of_period(@pooled, period),
    hot_spot_days: period.dates().count(date => @has_hot_spot(date)),
  }
}
