// A neighborhood's monitors, their pooled hours, and its bulletin for each day.
import time
import ./evidence { first_hour }
import ./logbook { Logbook }
import ./members { Member }
import ./monitor { Bulletin, Monitor }
import ./placements { Placements, names, stands_in }
import ./pooling
import ./scale { Name }
import ./standard { Standard }
import ./tally { Period, Tally }

pub type Neighborhood {
  // It has the neighborhood's name, and is judged by the very code that judges a real monitor.
  pub readonly pooled: Monitor,
  pub readonly members: List<Member>,  // every monitor that's ever put here, in order of name
}

fn Neighborhood.new(name: Name, rules: Standard, take all: List<Member>) -> Neighborhood {
  require all.all(member => member.local.series.size == rules.pollutants.size)

  series = List.filled_by(
    rules.pollutants.size,
    p => pooling.pool(all.map(member => member.local.series[p])),
  )
  Neighborhood { pooled: Monitor { name, rules, series }, members: all }
}

fn members_by_neighborhood(book: Logbook, places: Placements) -> Map<Name, List<Member>> {
  var groups = Map<Name, List<Member>>()
  for name in places.monitors() {
    for neighborhood, member in members.split(book.monitor(name), places.itinerary(name)) {
      groups.get_or_insert(neighborhood, []).push(member)
    }
  }

  groups
}

// Every neighborhood that a row names, in order of name.
pub fn gather(book: Logbook, places: Placements) -> List<Neighborhood> {
  groups = members_by_neighborhood(book, places)
  var areas = List<Neighborhood>()
  for name, all in take groups { areas.push(Neighborhood(name, book.rules, all)) }
  areas.sort_by(area => area.pooled.name[..])
  areas
}

// A monitor's own bulletin, from only the hours that it has spent in the neighborhood.
pub data MonitorDay { name: Text, bulletin: Bulletin }

// Only `Neighborhood.bulletin` makes one, so no other code can leave out a hot spot.
pub type NeighborhoodBulletin {
  pub readonly pooled: Bulletin,
  pub readonly monitors: List<MonitorDay>,  // those that stand here on the day, in order of name
  // Show these wherever the pooled verdict is shown, or a clean park would hide a dirty market.
  pub readonly hot_spots: List<Text>,
}

pub fn Neighborhood.bulletin(self, date: time.Date) -> NeighborhoodBulletin {
  pooled = @pooled.bulletin(date)
  monitors = @members.filter_map(member => {
    if member.itinerary.place_at(first_hour(date)) != @pooled.name { return none }
    MonitorDay { name: member.local.name, bulletin: member.local.bulletin(date) }
  })

  hot_spots = monitors
    .filter(each => each.bulletin.standing == :over and pooled.standing != :over)
    .map(each => copy each.name)
  NeighborhoodBulletin { pooled, monitors, hot_spots }
}

pub data NeighborhoodTally { pooled: Tally, hot_spot_days: Int }

pub fn Neighborhood.tally(self, period: Period) -> NeighborhoodTally {
  NeighborhoodTally {
    pooled: Tally.of_period(@pooled, period),
    hot_spot_days: period.dates().count(date => not @bulletin(date).hot_spots.is_empty()),
  }
}
