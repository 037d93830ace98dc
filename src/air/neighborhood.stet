// A neighborhood's monitors, and their pooled hours.
import ./logbook { Logbook }
import ./members { Member }
import ./monitor { Monitor }
import ./placements { Placements, names }
import ./pooling
import ./scale { Name }
import ./standard { Standard }

pub type Neighborhood {
  // It has the neighborhood's name, and is judged by the very code that judges a real monitor.
  pub readonly pooled: Monitor,
  pub readonly members: List<Member>,  // every monitor that's ever put here, in order of name
}

fn Neighborhood.new(name: Name, rules: Standard, take all: List<Member>) -> Neighborhood {
  require all.all(member => member.local.series.size == rules.pollutants.size)

  series = List.filled_by(
    rules.pollutants.size,
    p => pooling.pool(all.map(member => member.local.series[p])),
  )
  Neighborhood { pooled: Monitor { name, rules, series }, members: all }
}

fn members_by_neighborhood(book: Logbook, places: Placements) -> Map<Name, List<Member>> {
  var groups = Map<Name, List<Member>>()
  for name in places.monitors() {
    for neighborhood, member in members.split(book.monitor(name), places.itinerary(name)) {
      groups.get_or_insert(neighborhood, []).push(member)
    }
  }

  groups
}

// Every neighborhood that a row names, in order of name.
pub fn gather(book: Logbook, places: Placements) -> List<Neighborhood> {
  groups = members_by_neighborhood(book, places)
  groups.keys().sorted().map(name => Neighborhood(name, book.rules, groups[name]))
}
