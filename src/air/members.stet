// Shares out a monitor's hours among the neighborhoods that it stood in.
import ./monitor { Monitor }
import ./placements { Itinerary, Rows, names, stands_in }
import ./scale { Name }
import ./screening { Hour }
import ./series { Series }

// A monitor as one neighborhood knows it. `local` has only the hours that it spent there.
pub data Member { local: Monitor, itinerary: Frozen<Itinerary> }

// Whether `part` has every hour of `whole` that was spent in the neighborhood, and no other.
pub spec fn is_part(part: Series, whole: Series, rows: Rows, neighborhood: Name) -> Bool {
  every hour: Hour {
    part.hours.get(hour)
      == if stands_in(rows, neighborhood, hour) { whole.hours.get(hour) } else { none }
  }
}

pub spec fn Member.comes_from(self, station: Monitor, rows: Rows, neighborhood: Name) -> Bool {
  @local.name == station.name
    and identical(@local.rules, station.rules)
    and identical(@itinerary.rows, rows)
    and every p, whole in station.series { is_part(@local.series[p], whole, rows, neighborhood) }
}

// One pass serves every neighborhood, since a van may visit hundreds.
fn split_series(whole: Series, itinerary: Itinerary) -> Map<Name, Series> {
  claim every neighborhood: Name {
    is_part(
      result.get(neighborhood) else Series { hours: Map() },
      whole,
      itinerary.rows,
      neighborhood,
    )
  }

  var parts = Map<Name, Series>()
  for hour, status in whole.hours {
    neighborhood = itinerary.place_at(hour) else continue
    parts.get_or_insert(neighborhood, Series { hours: Map() }).hours[hour] = status
  }

  parts
}

// Gives a member for each neighborhood that the itinerary names, even if it has no hours there.
pub fn split(station: Monitor, take itinerary: Itinerary) -> Map<Name, Member> {
  claim never panics
  claim terminates

  spec rows = (old itinerary).rows
  claim every neighborhood: Name { result.has(neighborhood) == names(rows, neighborhood) }
  claim every neighborhood, member in result { member.comes_from(station, rows, neighborhood) }

  route = Frozen.of(itinerary)
  parts = station.series.map(whole => split_series(whole, route.value))
  var members = Map<Name, Member>()
  for _, place in route.rows {
    neighborhood = place else continue
    if members.has(neighborhood) { continue }
    own = parts.map(by_place => by_place.get(neighborhood) else Series { hours: Map() })
    local = Monitor { name: station.name, rules: station.rules, series: own }
    members[neighborhood] = Member { local, itinerary: route }
  }

  members
}
