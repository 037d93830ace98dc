// Shares out a monitor's hours among the neighborhoods that it stood in.
import ./clock { Hour }
import ./logbook { Logbook }
import ./monitor { Monitor }
import ./placements { Itinerary, Placements, Rows, names, stands_in }
import ./scale { Concentration, Name }
import ./series { Series }

// A monitor as one neighborhood knows it. `local` has only the hours that it spent there.
pub data Member { local: Monitor, itinerary: Frozen<Itinerary> }

// Whether `part` has every hour of `whole` that was spent in the neighborhood, and no other.
pub spec fn is_part(part: Series, whole: Series, rows: Rows, neighborhood: Text) -> Bool {
  every hour: Hour {
    part.hours.get(hour)
      == if stands_in(rows, neighborhood, hour) { whole.hours.get(hour) } else { none }
  }
}

pub spec fn Member.comes_from(self, station: Monitor, rows: Rows, neighborhood: Text) -> Bool {
  @local.name == station.name
    and identical(@local.rules, station.rules)
    and identical(@itinerary.rows, rows)
    and every p, whole in station.series { is_part(@local.series[p], whole, rows, neighborhood) }
}

// One pass serves every neighborhood, since a van may visit hundreds.
fn split_series(whole: Series, itinerary: Itinerary) -> Map<Name, Series> {
  claim every neighborhood: Name {
    is_part(
      result.get(neighborhood) else Series { hours: Map() },
      whole,
      itinerary.rows,
      neighborhood,
    )
  }

  var parts = Map<Name, Series>()
  for hour, status in whole.hours {
    invariant every place: Name, at: Hour {
      (if parts.get(place) is some(part) { part.hours.get(at) } else { none })
        == if not _rest.has(at) and stands_in(itinerary.rows, place, at) {
          whole.hours.get(at)
        } else {
          none
        }
    }

    neighborhood = itinerary.place_at(hour) else continue
    parts.get_or_insert(neighborhood, Series { hours: Map() }).hours[hour] = status
  }

  parts
}

// Gives a member for each neighborhood that the itinerary names, even if it has no hours there.
pub fn split(station: Monitor, take itinerary: Itinerary) -> Map<Name, Member> {
  claim never panics
  claim terminates

  spec rows = (old itinerary).rows
  claim every neighborhood: Name { result.has(neighborhood) == names(rows, neighborhood) }
  claim every neighborhood, member in result { member.comes_from(station, rows, neighborhood) }

  route = Frozen.of(itinerary)
  parts = station.series.map(whole => split_series(whole, route.value))
  var members = Map<Name, Member>()
  for _, place in route.rows {
    neighborhood = place else continue
    if members.has(neighborhood) { continue }
    own = parts.map(by_place => by_place.get(neighborhood) else Series { hours: Map() })
    local = Monitor { name: station.name, rules: station.rules, series: own }
    members[neighborhood] = Member { local, itinerary: route }
  }

  members
}

// Whether the member is a monitor that a row puts in the neighborhood, with the hours it spent
// there.
pub spec fn belongs(member: Member, neighborhood: Text, book: Logbook, places: Placements) -> Bool {
  opaque

  any name: Name, station: Monitor {
    book.gives(name, station)
      and names(places.rows(name), neighborhood)
      and member.comes_from(station, places.rows(name), neighborhood)
  }
}

spec fn is_in_order(all: [Member]) -> Bool {
  every later in 0..all.size {
    every earlier in 0..later { all[earlier].local.name < all[later].local.name }
  }
}

// Whether `all` has every monitor that a row puts in the neighborhood, once, and no other.
pub spec fn are_members(
  all: [Member],
  neighborhood: Text,
  book: Logbook,
  places: Placements,
) -> Bool {
  is_in_order(all)
    and (every member in all { belongs(member, neighborhood, book, places) })
    and every name: Name {
      if names(places.rows(name), neighborhood) {
        any member in all { member.local.name == name }
      }
    }
}

fn members_of(name: Name, book: Logbook, places: Placements) -> Map<Name, Member> {
  claim every neighborhood: Name {
    result.has(neighborhood) == names(places.rows(name), neighborhood)
  }

  claim every neighborhood, member in result {
    member.local.name == name
      and identical(member.local.rules, book.rules)
      and belongs(member, neighborhood, book, places)
  }

  split(book.monitor(name), places.itinerary(name))
}

fn add_members(edit groups: Map<Name, List<Member>>, added: Map<Name, Member>) {
  claim every neighborhood: Name {
    match added.get(neighborhood) {
      some(member) => groups.get(neighborhood) is some(all)
        and identical(all, ((old groups).get(neighborhood) else []) + [member])
      none => identical(groups.get(neighborhood), (old groups).get(neighborhood))
    }
  }

  for neighborhood, member in added {
    invariant every other: Name {
      if added.get(other) is some(new) and not _rest.has(other) {
        groups.get(other) is some(all) and identical(all, ((old groups).get(other) else []) + [new])
      } else {
        identical(groups.get(other), (old groups).get(other))
      }
    }

    groups.get_or_insert(neighborhood, []).push(member)
  }
}

// The members of each neighborhood that a row names.
pub fn by_neighborhood(book: Logbook, places: Placements) -> Map<Name, List<Member>> {
  claim every neighborhood, all in result {
    all.size > 0 and are_members(all, neighborhood, book, places)
  }

  claim every _, all in result {
    every member in all { identical(member.local.rules, book.rules) }
  }

  claim every name: Name, neighborhood: Name {
    if names(places.rows(name), neighborhood) { result.has(neighborhood) }
  }

  var groups = Map<Name, List<Member>>()
  monitor_names = places.monitors()
  for done, name in monitor_names {
    invariant every _, all in groups { all.size > 0 }
    invariant every neighborhood, all in groups {
      every member in all {
        done > 0
          and member.local.name <= monitor_names[done - 1]
          and identical(member.local.rules, book.rules)
          and belongs(member, neighborhood, book, places)
      }
    }

    invariant every _, all in groups { is_in_order(all) }
    invariant every i in 0..done {
      every neighborhood: Name {
        if names(places.rows(monitor_names[i]), neighborhood) {
          groups.get(neighborhood) is some(all)
            and any member in all { member.local.name == monitor_names[i] }
        }
      }
    }

    added = members_of(name, book, places)
    prove every _, all in groups {
      every member in all { member.local.name < name }
    }

    prove every neighborhood, member in added {
      is_in_order((groups.get(neighborhood) else []) + [member])
    }

    add_members(edit groups, added)
  }

  groups
}

// Whether a monitor that stood in the neighborhood in this hour had this valid value.
pub spec fn was_read_in(
  neighborhood: Text,
  pollutant: Size,
  hour: Hour,
  value: Concentration,
  book: Logbook,
  places: Placements,
) -> Bool {
  opaque

  any name: Name, station: Monitor {
    book.gives(name, station)
      and stands_in(places.rows(name), neighborhood, hour)
      and pollutant < station.series.size
      and station.series[pollutant].valid_at(hour) == value
  }
}

pub proof fn valid_hours_were_read_there(
  member: Member,
  neighborhood: Text,
  pollutant: Size,
  hour: Hour,
  book: Logbook,
  places: Placements,
) {
  require belongs(member, neighborhood, book, places), pollutant < member.local.series.size

  claim if member.local.series[pollutant].valid_at(hour) is some(value) {
    was_read_in(neighborhood, pollutant, hour, value, book, places)
  }
}
