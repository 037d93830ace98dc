// Where each monitor stands, from one date to the next.
import time
import ./clock { Hour, first_hour }
import ./scale { Name }

// The monitor was already put somewhere else on that date.
pub data ConflictingPlace {}

// One monitor's rows, by the hour that each starts. A row with no neighborhood means nowhere.
pub type Rows = Map<Hour, Name?>

// Whether the latest row that has started by this hour names the neighborhood.
pub spec fn stands_in(rows: Rows, neighborhood: Text, hour: Hour) -> Bool {
  any from, place in rows {
    place == neighborhood
      and from <= hour
      and every other, _ in rows { other <= from or other > hour }
  }
}

// Whether any row names the neighborhood, whatever its date.
pub spec fn names(rows: Rows, neighborhood: Text) -> Bool {
  any _, place in rows { place == neighborhood }
}

pub type Placements { by_monitor: Map<Name, Rows> = Map() }

// All that has been added for one monitor.
pub spec fn Placements.rows(self, monitor_name: Name) -> Rows {
  @by_monitor.get(monitor_name) else Map()
}

pub fn Placements.new() -> Placements {
  claim every name: Name { result.rows(name).is_empty() }

  Placements {}
}

// Puts the monitor in a neighborhood, or nowhere, from the start of the date `from`. A refusal
// changes nothing.
pub fn Placements.add(edit self, monitor_name: Name, neighborhood: Name?, from: time.Date) {
  claim never panics
  claim terminates

  spec start = first_hour(from)
  claim fails
    == ((old self).rows(monitor_name).get(start) is some(earlier) and earlier != neighborhood)
  claim if fails { identical(self, old self) }

  // The row is filed under its own monitor and date, and nothing else changes.
  claim if succeeds {
    every name: Name, at: Hour {
      @rows(name).get(at)
        == if name == monitor_name and at == start {
          some(neighborhood)
        } else {
          (old self).rows(name).get(at)
        }
    }
  }

  edit rows = @by_monitor.get_or_insert(monitor_name, Map())
  kept = rows.get_or_insert(first_hour(from), neighborhood)
  if kept != neighborhood { fail ConflictingPlace {} }
}

// The monitors that have rows, in order of name.
pub fn Placements.monitors(self) -> List<Name> {
  claim every name: Name { result.has(name) or @rows(name).is_empty() }
  claim every i in 1..result.size { result[i - 1] < result[i] }

  @by_monitor.keys().sorted()
}

// One monitor's rows, arranged for finding where it stands.
pub type Itinerary { pub readonly rows: Rows, starts: List<Hour> }
  claim @starts == @rows.keys().sorted()

pub fn Placements.itinerary(self, monitor_name: Name) -> Itinerary {
  claim identical(result.rows, @rows(monitor_name))

  rows = @by_monitor.get(monitor_name) else Rows()
  Itinerary { rows, starts: rows.keys().sorted() }
}

// A monitor may move every day, so this is a binary search.
pub fn Itinerary.place_at(self, hour: Hour) -> read Name? {
  claim every neighborhood: Name {
    (result == neighborhood) == stands_in(@rows, neighborhood, hour)
  }

  started = @starts.partition_point(from => from <= hour)
  if started == 0 { return none }
  @rows[@starts[started - 1]]
}

// Whether any row has started by this hour, even one that puts the monitor nowhere.
pub fn Itinerary.covers(self, hour: Hour) -> Bool {
  claim result == any from, _ in @rows { from <= hour }

  @starts.first() is some(first) and first <= hour
}
