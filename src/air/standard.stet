// The volunteers' rules: the index table, the averaging periods and what counts as enough evidence.
import json { Json }
import ./scale { Bands, Breakpoints, Name }

pub type Millionths = Decimal(6)

// A value that a monitor could really report, before it's calibrated.
pub type Level = Millionths where 0 <= it <= 1_000_000

// The longest average is of a leap year's hours.
pub const max_span = 366 * 24

pub type Span = Int where 1 <= it <= max_span
pub type HoursOfDay = Int where 1 <= it <= 24
pub type StuckHours = Int where it >= 2
pub type PollutantCount = Int where it >= 1

// Which rolling average stands for a day: the one that ends at midnight, or the highest that ends
// during the day.
pub type Daily = closing | highest

pub data Pollutant is Json {
  name: Name,
  unit: Name,
  breakpoints: Breakpoints,
  average_hours: Span,
  daily: Daily,
  min_hours_per_average: Span,
  min_hours_per_day: HoursOfDay,
  min_possible: Level = 0,
  max_possible: Level,
  stuck_hours: StuckHours,
}
  where min_hours_per_average <= average_hours, "min_hours_per_average is above average_hours",
    min_possible <= max_possible, "min_possible is above max_possible"

// Elsewhere, a pollutant is given by its position in `pollutants`.
pub data Standard is Json {
  bands: Bands,
  limit: Name,  // the dirtiest band that's within the limit
  pollutants: List<Pollutant>,
  min_pollutants: PollutantCount,
  needs_one_of: List<Name> = [],  // unless it's empty, one of these has to count toward each band
}
  where are_distinct(bands.map(band => band.name)), "two bands have the same name",
    are_distinct(pollutants.map(each => each.name)), "two pollutants have the same name",
    bands.any(band => band.name == limit), "limit isn't the name of a band",
    pollutants.all(each => each.breakpoints.size == bands.size),
    "each pollutant needs one breakpoint for each band",
    min_pollutants <= pollutants.size, "min_pollutants is more than there are pollutants",
    needs_one_of.all(name => pollutants.any(each => each.name == name)),
    "needs_one_of has a name that isn't a pollutant's"

fn are_distinct(names: [Name]) -> Bool { Set.of(names).size == names.size }

// A field that isn't known is refused, since a misspelled rule would otherwise be ignored.
pub fn Standard.parse(source: [u8]) -> Standard { json.decode_strict<Standard>(source) }

pub fn Standard.find_pollutant(self, name: Str) -> Size? {
  claim match result {
    some(position) => position < @pollutants.size and @pollutants[position].name == name
    none => every pollutant in @pollutants { pollutant.name != name }
  }

  @pollutants.find_where(pollutant => pollutant.name == name)
}

pub fn Standard.limit_band(self) -> Size {
  claim result < @bands.size and @bands[result].name == @limit

  @bands.find_where(band => band.name == @limit) else panic("a standard's limit names a band")
}
