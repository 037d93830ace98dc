// The table that converts a concentration to a band and an index value.
import json { Json }

pub type Thousandths = Decimal(3)

// The highest possible reading, a million, times the highest factor, a thousand.
pub const max_concentration: Thousandths = 1_000_000_000

// The upper bounds here are far above any real air or index. They keep the arithmetic exact.
pub type Concentration = Thousandths where 0 <= it <= max_concentration
pub type TopIndex = Int where 1 <= it <= 1_000_000

// A name with a line break in it could pass for another line of a bulletin.
pub type Name = Text
  where not it.is_blank(), "can't be blank",
    not it.chars.any(c => c.is_unsafe_to_print()), "can't have a control character"

pub data Band is Json { name: Name, top_index: TopIndex }

// The bands, cleanest first. Elsewhere, a band is given by its position in this list.
pub type Bands = List<Band>
  where it.size > 0 and every later in 0..it.size {
    every earlier in 0..later { it[earlier].top_index < it[later].top_index }
  }, "must list at least one band, each with a higher top_index than the one before"

// One pollutant's highest concentration in each band.
pub type Breakpoints = List<Concentration>
  where it.size > 0 and it[0] > 0 and every later in 0..it.size {
    every earlier in 0..later { it[earlier] < it[later] }
  }, "must list concentrations above 0, each higher than the one before"

// A breakpoint belongs to the cleaner of its two bands, and the last band has no ceiling.
pub spec fn is_in_band(
  breakpoints: [Concentration],
  concentration: Concentration,
  band: Int,
) -> Bool {
  0 <= band < breakpoints.size
    and (band == 0 or concentration > breakpoints[band - 1])
    and (band == breakpoints.size - 1 or concentration <= breakpoints[band])
}

pub fn band_of(breakpoints: Breakpoints, concentration: Concentration) -> Size {
  claim is_in_band(breakpoints, concentration, result)

  breakpoints.find_where(top => concentration <= top) else breakpoints.size - 1
}

// Rounds up, so that only a concentration at the very foot of a step gets the step's lowest index.
fn interpolate(offset: Int, width: Int, rise: Int) -> Int {
  require offset >= 0, width > 0, rise > 0

  claim (result - 1) * width < offset * rise <= result * width

  (offset * rise).ceil_div(width)
}

// Whether the index is the first whole number on or above the table's line through this band.
pub spec fn is_on_line(
  bands: [Band],
  breakpoints: [Concentration],
  band: Int,
  concentration: Concentration,
  index: Int,
) -> Bool {
  opaque

  require 0 <= band < min(bands.size, breakpoints.size)

  (x0, y0) = if band == 0 {
    (0, 0)
  } else {
    (breakpoints[band - 1].units, Int(bands[band - 1].top_index))
  }

  (x1, y1) = (breakpoints[band].units, bands[band].top_index)
  (index - 1 - y0) * (x1 - x0) < (concentration.units - x0) * (y1 - y0) <= (index - y0) * (x1 - x0)
}

// Interpolates within the concentration's band. Past the last breakpoint the line continues, so
// that the worse of two extremes still ranks higher.
pub fn index_of(bands: Bands, breakpoints: Breakpoints, concentration: Concentration) -> Int {
  require bands.size == breakpoints.size

  // The index and the band never disagree.
  spec actual = band_of(breakpoints, concentration)
  claim result >= 0
  claim actual == 0 or result > bands[actual - 1].top_index
  claim actual == bands.size - 1 or result <= bands[actual].top_index

  claim is_on_line(bands, breakpoints, actual, concentration, result)

  band = band_of(breakpoints, concentration)
  low = if band == 0 { 0 } else { breakpoints[band - 1].units }
  low_index = if band == 0 { 0 } else { bands[band - 1].top_index }
  width = breakpoints[band].units - low
  low_index + interpolate(concentration.units - low, width, bands[band].top_index - low_index)
}

proof fn interpolation_rises(near: Int, far: Int, width: Int, rise: Int) {
  require 0 <= near <= far <= 1 << 40, 0 < width <= 1 << 40, 0 < rise <= 1 << 20

  claim interpolate(near, width, rise) <= interpolate(far, width, rise)
}

pub proof fn dirtier_air_never_scores_lower(
  bands: Bands,
  breakpoints: Breakpoints,
  cleaner: Concentration,
  dirtier: Concentration,
) {
  require bands.size == breakpoints.size, cleaner <= dirtier

  claim band_of(breakpoints, cleaner) <= band_of(breakpoints, dirtier)
  claim index_of(bands, breakpoints, cleaner) <= index_of(bands, breakpoints, dirtier)

  band = band_of(breakpoints, cleaner)
  if band == band_of(breakpoints, dirtier) {
    low = if band == 0 { 0 } else { breakpoints[band - 1].units }
    low_index = if band == 0 { 0 } else { bands[band - 1].top_index }
    interpolation_rises(
      cleaner.units - low,
      dirtier.units - low,
      breakpoints[band].units - low,
      bands[band].top_index - low_index,
    )
  }
}
