# Notes

## What must always hold

Rules 1 to 9 hold of a monitor's days, and of a neighborhood's on its pooled hours.

1. A missing hour never counts as clean air. Whatever hours are stuck or impossible, a bulletin or a
   row with a band never reads as cleaner than it would if its missing hours had been spotless, and a
   day that would then be over is over. "Spotless" means a valid zero put in after screening and
   pooling.
2. A stuck or impossible reading enters no published figure, and no other reading is thrown away.
3. No band is published without the required number of valid hours and pollutants.
4. The worst pollutant sets the band, and the bulletin names it.
5. Making all the reductions in a bulletin reaches the next cleaner band, and none is larger than
   it has to be.
6. Every day of the period, even one with no readings, is counted exactly once, as within the limit,
   over it or unknown. With `--csv` it has exactly one row, and counting the rows by `standing` gives
   the tally.
7. A day is over exactly when some pollutant's counted average or proven figure is over the limit.
   Stuck hours prove nothing, and a doubt never puts a day over.
8. No band within the limit is published while a doubt points over it. A doubt withholds no other
   band, but if it points to a worse one, the bulletin and the row say so.
9. A day whose hours are all valid, as far back as its averages reach, is judged by its counted
   averages alone.
10. A neighborhood's valid hour comes only from valid readings of monitors standing there in that
    hour, and lies between their lowest and highest.
11. Every hot spot is named and its day counted, and nothing else is.

## Other rules

### Reading the files

- A day is 24 hours from local midnight. A time with a zone, or off the hour, is refused.
- A value that's blank, `-`, `NA`, `N/A`, `NaN`, `None` or `null`, in any case, is a missing hour. A
  number of any wild size, or `inf`, is impossible. Other text is refused.
- A repeated row counts once. Two different readings for an hour, two different factors for a date,
  or a pollutant that isn't in the standard is refused, and then nothing is published. That holds
  across files too. Readings count as the same if they agree to six places, or are both too large to
  hold.
- Names of monitors, neighborhoods and pollutants have to match exactly, apart from spaces around a
  CSV cell. Column names may be in any case, and those of ignored columns may repeat.
- A lone carriage return in a cell is a line break too.
- To keep the arithmetic exact, a standard or factor is refused beyond these bounds: a possible
  reading or a top index of a million, a breakpoint of a billion or with more than three decimal
  places, an average of 8,784 hours, and a factor of 1,000 or with more than six places. A factor has
  to be above 0.

### Working out the figures

- Readings are screened before they're calibrated. A missing or impossible hour doesn't end a stuck
  run, so a gap can join two short runs into a stuck one, and later readings can change an earlier
  day's bulletin.
- Readings are kept to six decimal places. Calibrated values and averages are rounded up to three,
  and indexes and percentages are rounded up to whole numbers. Each hour is rounded before it's
  averaged, so hours of 59.9995 and 60.0005 in turn are over a breakpoint of 60.
- The index is linear between breakpoints, starting from 0. A concentration on a breakpoint is in the
  cleaner band. Past the last breakpoint, the band is the last one and the index keeps rising.
- A monitor that comes back to a neighborhood is judged on its earlier hours there too, if an average
  reaches back that far. One that has left is no hot spot, whatever its last evening was like.

### Writing the report

- Monitors are printed in order of name. One that's named only in the calibration file, or only by
  blank readings, is reported with unknown days.
- Every neighborhood that a row names is reported, even if no monitor stands there during the period,
  or there are no readings at all. Readings taken nowhere still set the period, and a row's date
  never does.
- If a proven figure has a higher index in the published band, the band stands, and the next line
  after any hot spots gives that index and its pollutant. If a counted pollutant's proven figure is
  above its counted average, its own line says so.
- A pollutant whose proven figure is above the next cleaner band gets a reduction even if it isn't
  counted, worded "at least".
- A row's note has the bulletin's sentences in the bulletin's order, with a space between them: each
  hot spot, and then the higher proven index and the warning of a worse band, or else the reason that
  there's no band.
- Every count in a report is written without separators, as in "13150 days".
- Warnings come before the report, and not at all if the run is refused. A reading outside `--from`
  and `--to` is enough to prevent the warning of factors without readings, or to cause the one of
  readings that no row of neighborhoods covers. So is a stuck or impossible reading.
- `--csv` with `--tally-only` is refused before any file is read.
