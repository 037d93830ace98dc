# Notes

## What must always hold

Rules 1 to 9 hold of a monitor's days, and of a neighborhood's on its pooled hours.

1. A missing hour never counts as clean air. Whatever hours are stuck or impossible, a bulletin or a
   row with a band never reads as cleaner than it would if its missing hours had been spotless, and a
   day that would then be over is over. "Spotless" means a valid zero put in after screening and
   pooling.
2. A stuck or impossible reading enters no published figure, and no other reading is thrown away.
3. No band is published without the required number of valid hours and pollutants.
4. The worst pollutant sets the band, and the bulletin names it.
5. Making all the reductions in a bulletin reaches the next cleaner band, and none is larger than
   it has to be.
6. Every day of the period, even one with no readings, is counted exactly once, as within the limit,
   over it or unknown. With `--csv` it has exactly one row, and counting the rows by `standing` gives
   the tally.
7. A day is over exactly when some pollutant's counted average or proven figure is over the limit.
   Stuck hours prove nothing, and a doubt never puts a day over.
8. No band within the limit is published while a doubt points over it. A doubt withholds no other
   band, but if it points to a worse one, the bulletin and the row say so.
9. A day whose hours are all valid, as far back as its averages reach, is judged by its counted
   averages alone.
10. A neighborhood's valid hour comes only from valid readings of monitors standing there in that
    hour, and lies between their lowest and highest.
11. Every hot spot is named and its day counted, and nothing else is.

## Other rules

### Reading the files

- A day is 24 hours from local midnight. A time with a zone, or off the hour, is refused.
- A value that's blank, `-`, `NA`, `N/A`, `NaN`, `None` or `null`, in any case, is a missing hour. A
  number of any wild size, or `inf`, is impossible. Other text is refused.
- A repeated row counts once. Two different readings for an hour, two different factors for a date,
  or a pollutant that isn't in the standard is refused, and then nothing is published. That holds
  across files too. Readings count as the same if they agree to six places, or are both too large to
  hold.
- Names of monitors, neighborhoods and pollutants have to match exactly, apart from spaces around a
  CSV cell. Column names may be in any case, and those of ignored columns may repeat.
- Two rows of neighborhoods that differ for one monitor and date are refused, and so are sheets that
  together name no neighborhood.
- A sheet is refused if any cell or heading has a line break or a lone carriage return in it, even in
  a column that's ignored, since two stray quotes would otherwise hide the rows between them. The
  message gives the line where that row begins.
- To keep the arithmetic exact, a standard or factor is refused beyond these bounds: a possible
  reading or a top index of a million, a breakpoint of a billion or with more than three decimal
  places, an average of 8,784 hours, and a factor of 1,000 or with more than six places. A factor has
  to be above 0.

### Working out the figures

- Readings are screened before they're calibrated. A missing or impossible hour doesn't end a stuck
  run, so a gap can join two short runs into a stuck one, and later readings can change an earlier
  day's bulletin.
- Readings are kept to six decimal places. Calibrated values and averages are rounded up to three,
  and indexes and percentages are rounded up to whole numbers. Each hour is rounded before it's
  averaged, so hours of 59.9995 and 60.0005 in turn are over a breakpoint of 60.
- The index is linear between breakpoints, starting from 0. A concentration on a breakpoint is in the
  cleaner band. Past the last breakpoint, the band is the last one and the index keeps rising.
- A pollutant's proven figure is the higher of two. One is its average with every hour that isn't
  valid taken as zero. The other is the figure at which it would be counted, if any, were all its
  missing hours valid zeros, with its stuck and impossible hours left out.
- A pollutant has these doubts, which are calibrated and rounded as usual:
  - the mean of the day's valid hours, if it isn't counted, or if any average that could stand for
    its day has too few valid hours;
  - the mean of the day's valid and stuck hours together, if any of them is stuck; and
  - the counted average and proven figure that it would have if its stuck hours were valid, including
    the evening before's.
- A monitor's readings are screened and calibrated regardless of its moves, and pooled hours aren't
  screened again. A pooled hour is valid if any monitor's is, with the mean of the valid values
  rounded up to three places. Failing that it's stuck if any is, with the highest stuck value, then
  impossible if any is, and otherwise missing.
- A monitor that comes back to a neighborhood is judged on its earlier hours there too, if an average
  reaches back that far. One that has left is no hot spot, whatever its last evening was like.

### Writing the report

- Monitors and neighborhoods are printed in order of name. A monitor that's named only in the
  calibration file, or only by blank readings, is reported with unknown days.
- Every neighborhood that a row names is reported, even if no monitor stands there during the period,
  or there are no readings at all. Readings taken nowhere still set the period, and a row's date
  never does.
- If pollutants tie on the whole-number index, the first in the standard is named. So is the first,
  and not the worst, of those whose doubts withhold a band or bring a warning.
- A day that's over the limit without a band names the pollutant with the highest known index, and
  gives no overall index and no reductions.
- If a proven figure has a higher index in the published band, the band stands, and the bulletin
  gives that index and its pollutant. If a counted pollutant's proven figure is above its counted
  average, its own line says so.
- A reduction is worded "at least" if its pollutant isn't counted, or if its proven figure is above
  its counted average.
- A bulletin's first line is followed by each hot spot, and then by the higher proven index and the
  warning of a worse band, or else by the reason that there's no band. A row's note has the same
  sentences in the same order, with a space between them, so it begins with `Hot spot:` on a day that
  has one.
- The table is in the report's order. It's UTF-8 with no byte-order mark, and each row ends with a
  line feed. A cell is quoted only if it has a comma, a quote or a line break in it, and its quotes
  are doubled.
- Every count in a report is written without separators, as in "13150 days".
- Warnings on standard error come before the report, and not at all if the run is refused. They
  change neither the report nor the exit code. Those of factors without readings come first, and each
  kind is in order of name.
- Any row of readings prevents the warning of factors without readings, even one that's blank. Any
  reading can cause the warning that no row of neighborhoods covers it, but a missing value can't. For
  both, a reading counts even if it's stuck, impossible or outside `--from` and `--to`.
- `--csv` with `--tally-only` is refused before any file is read.
