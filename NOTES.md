# Notes

## Open questions

- Should a neighborhood's line for a monitor, such as "Monitor Market: Moderate, over the limit", warn
  when that monitor may be in a worse band? Rule 7 is taken to cover the band that heads a bulletin or
  fills a row, so for now only a doubt about the pooled hours gets the warning.

## What must always hold

1. A missing hour never counts as clean air. Whatever hours are stuck or impossible, a bulletin or a
   row with a band never reads as cleaner than it would if its missing hours had been spotless, and a
   day that would then be over is over. "Spotless" means a valid zero put in after screening and
   pooling.
2. A stuck or impossible reading enters no published figure, and no other reading is thrown away.
3. No band is published without the required number of valid hours and pollutants.
4. The worst pollutant sets the band, and the bulletin names it.
5. Making all the reductions in a bulletin reaches the next cleaner band, and none is larger than
   it has to be.
6. Every day is counted exactly once, as within the limit, over it or unknown.
7. No band is published while a doubt points to a worse one, unless the bulletin and the row say so.
   None within the limit is published while a doubt points over it. A doubt withholds no other band,
   and never puts a day over the limit.
8. A day counts as over exactly when some pollutant's counted average, or the figure that its
   incomplete hours prove, is over the limit. Stuck hours prove nothing.
9. A neighborhood's valid hour comes only from valid readings of monitors standing there in that
   hour, and lies between their lowest and highest.
10. Every hot spot is named and its day counted, and nothing else is.
11. Rules 1 to 8, and 14, hold of a neighborhood's days too, on its pooled hours.
12. With `--csv`, each monitor or neighborhood in the report has exactly one row for each day of the
    period, even a day with no readings.
13. Counting its rows by `standing` gives its tally's days within the limit, over it and unknown.
14. A day whose hours are all valid, as far back as its averages reach, is judged by its counted
    averages alone.

## Other rules

- Without `--neighborhoods`, each monitor is judged by itself, and monitors are printed in order of
  name. One that's named only in the calibration file, or only by blank readings, is reported with
  unknown days.
- With it, every neighborhood that a row names is reported, even if no monitor stands there during
  the period, or there are no readings at all. Readings taken nowhere still set the period, and a
  row's date never does.
- A monitor that comes back to a neighborhood is judged on its earlier hours there too, if an average
  reaches back that far. One that has left is no hot spot, whatever its last evening was like.
- Warnings come before the report, and not at all if the run is refused. A reading outside `--from`
  and `--to` is enough to prevent the warning of factors without readings, or to cause the one of
  readings that no row of neighborhoods covers. So is a stuck or impossible reading.
- A day is 24 hours from local midnight. A time with a zone, or off the hour, is refused.
- A value that's blank, `-`, `NA`, `N/A`, `NaN`, `None` or `null`, in any case, is a missing hour. A
  number of any wild size, or `inf`, is impossible. Other text is refused.
- A repeated row counts once. Two different readings for an hour, two different factors for a date,
  or a pollutant that isn't in the standard is refused, and then nothing is published. That holds
  across files too. Readings count as the same if they agree to six places, or are both too large to
  hold.
- Names of monitors, neighborhoods and pollutants have to match exactly, apart from spaces around a
  CSV cell. Column names may be in any case, and other columns are ignored, even if their names
  repeat.
- A lone carriage return in a cell is a line break too.
- Readings are screened before they're calibrated. A missing or impossible hour doesn't end a stuck
  run, so later readings can show that an earlier day's were stuck, and change its bulletin. Two short
  runs that a gap joins are stuck too, and raise the same doubts as any stuck hours.
- Readings are kept to six decimal places. Calibrated values and averages are rounded up to three,
  and indexes and percentages are rounded up to whole numbers. Each hour is rounded before it's
  averaged, so hours of 59.9995 and 60.0005 in turn are over a breakpoint of 60.
- The index is linear between breakpoints, starting from 0. A concentration on a breakpoint is in the
  cleaner band. Past the last breakpoint, the band is the last one and the index keeps rising.
- If pollutants tie on the whole-number index, the first in the standard is named.
- If incomplete hours prove a higher index in the published band, the band stands, and the next line
  after any hot spots gives that index and its pollutant. If they prove that a counted pollutant was
  above its highest complete average, its own line says so.
- A row's note has the bulletin's sentences in the bulletin's order, with a space between them: each
  hot spot, and then the higher proven index and the warning of a worse band, or else the reason that
  there's no band. None of them has a column of its own.
- Every count in a report is written without separators, as in "13150 days".
- `--csv` with `--tally-only` is refused before any file is read.
- A pollutant whose incomplete hours already put it above the next cleaner band gets a reduction too,
  worded "at least".
- To keep the arithmetic exact, a standard or factor is refused beyond these bounds: a possible
  reading or a top index of a million, a breakpoint of a billion or with more than three decimal
  places, an average of 8,784 hours, and a factor of 1,000 or with more than six places. A factor has
  to be above 0.
