# Neighborhood air quality bands

A Stet library, and a small command, that turn patchy hourly pollution readings into daily air
quality bands. Each bulletin names the pollutant that set the band and gives the reductions needed
to reach the next cleaner one, or else says why the evidence is too thin to publish. A bulletin
is for one monitor, or for a neighborhood's monitors together.

## The command

    stet build
    tmp/main example/standard.json example/readings.csv --calibration example/calibration.csv

That prints [example/report.txt](example/report.txt), from made-up readings. Here is part of it:

    Okhla, 2026-11-02: Very Poor (index 310), set by PM2.5, over the limit
      To reach Poor:
        cut PM2.5 by 12.495 µg/m³ (10%), to 120
      PM2.5 (24 valid hours): 132.495 µg/m³, index 310
      PM10 (24 valid hours): 296.647 µg/m³, index 247
      NO2 (23 valid hours, 1 impossible): 62.74 µg/m³, index 79

    Okhla, 2026-11-03: over the limit, but the evidence is too thin to publish a band
      Enough valid hours for 2 pollutants, and a band needs 3.
      PM2.5 puts the day over the limit.

    Okhla, 2026-11-01 to 2026-11-03 (3 days): 1 within the limit of Satisfactory, 2 over it, 0 unknown

You can give several files of readings, and `--calibration` more than once. The report runs from the
first reading's date to the last's, unless `--from` or `--to` gives another. `--tally-only` prints
just the counts. The command exits with 1 for a mistake in a file, 2 for a wrong option or a file
that can't be opened, and 3 if output was lost. A withheld band isn't an error.

## Neighborhoods

    tmp/main example/standard.json example/neighborhood-readings.csv --neighborhoods example/neighborhoods.csv

With `--neighborhoods`, which may be repeated, the report has each neighborhood in order of name, in
place of the monitors. That prints [example/neighborhood-report.txt](example/neighborhood-report.txt),
which is in part:

    Saket, 2026-11-01: Satisfactory (index 97), set by PM10, within the limit
      Hot spot: Market is over the limit.
      PM2.5 (24 valid hours): 53.43 µg/m³, index 90
      Monitor Market: Moderate, over the limit
      Monitor Park: Good, within the limit

    Saket, 2026-11-02: Good (index 49), set by PM10, within the limit
      PM2.5 (24 valid hours): 24.234 µg/m³, index 41
      Monitor Market: no band, unknown
      Monitor Park: Good, within the limit

    Saket, 2026-11-01 to 2026-11-02 (2 days): 2 within the limit of Satisfactory, 0 over it, 0 unknown; 1 day with a hot spot

Each monitor's readings are screened and calibrated as usual, regardless of moves. Then each
pollutant's hour is pooled from the monitors that stand in the neighborhood. It's the first of these
that applies:

1. Valid, if any of theirs is, with the mean of their valid values, rounded up to three places.
2. Stuck, if any is, with the highest of their stuck values.
3. Impossible, if any is.
4. Missing.

The pooled hours aren't screened again, and are judged exactly as a monitor's. So **while a
neighborhood's dirtiest monitor is down, the others speak for it.** Saket is Good on the 2nd only
because the market's monitor was silent, and the same would happen if it were stuck.

A bulletin ends with each monitor that stands there that day, judged by itself on only the hours that
it has spent in the neighborhood. One that's over the limit, on a day when the neighborhood is within
it or unknown, is a **hot spot.** The neighborhood's verdict stands, but the bulletin names each hot
spot, and the tally counts the days that have any.

## A table for a spreadsheet

    tmp/main example/standard.json example/readings.csv --calibration example/calibration.csv --csv

`--csv` prints one table in place of the bulletins and tallies, so it can't go with `--tally-only`.
There's a row for each monitor and day, or with `--neighborhoods` for each neighborhood and day, in
the report's order. That command prints [example/report.csv](example/report.csv):

    name,date,band,index,pollutant,standing,note
    Okhla,2026-11-01,Satisfactory,97,PM10,within,
    Okhla,2026-11-02,Very Poor,310,PM2.5,over,
    Okhla,2026-11-03,,,PM2.5,over,"Enough valid hours for 2 pollutants, and a band needs 3."

| Column | Meaning |
|-|-|
| `band`, `index` | The published ones, or empty on a day without a band |
| `pollutant` | The one that sets the band. Without a band, the one that puts the day over the limit, or empty if the day is unknown |
| `standing` | `within`, `over` or `unknown`. Count days by this, since one without a band may be over |
| `note` | The bulletin's sentences on any hot spots, on a higher index that incomplete hours prove, on a band that may be worse, and on why a band was withheld |

So **a day with a band may have a note too,** if its other cells alone would look too clean. The
note of a day with a hot spot begins with `Hot spot:`, which lets you count those days.

The table is UTF-8 with no byte-order mark, and each row ends with a line feed. A cell is quoted only
if it has a comma, a quote or a line break in it, and its quotes are doubled. Names are otherwise
written as they are, so import them as text, or a spreadsheet may run one that starts with `=`, `+`,
`-` or `@` as a formula.

## Days without a band

A pollutant is *counted* if the day has enough valid hours, and so does an average that could stand
for it. Its *proven figure* is what its valid hours prove, however few they are. That's the higher of:

- its average with every hour that isn't valid taken as zero; and
- the figure at which it would be counted, if any, were all its missing hours valid zeros. Stuck and
  impossible hours stay out of that average.

A band is withheld if too few pollutants are counted, if none that's required is, or if incomplete
hours prove a worse band. Failing those, a band that would be within the limit is withheld, and the
day is unknown, if any *doubt* about a pollutant is over the limit. A pollutant is doubted by:

- the mean of the day's valid hours, if it isn't counted, or if any average that could stand for its
  day has too few valid hours;
- the mean of the day's valid and stuck hours together, if any of them is stuck; and
- the counted and proven figures that it would have if its stuck hours were valid, including the
  evening before's.

These are calibrated and rounded as usual, and the bulletin names the first such pollutant in the
standard. A doubt never puts a day over the limit. Readings can't tell smog from a broken sensor, so
**a sensor frozen high makes clean days unknown.**

A day without a band counts as over the limit if any pollutant is known to be, by its counted average
or its proven figure. Stuck hours prove nothing. The bulletin names the pollutant with the highest
known index, the first on a tie, and gives no overall index and no reductions. Any other day without a
band is unknown.

An average belongs to the day on which it ends. An 8-hour average that ends at 01:00 is mostly the day
before's, so **the evening before may put a day over the limit,** even a day with no readings at all.

## Bands that may be too clean

If a band is published, and any doubt lies in a worse one, the bulletin and the row's note name the
first such pollutant in the standard. The band, the standing and the cuts stay as they are.

    Okhla, 2026-11-01: Moderate (index 134), set by PM10, over the limit
      PM2.5 may be in a worse band, on hours that are stuck or too few to count.

That line follows any hot spots, and any higher index that incomplete hours prove.

## Limits

- **A short peak between gaps can still be missed.** Five hours of O3 at 150, with a gap of three on
  each side and 20 otherwise, are in no counted average and lift no doubt over the limit of 100.
- Impossible readings raise no doubt, however high they are.
- A neighborhood's row says nothing of a monitor that's stuck or silent while another's hours are
  valid. A monitor's line in its bulletin has just that monitor's band and standing, with no warnings.
- There's no warning of a mistyped monitor in a row of neighborhoods if the real one has an earlier
  row, of a factor that never applies, or of a file that's cut short inside its last number.
- One mistyped year in the readings stretches everyone's period, unless you give `--from` and `--to`.
- Extra columns are ignored, even one such as `to` or `unit` that changes a row's meaning.
- A no-break or zero-width space makes a second name that looks the same, and a spreadsheet may run a
  name such as `=1+1`.
- In the library, a `Monitor` that's built by hand skips the screening.
- A long average is slow if `daily` is `highest`, since each is summed afresh. With two pollutants
  averaged over a year, a year of 40 monitors in ten neighborhoods takes about a minute.
- `--csv` holds one monitor's or neighborhood's rows at a time, which takes 850 MB for the longest
  period, of 10,000 years.

## The files

**Readings** are CSV with the columns `monitor,time,pollutant,value`, in any order of rows. The time
is the start of the hour on the local clock, as in `2026-11-01 13:00`. An average or a stuck run may
begin before the first day that you publish, so include at least the day before, or more for a longer
average, and give `--from`.

**Calibration** is CSV with the columns `monitor,pollutant,from,factor`. A reading is multiplied by
the latest factor whose `from` date has come, or by 1 if there's none. A monitor that has factors,
but that no row of readings names, even a blank one, may be dead or mistyped. The command warns of
each on standard error, in order of name, and the report and the exit code stay the same.

**Neighborhoods** are CSV with the columns `monitor,neighborhood,from`. On each date, a monitor stands
where its latest row whose `from` has come puts it. With a blank neighborhood, or no such row, it
stands nowhere. Two rows that differ for one monitor and date are refused, and so are sheets that
together name no neighborhood. After the calibration warnings, the command warns of each monitor that
has a reading before its first row, or has readings and no row. Missing values don't count.

Any kind of sheet is refused if any cell or heading has a line break in it, even in a column that's
ignored, since two stray quotes would otherwise hide the rows between them. The message gives the
line where that row begins.

**The standard** is JSON. [example/standard.json](example/standard.json) is modeled on India's
National Air Quality Index. Its possible ranges, stuck hours and last breakpoints are only
illustrations, so check the whole file before you publish from it.

| Field | Meaning |
|-|-|
| `bands` | Each band's `name` and `top_index`, cleanest first |
| `limit` | The dirtiest band that's within the limit |
| `min_pollutants` | How many pollutants need enough hours for a band to be published |
| `needs_one_of` | Optional. One of these has to be among them |
| `pollutants` | Each one's `name`, `unit` and the fields below |
| `breakpoints` | Its highest concentration in each band |
| `average_hours` | The length of its rolling average |
| `daily` | Which average stands for a day: `closing` ends at midnight, and `highest` is the highest that ends during the day |
| `min_hours_per_average`, `min_hours_per_day` | The valid hours needed in an average, and in the day itself |
| `min_possible`, `max_possible` | A raw reading outside this range is discarded. The minimum is 0 unless it's given |
| `stuck_hours` | This many equal readings in a row, or more, are all discarded |

## The library

It's in src/air, and reads no files. From a module in src:

```stet
import ./air/logbook { Logbook }
import ./air/sheets
import ./air/standard { Standard }
import ./air/wording

pub fn latest_bulletins(standard_json: Str, readings_csv: Str) -> List<Text> {
  book = sheets.with_readings(Logbook(Standard.parse(standard_json)), readings_csv)
  period = book.period else return []
  book.monitors().map(station => wording.bulletin_text(station, period.last))
}
```

A sheet is added whole or not at all, and `book.add_reading` adds a single hour.
`station.bulletin(date)` gives the verdict, the reductions and each pollutant's evidence as values.
If you word it yourself, show its `proven_worse`, `may_be_worse` and `put_over_by` beside the verdict,
and go by its `standing`, since a day whose band is withheld may still be over.
`Tally.of_period` counts days, and `averages.rolling_average` gives the average at any hour.
`book.monitors_without_readings()` lists the monitors to warn of.

For neighborhoods, fill a `Placements` by `sheets.with_placements` or `places.add`, and call
`neighborhood.gather(book, places)`. For each one that it returns, `area.bulletin(date)` gives the
`pooled` bulletin, the `monitors` and the `hot_spots`, and `area.tally(period)` gives the counts.
Show the hot spots beside the verdict, as `wording.neighborhood_bulletin_text` does.
`book.monitors_not_covered(places)` lists the monitors to warn of.

`rows.of_monitor(station, period)` and `rows.of_neighborhood(area, period)` give the table's rows as
values. To write them as the command does, put each `row.line()` after `rows.headings`.

## What's proved

The proofs start at the readings and factors that are added to a `Logbook`, and the rows that are
added to a `Placements`. They end at bulletins, tallies and the table's rows as values, and don't
reach the files before that, or the text after it.

Below, a pollutant is *known* to be above a band if its counted average or its proven figure is.

- **A monitor holds just what was added for it.** Each reading is filed under its own monitor,
  pollutant and hour, and each factor is kept beside the earlier ones. An addition is refused exactly
  if its pollutant is unknown or it contradicts an earlier one, and then nothing changes. Each
  monitor is listed once, in order of name. The monitors with factors but no readings, which get a
  warning, are found exactly.
- **A reading is discarded exactly if it's impossible or stuck.** It's stuck if it's one of
  `stuck_hours` or more equal readings with no other possible reading between them on the clock,
  whatever order they arrived in. So a sensor that's frozen for that long is never believed, and a
  possible value that came fewer times is always kept.
- **A missing hour never counts as clean air.** Whatever hours are stuck or impossible, put a valid
  zero in each missing one, after screening and pooling. If the day is then over the limit, it's over
  without them. If it has a band both ways, the zeros give no worse a band, and no higher an index,
  counting a higher proven one. Any doubt that the zeros would leave is there without them too. An
  average is the mean of its valid hours alone, and is never below the lowest of them. A valid hour is
  that hour's reading times the factor then in force, rounded up. A day's counts of valid, stuck,
  impossible and missing hours are exact.
- **No band is published without the required valid hours and pollutants.** Nor is one published if
  any pollutant's proven figure is in a worse one. Apart from the rule on doubts
  below, it's withheld for no other reason, and the reason that's given is true.
- **The worst pollutant sets the band.** No counted pollutant has a higher index or band than the one
  that's named, and a tie goes to the first. An index is the table's line, rounded up. It lies in its
  band's range (the last has no ceiling), and a higher concentration never scores lower. If a proven
  figure has a higher index, the bulletin holds that one too, as `proven_worse`.
- **The reductions are just enough for what's known.** On a day with a band, each pollutant that's
  known to be above the next cleaner band gets one cut, and no other gets any. The cut brings it into
  that band, and a smaller one wouldn't. If all are made, and no other pollutant turns out higher than
  it was known to be, the day has a cleaner band or none. A cut is marked as a minimum exactly if the
  pollutant isn't counted, or its proven figure is above its average. The hours that aren't valid may
  have been dirtier, so the real air may need larger cuts, or cuts to other pollutants.
- **Every day of a period is counted exactly once.** It's over exactly when some pollutant is known
  to be over the limit. If such a day has no band, the bulletin holds the pollutant with the highest
  known index, the first on a tie. A day is within the limit exactly when it has a band that is, and
  any other day is unknown.
- **No day is within the limit while a doubt points over it,** by the doubts in "Days without a
  band". A band is withheld for this reason only if it would have been within the limit, and the first
  such pollutant is the one that's named. No stuck or impossible value enters an average, a proven
  figure, an index or a reduction.
- **No band is published while a doubt points to a worse one, unless the bulletin holds the first such
  pollutant,** as `may_be_worse`. It holds none otherwise. Printing that warning is only tested.
- **Stuck hours hide no dirty day.** A day that would be over the limit if its stuck hours were valid
  is never within it. If any pollutant would then be known to be above the published band, the bulletin
  holds a warning.
- **A pollutant whose hours are all valid is judged by its counted average alone.** If they're valid
  all day, and as far back as its averages reach, it's counted, raises no doubt and proves no higher
  figure.
- **A monitor stands where its latest row puts it.** A row is refused exactly if it contradicts an
  earlier one, and then nothing changes. Each neighborhood that a row names is listed once, in order
  of name, and no other is. The monitors with a reading before their first row, or with readings and
  no row, which get a warning, are found exactly.
- **A neighborhood's valid hour comes only from valid readings of monitors standing there in that
  hour, and lies between their lowest and highest.** Every hour is pooled by the four rules in
  "Neighborhoods", from all the monitors that stand there, each taken once.
- **A neighborhood's days are judged as a monitor's.** Its bulletin and its counts are exactly those
  of a monitor with its pooled hours, so the rules above on averages, bands, reductions and days
  hold of the pooled hours. One monitor's stuck or missing hour leaves no trace in those if another's
  is valid, so a neighborhood can be within the limit, with no hot spot, while a monitor is stuck high.
- **Every hot spot is named and its day counted, and nothing else is.** A bulletin lists just the
  monitors that stand there that day, each judged on just the hours it has spent there. That each
  comes once, in order of name, is only tested.
- **A monitor or a neighborhood has exactly one row for each day of the period,** in order, and
  counting its rows by `standing` gives its tally's three counts. Each row has the name, band, index,
  pollutant and standing of that day's bulletin. One that's within the limit always has a band and an
  index, and only an unknown one has no pollutant. What its note says is only tested.
- **These calls always end, and never panic:** `add_reading`, `add_calibration`, `monitors`,
  `bulletin`, `Tally.of_period`, `rolling_average`, `Placements.add`, `gather`, `tally` and
  `monitors_not_covered`.

The proofs do assume that memory doesn't run out, and that Stet's standard library, including its
calendar, keeps its own claims. `Monitor` and `Series` are plain data, so the rules on filing and
discarding don't cover one that a caller builds by hand.

## What's checked at run time

- A standard's consistency, and the bounds in NOTES.md, are checked as each file is read.
- A lower-level function panics if its arguments don't fit together, such as evidence for the wrong
  number of pollutants. So does `rolling_average` if its hour is within a year of either end of an
  Int, which no date is.
- The wording's and the rows' lookups of bands and pollutants are guarded.

## What's only tested

- Reading JSON and CSV, including times, numbers, blanks, extra columns and line breaks in cells,
  and which message a refusal gives.
- The wording, including naming the pollutant, saying "at least", warning of a higher index or a worse
  band, and writing counts without separators. The two warnings are compared with the same days'
  bulletins once their gaps are filled with zeros, or their stuck hours made valid. The lines on hot
  spots and on a neighborhood's monitors are tested by examples.
- A row's note, including its hot spots and those warnings, and writing the row as a line of CSV.
- The command: merging its files, choosing the period, printing each monitor or neighborhood under
  its own name, its warnings and their order, and its exit codes.

The tests also compare the library, from CSV to bulletins, tallies and rows, with an independent model
on 800 random networks of up to three monitors, with changing factors and fractional readings, and on
1,500 whose monitors move among neighborhoods. A script runs two million readings through the command,
which takes a second or two and 260 MB, or about three seconds and 280 MB by neighborhood.

NOTES.md has the rules that must always hold, and the smaller ones.
