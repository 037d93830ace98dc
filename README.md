# Neighborhood air quality bands

A Stet library, and a small command, that turn patchy hourly pollution readings into daily air
quality bands. Each bulletin names the pollutant that set the band and gives the reductions needed
to reach the next cleaner one, or else says why the evidence is too thin to publish.

## The command

    stet build
    tmp/main example/standard.json example/readings.csv --calibration example/calibration.csv

That prints [example/report.txt](example/report.txt), from made-up readings. Here is part of it:

    Okhla, 2026-11-02: Very Poor (index 310), set by PM2.5, over the limit
      To reach Poor:
        cut PM2.5 by 12.495 µg/m³ (10%), to 120
      PM2.5 (24 valid hours): 132.495 µg/m³, index 310
      PM10 (24 valid hours): 296.647 µg/m³, index 247
      NO2 (23 valid hours, 1 impossible): 62.74 µg/m³, index 79

    Okhla, 2026-11-03: over the limit, but the evidence is too thin to publish a band
      Enough valid hours for 2 pollutants, and a band needs 3.
      PM2.5 puts the day over the limit.

    Okhla, 2026-11-01 to 2026-11-03 (3 days): 1 within the limit of Satisfactory, 2 over it, 0 unknown

You can give several files of readings, and `--calibration` more than once. The report runs from the
first reading's date to the last's, unless `--from` or `--to` gives another. `--tally-only` prints
just the counts. The command exits with 1 for a mistake in a file, 2 for a wrong option or a file
that can't be opened, and 3 if output was lost. A withheld band isn't an error.

## Days without a band

A band is withheld if too few pollutants are counted, if none that's required is, or if incomplete
hours prove a worse band. Failing those, a band that would be within the limit is withheld, and the
day is unknown, if any pollutant:

- isn't counted, and the mean of its valid hours is over the limit; or
- has stuck hours, and the mean of its valid and stuck hours together is over the limit.

These means are of the day's own 24 hours, calibrated and rounded as usual, and the bulletin names the
first such pollutant in the standard. Readings can't tell smog from a broken sensor, so **a sensor
frozen high makes clean days unknown.**

A day without a band counts as over the limit if any pollutant is known to be, by its counted average
or by the figure that its incomplete hours prove, which takes all the other hours as spotless. Stuck
hours prove nothing. The bulletin names the pollutant with the highest known index, the first on a
tie, and gives no overall index and no reductions. Any other day without a band is unknown.

An average belongs to the day on which it ends. An 8-hour average that ends at 01:00 is mostly the day
before's, so **the evening before may put a day over the limit,** even a day with no readings at all.

## The files

**Readings** are CSV with the columns `monitor,time,pollutant,value`, in any order of rows. The time
is the start of the hour on the local clock, as in `2026-11-01 13:00`. An average or a stuck run may
begin before the first day that you publish, so include at least the day before, or more for a longer
average, and give `--from`.

**Calibration** is CSV with the columns `monitor,pollutant,from,factor`. A reading is multiplied by
the latest factor whose `from` date has come, or by 1 if there's none. A monitor that has factors,
but that no row of readings names, even a blank one, may be dead or mistyped. The command warns of
each on standard error, in order of name, and the report and the exit code stay the same.

Either kind of sheet is refused if any cell or heading has a line break in it, even in a column that's
ignored, since two stray quotes would otherwise hide the rows between them. The message gives the
line where that row begins.

**The standard** is JSON. [example/standard.json](example/standard.json) is modeled on India's
National Air Quality Index. Its possible ranges, stuck hours and last breakpoints are only
illustrations, so check the whole file before you publish from it.

| Field | Meaning |
|-|-|
| `bands` | Each band's `name` and `top_index`, cleanest first |
| `limit` | The dirtiest band that's within the limit |
| `min_pollutants` | How many pollutants need enough hours for a band to be published |
| `needs_one_of` | Optional. One of these has to be among them |
| `pollutants` | Each one's `name`, `unit` and the fields below |
| `breakpoints` | Its highest concentration in each band |
| `average_hours` | The length of its rolling average |
| `daily` | Which average stands for a day: `closing` ends at midnight, and `highest` is the highest that ends during the day |
| `min_hours_per_average`, `min_hours_per_day` | The valid hours needed in an average, and in the day itself |
| `min_possible`, `max_possible` | A raw reading outside this range is discarded. The minimum is 0 unless it's given |
| `stuck_hours` | This many equal readings in a row, or more, are all discarded |

## The library

It's in src/air, and reads no files. From a module in src:

```stet
import ./air/logbook { Logbook }
import ./air/sheets
import ./air/standard { Standard }
import ./air/wording

pub fn latest_bulletins(standard_json: Str, readings_csv: Str) -> List<Text> {
  book = sheets.with_readings(Logbook(Standard.parse(standard_json)), readings_csv)
  period = book.period else return []
  book.monitors().map(station => wording.bulletin_text(station, period.last))
}
```

A sheet is added whole or not at all, and `book.add_reading` adds a single hour.
`station.bulletin(date)` gives the verdict, the reductions and each pollutant's evidence as values.
If you word it yourself, show its `proven_worse` and `put_over_by` beside the verdict, and go by its
`standing`, since a day whose band is withheld may still be over.
`Tally.of_period` counts days, and `averages.rolling_average` gives the average at any hour.
`book.monitors_without_readings()` lists the monitors to warn of.

## What's proved

The proofs start at the readings and factors that are added to a `Logbook`, and end at a `Bulletin`
or a `Tally` as values. They don't reach the files before that, or the text after it.

- **A monitor holds just what was added for it.** Each reading is filed under its own monitor,
  pollutant and hour, and each factor is kept beside the earlier ones. An addition is refused exactly
  if its pollutant is unknown or it contradicts an earlier one, and then nothing changes. Each
  monitor is listed once, in order of name. Those to warn of are exactly the ones that a factor has
  named and no reading has.
- **A reading is discarded exactly if it's impossible or stuck.** It's stuck if it's one of
  `stuck_hours` or more equal readings with no other possible reading between them on the clock,
  whatever order they arrived in. So a sensor that's frozen for that long is never believed, and a
  possible value that came fewer times is always kept.
- **A missing hour never counts as clean air.** An average is the mean of its valid hours alone, and
  is never below the lowest of them. A valid hour is that hour's reading times the factor then in
  force, rounded up. A day's counts of valid, stuck, impossible and missing hours are exact.
- **No band is published without the required valid hours and pollutants.** Nor is one published if
  the valid hours of any pollutant, however few, prove a worse one. Apart from the rule on stuck or
  uncounted hours below, it's withheld for no other reason, and the reason that's given is true.
- **The worst pollutant sets the band.** No counted pollutant has a higher index or band than the one
  that's named, and a tie goes to the first. An index is the table's line, rounded up. It lies in its
  band's range (the last has no ceiling), and a higher concentration never scores lower. If hours that
  are too few to count prove a higher index, the bulletin holds that one too, as `proven_worse`.
- **The reductions are just enough.** Every pollutant that's known to be above the next cleaner band
  gets exactly one, and no other gets any. It brings that pollutant's figure into the band, and a
  smaller one wouldn't. If all are made and no average rises above its pollutant's figure, any band
  that's then published is cleaner. A cut is marked as a minimum exactly if the pollutant has no
  average, or its incomplete hours prove a higher figure. What the missing hours held is unknown, so
  such a cut may not be enough for the real air.
- **Every day of a period is counted exactly once.** It's over exactly when some pollutant's counted
  average, or the figure that its valid hours prove, is over the limit. If it has no band, the
  bulletin then holds the pollutant with the highest known index, the first on a tie. It's within the
  limit exactly when it has a band that is, and any other day is unknown.
- **No day is within the limit while its stuck or uncounted hours say otherwise,** by the two means
  in "Days without a band". A band is withheld for that reason only if it would have been published
  as within the limit, and the first such pollutant is the one that's named. Averages, proven figures,
  indexes and reductions come from valid hours alone.
- **These calls always end, and never panic:** `add_reading`, `add_calibration`, `monitors`,
  `bulletin`, `Tally.of_period` and `rolling_average`. So no claim has to assume that the code it
  calls returns.

The proofs do assume that memory doesn't run out, and that Stet's standard library, including its
calendar, keeps its own claims. `Monitor` and `Series` are plain data, so the rules on filing and
discarding don't cover one that a caller builds by hand.

## What's checked at run time

- A standard's consistency, and the bounds in NOTES.md, are checked as each file is read.
- A lower-level function panics if its arguments don't fit together, such as evidence for the wrong
  number of pollutants. So does `rolling_average` if its hour is within a year of either end of an
  Int, which no date is.
- The wording's lookups of bands and pollutants are guarded.

## What's only tested

- Reading JSON and CSV, including times, numbers, blanks, extra columns and line breaks in cells,
  and which message a refusal gives.
- The wording, including naming the pollutant, saying "at least" and warning of a higher index. It's
  compared with the same days' bulletins once their gaps are filled with zeros.
- The command: merging its files, choosing the period, printing each monitor under its own name, its
  warnings and their order, and its exit codes.

The tests also compare the library, from CSV to bulletins and tallies, with an independent model on
800 random networks of up to three monitors, with changing factors and fractional readings. A script
runs two million readings through the command, which takes a second or two and 260 MB.

Each average is summed afresh, so a long one is slow if `daily` is `highest`. With two pollutants
averaged over a year, each year of a monitor takes about four seconds.

NOTES.md has the open questions and the smaller rules.
