# Neighborhood air quality bands

A Stet library, and a small command, that turn patchy hourly pollution readings into daily air
quality bands. Each bulletin names the pollutant that set the band and gives the reductions needed
to reach the next cleaner one, or else says why the evidence is too thin to publish.

## The command

    stet build
    tmp/main example/standard.json example/readings.csv --calibration example/calibration.csv

That prints [example/report.txt](example/report.txt), from made-up readings. Here is part of it:

    Okhla, 2026-11-02: Very Poor (index 310), set by PM2.5, over the limit
      To reach Poor:
        cut PM2.5 by 12.495 µg/m³ (10%), to 120
      PM2.5 (24 valid hours): 132.495 µg/m³, index 310
      PM10 (24 valid hours): 296.647 µg/m³, index 247
      NO2 (23 valid hours, 1 impossible): 62.74 µg/m³, index 79

    Okhla, 2026-11-03: unknown, the evidence is too thin to publish a band
      Enough valid hours for 2 pollutants, and a band needs 3.

    Okhla, 2026-11-01 to 2026-11-03 (3 days): 1 within the limit of Satisfactory, 1 over it, 1 unknown

You can give several files of readings, and `--calibration` more than once. The report runs from the
first reading's date to the last's, unless `--from` or `--to` gives another. `--tally-only` prints
just the counts. The command exits with 1 for a mistake in a file, 2 for a wrong option or a file
that can't be opened, and 3 if output was lost. A withheld band isn't an error.

## The files

**Readings** are CSV with the columns `monitor,time,pollutant,value`, in any order of rows. The time
is the start of the hour on the local clock, as in `2026-11-01 13:00`. Include the day before the
first one that you publish, since an average or a stuck run may begin there.

**Calibration** is CSV with the columns `monitor,pollutant,from,factor`. A reading is multiplied by
the latest factor whose `from` date has come, or by 1 if there's none.

**The standard** is JSON. [example/standard.json](example/standard.json) is modeled on India's
National Air Quality Index. Its possible ranges, stuck hours and last breakpoints are only
illustrations, so check the whole file before you publish from it.

| Field | Meaning |
|-|-|
| `bands` | Each band's `name` and `top_index`, cleanest first |
| `limit` | The dirtiest band that's within the limit |
| `min_pollutants` | How many pollutants need enough hours for a band to be published |
| `needs_one_of` | Optional. One of these has to be among them |
| `pollutants` | Each one's `name`, `unit` and the fields below |
| `breakpoints` | Its highest concentration in each band |
| `average_hours` | The length of its rolling average |
| `daily` | Which average stands for a day: `closing` ends at midnight, and `highest` is the highest that ends during the day |
| `min_hours_per_average`, `min_hours_per_day` | The valid hours needed in an average, and in the day itself |
| `min_possible`, `max_possible` | A raw reading outside this range is discarded. The minimum is 0 unless it's given |
| `stuck_hours` | This many equal readings in a row, or more, are all discarded |

## The library

It's in src/air, and reads no files. From a module in src:

```stet
import ./air/logbook { Logbook }
import ./air/sheets
import ./air/standard { Standard }
import ./air/wording

pub fn latest_bulletins(standard_json: Str, readings_csv: Str) -> List<Text> {
  var book = Logbook(Standard.parse(standard_json))
  sheets.add_readings(edit book, readings_csv)  // or book.add_reading, one at a time
  period = book.period else return []
  book.monitors().map(station => wording.bulletin_text(station, station.bulletin(period.last)))
}
```

A `Bulletin` holds the verdict, the reductions and each pollutant's evidence as values.
`Tally.of_period` counts days, and `averages.rolling_average` gives the average at any hour.

## What's proved

- **A missing hour never counts as clean air.** An average is the mean of its valid hours alone, and
  is never below the lowest of them. Every valid hour comes from a possible reading for that hour,
  times the factor then in force.
- **No band is published without the required valid hours and pollutants.** Nor is one published if
  the valid hours of any pollutant, however few, prove a worse one. It's withheld for no other reason.
- **The worst pollutant sets the band.** No counted pollutant has a higher index or band than the one
  that's named. An index lies in its band's range (the last has no ceiling), and a higher
  concentration never scores lower.
- **The reductions are just enough.** Every pollutant that's known to be above the next cleaner band
  gets one. It brings that pollutant's figure into the band, and a smaller one wouldn't.
- **Every day of a period is counted exactly once.** It's unknown exactly when its band is withheld,
  and never within the limit while any pollutant is known to be over it.
- **In a list of readings, exactly the runs of `stuck_hours` or more are marked as stuck.** Putting
  the readings in order for that, and discarding the marked hours, is only tested.

Also only tested: reading the files, filing each row under its monitor and hour, the exact index
within a band, ties, the wording and the command. The tests compare the library with an independent
model on 500 random monitors, and run two million readings through the command, which takes about a
second and 250 MB. A standard's own consistency is checked as it's read.

NOTES.md has the open questions and the smaller rules.
