# Neighborhood air quality bands

This program is for volunteers who publish daily air quality figures from neighborhood monitors. It
turns patchy hourly readings into a bulletin for each day. The bulletin gives a band, such as Good or
Poor, names the pollutant that set it, and lists the reductions that would reach the next cleaner
band. When the evidence is too thin for a band, it says so, since a missing hour never counts as
clean air. The program is a Stet library with a small command that drives it.

## Running it

You need two files. The *standard* holds your bands, your limit and your rules, and
[example/standard.json](example/standard.json) is one to start from. The *readings* have a row for
each monitor, hour and pollutant. The made-up ones in [example/readings.csv](example/readings.csv)
begin like this:

    monitor,time,pollutant,value
    Okhla,2026-11-01 00:00,PM2.5,65.1
    Okhla,2026-11-01 00:00,PM10,105.1
    Okhla,2026-11-01 00:00,NO2,42.1
    Okhla,2026-11-01 00:00,CO,1.06

Build the command with `stet build`, and give it both files. This example also gives a file of
calibration factors, which is optional.

```console
$ tmp/main example/standard.json example/readings.csv --calibration example/calibration.csv
Okhla, 2026-11-01: Satisfactory (index 97), set by PM10, within the limit
  To reach Good:
    cut PM2.5 by 19.352 µg/m³ (40%), to 30
    cut PM10 by 46.343 µg/m³ (49%), to 50
    cut CO by 0.107 mg/m³ (10%), to 1
  PM2.5 (22 valid hours, 2 missing): 49.352 µg/m³, index 83
  PM10 (22 valid hours, 2 missing): 96.343 µg/m³, index 97
  NO2 (22 valid hours, 2 missing): 35.919 µg/m³, index 45
  SO2 (0 valid hours, 24 missing): not counted, needs 16 in the day
  CO (22 valid hours, 2 missing): 1.107 mg/m³, index 56
  O3 (0 valid hours, 24 missing): not counted, needs 16 in the day

Okhla, 2026-11-02: Very Poor (index 310), set by PM2.5, over the limit
  To reach Poor:
    cut PM2.5 by 12.495 µg/m³ (10%), to 120
  PM2.5 (24 valid hours): 132.495 µg/m³, index 310
  PM10 (24 valid hours): 296.647 µg/m³, index 247
  NO2 (23 valid hours, 1 impossible): 62.74 µg/m³, index 79
  SO2 (0 valid hours, 24 missing): not counted, needs 16 in the day
  CO (23 valid hours, 1 missing): 2.236 mg/m³, index 103
  O3 (0 valid hours, 24 missing): not counted, needs 16 in the day

Okhla, 2026-11-03: over the limit, but the evidence is too thin to publish a band
  Enough valid hours for 2 pollutants, and a band needs 3.
  PM2.5 puts the day over the limit.
  PM2.5 (11 valid hours, 13 missing): not counted, needs 16 in the day
  PM10 (0 valid hours, 24 stuck): not counted, needs 16 in the day
  NO2 (24 valid hours): 70.717 µg/m³, index 89
  SO2 (0 valid hours, 24 missing): not counted, needs 16 in the day
  CO (24 valid hours): 2.797 mg/m³, index 110
  O3 (0 valid hours, 24 missing): not counted, needs 16 in the day

Okhla, 2026-11-01 to 2026-11-03 (3 days): 1 within the limit of Satisfactory, 2 over it, 0 unknown
```

Each pollutant's line accounts for the day's 24 hours. A reading is *impossible* if it's outside the
range that the standard allows, such as the -999 that NO2 gave on the 2nd. Readings are *stuck* if
too many in a row are exactly equal, as PM10's were on the 3rd. Both kinds are discarded, and the
rest are *valid*. An hour with no reading is *missing*. The last line is the *tally*, which counts
each day as within the limit, over it or unknown.

You can give several files of readings, and repeat the options that name a file.

| Option | What it does |
|-|-|
| `--calibration FILE` | Corrects the readings by each sensor's factors. |
| `--from DATE`, `--to DATE` | Sets the period, which otherwise runs from the first reading's date to the last's. |
| `--tally-only` | Prints the tallies without the bulletins. |
| `--csv` | Prints a table for a spreadsheet in place of the bulletins and tallies. |
| `--neighborhoods FILE` | Reports on neighborhoods in place of single monitors. |

The command exits with 1 for a mistake in a file, with 2 for a wrong option or a file that can't be
opened, and with 3 if output was lost. A day without a band isn't an error.

## How a day is judged

A pollutant's hours can say three things about a day. [NOTES.md](NOTES.md) has the exact rules.

- Its **counted average** is the rolling average that stands for the day. It has one only if the day
  and that average both have enough valid hours. The worst counted average sets the band.
- Its **proven figure** is what its valid hours prove, however few they are. Twelve hours that average
  400 prove that the day averaged at least 200, even if the other twelve were spotless.
- A **doubt** is a figure that stuck or patchy hours point to but don't prove. Those twelve hours
  raise a doubt of 400.

A band is withheld if too few pollutants are counted, if none of the required ones is, or if a proven
figure is in a worse band. A band within the limit is also withheld if a doubt is over the limit. Any
other band is published, with a warning if a doubt lies in a worse one.

A pollutant is *known* to be above a band if its counted average or its proven figure is. A day
without a band is over the limit if any pollutant is known to be, and is otherwise unknown.

With `--neighborhoods`, the monitors that stand in a neighborhood are pooled hour by hour, by the mean
of their valid readings, and the pooled hours are judged like one monitor's. The bulletin ends with
each of those monitors, judged on the hours that it has spent there. One that's over the limit on a
day when its neighborhood isn't is a *hot spot*. The neighborhood's band stands, but the bulletin
names each hot spot, and the tally counts the days that have any.

```console
$ tmp/main example/standard.json example/neighborhood-readings.csv --neighborhoods example/neighborhoods.csv --to 2026-11-01
Saket, 2026-11-01: Satisfactory (index 97), set by PM10, within the limit
  Hot spot: Market is over the limit.
  To reach Good:
    cut PM2.5 by 23.43 µg/m³ (44%), to 30
    cut PM10 by 46.098 µg/m³ (48%), to 50
  PM2.5 (24 valid hours): 53.43 µg/m³, index 90
  PM10 (24 valid hours): 96.098 µg/m³, index 97
  NO2 (24 valid hours): 34.259 µg/m³, index 43
  SO2 (0 valid hours, 24 missing): not counted, needs 16 in the day
  CO (0 valid hours, 24 missing): not counted, needs 16 in the day
  O3 (0 valid hours, 24 missing): not counted, needs 16 in the day
  Monitor Market: Moderate, over the limit
  Monitor Park: Good, within the limit

Saket, 2026-11-01 to 2026-11-01 (1 day): 1 within the limit of Satisfactory, 0 over it, 0 unknown; 1 day with a hot spot
```

## What's proved

Stet proves these rules for every input. The proofs start once the files have been read, and end at
the bulletins, tallies and rows as values, before they're put into words.

- **Each reading and factor is filed under its own monitor and pollutant.** One is refused exactly if
  its pollutant is unknown or it contradicts an earlier one, and then nothing changes.
- **A reading is discarded exactly if it's impossible or stuck,** and then it enters no average,
  proven figure, index or reduction. Any other is multiplied by the factor then in force. A day's
  counts of each kind of hour are exact.
- **A missing hour never counts as clean air.** An average is the mean of its valid hours alone. If
  the day would be over the limit with a valid zero in each missing hour, it's over without them. If
  it has a band both ways, the zeros give no worse a band and no higher an index, counting the index
  of a proven figure. A gap also clears no doubt that the zeros would leave.
- **No band is published without the required valid hours and pollutants,** or against a proven
  figure in a worse band. A band is withheld only for the reasons above, and the one that's given is
  true.
- **The worst counted pollutant sets the band,** with the index that the standard's table gives it.
  If a proven figure has a higher index, the bulletin holds that too.
- **The reductions are just enough for what's known.** Each pollutant that's known to be above the
  next cleaner band gets the smallest one that brings it into that band, and no other gets any. The
  hours that aren't valid may have been dirtier, so the real air may need more.
- **Every day is counted exactly once.** It's over the limit exactly when a pollutant is known to be,
  and within it exactly when it has a band that is. The table has one row for each day, with that
  day's band, index, pollutant and standing, so its rows add up to the tally.
- **No day is within the limit while a doubt is over it,** or if it would be over with its stuck
  hours valid. A bulletin with a band holds a warning exactly when a doubt lies in a worse one.
- **A pollutant whose hours are all valid is judged by its counted average alone,** if they're valid
  as far back as its averages reach.
- **A neighborhood's valid hour comes only from valid readings of monitors standing there in that
  hour,** and lies between their lowest and highest. The rules above on days hold of the pooled
  hours. Every hot spot is named and its day counted, and nothing else is.
- **The library finds exactly the monitors to warn of,** as "The files" describes below.
- **These calls always end, and never panic:** `add_reading`, `add_calibration`, `monitors`,
  `bulletin`, `Tally.of_period`, `rolling_average`, `Placements.add`, `gather`, `tally` and
  `monitors_not_covered`.

The proofs assume that memory doesn't run out, and that Stet's standard library keeps its own claims.
Some things are checked as the program runs. A standard or a factor is checked as it's read, and a
function of the library panics if its arguments don't fit together.

## What's only tested

- Reading the JSON and CSV files is only tested, and so is the message that a refusal gives.
- So are all the printed words, including the warnings, a row's note, the order of a neighborhood's
  monitors and the writing of CSV.
- So is the command, which merges the files, chooses the period, prints the report and sets the exit
  code.

The tests also compare the library with an independent model on 2,300 random networks of monitors. A
script runs two million readings through the command, which takes a second or two and under 300 MB.

To check a change, run `stet prove --thorough` and then `stet test --thorough --scripts`. Each module
has its tests beside it, src/tests has those that span modules in a file for each rule, and the
scripts in test/ run the built command.

## The files

**Readings** are CSV with the columns `monitor,time,pollutant,value`, in any order of rows. The time
is the start of the hour on the local clock. An average or a stuck run may begin before the first day
that you publish, so include at least the day before, or more for a longer average, and give `--from`.

**Calibration** is CSV with the columns `monitor,pollutant,from,factor`. A reading is multiplied by
the latest factor whose `from` date has come, or by 1 if there's none. The command warns on standard
error of each monitor that has factors but no row of readings, since it may be dead or mistyped.

**Neighborhoods** are CSV with the columns `monitor,neighborhood,from`. On each date, a monitor stands
where its latest row whose `from` has come puts it. With a blank neighborhood, or no such row, it
stands nowhere. The command warns of each monitor that has a reading before its first row, or has
readings and no row.

**The standard** is JSON. The example is modeled on India's National Air Quality Index, but its
possible ranges, stuck hours and last breakpoints are only illustrations, so check the whole file
before you publish from it.

| Field | Meaning |
|-|-|
| `bands` | Each band's `name` and `top_index`, cleanest first |
| `limit` | The dirtiest band that's within the limit |
| `min_pollutants` | How many pollutants need enough hours for a band to be published |
| `needs_one_of` | Optional. One of these has to be among them |
| `pollutants` | Each one's `name`, `unit` and the fields below |
| `breakpoints` | Its highest concentration in each band |
| `average_hours` | The length of its rolling average |
| `daily` | Which average stands for a day: `closing` ends at midnight, and `highest` is the highest that ends during the day |
| `min_hours_per_average`, `min_hours_per_day` | The valid hours needed in an average, and in the day itself |
| `min_possible`, `max_possible` | A raw reading outside this range is discarded. The minimum is 0 unless it's given |
| `stuck_hours` | This many equal readings in a row, or more, are all discarded |

**The table** that `--csv` prints has a row for each monitor or neighborhood and day.

```console
$ tmp/main example/standard.json example/readings.csv --calibration example/calibration.csv --csv
name,date,band,index,pollutant,standing,note
Okhla,2026-11-01,Satisfactory,97,PM10,within,
Okhla,2026-11-02,Very Poor,310,PM2.5,over,
Okhla,2026-11-03,,,PM2.5,over,"Enough valid hours for 2 pollutants, and a band needs 3."
```

A day without a band has an empty `band` and `index`, and its `pollutant` is the one that puts it over
the limit, if any. Count days by `standing`, which is `within`, `over` or `unknown`. The `note` has the
bulletin's warnings, or the reason that there's no band, so read it even on a day that has one.

## The library

The library is in src/air, and reads no files. A module in src can use it like this:

```stet
import ./air/logbook { Logbook }
import ./air/sheets
import ./air/standard { Standard }
import ./air/wording

pub fn latest_bulletins(standard_json: Str, readings_csv: Str) -> List<Text> {
  book = sheets.with_readings(Logbook(Standard.parse(standard_json)), readings_csv)
  period = book.period else return []
  book.monitors().map(station => wording.bulletin_text(station, period.last))
}
```

A sheet is added whole or not at all, and `book.add_reading` adds a single hour.
`station.bulletin(date)` gives the verdict, the reductions and each pollutant's evidence as values.
If you word it yourself, show its `proven_worse`, `may_be_worse` and `put_over_by` beside the verdict,
and go by its `standing`, since a day whose band is withheld may still be over.
`Tally.of_period` counts days, and `averages.rolling_average` gives the average at any hour.
`book.monitors_without_readings()` lists the monitors to warn of.

For neighborhoods, fill a `Placements` by `sheets.with_placements` or `places.add`, and call
`neighborhood.gather(book, places)`. For each one that it returns, `area.bulletin(date)` gives the
`pooled` bulletin, the `monitors` and the `hot_spots`, and `area.tally(period)` gives the counts.
Show the hot spots beside the verdict, as `wording.neighborhood_bulletin_text` does.
`book.monitors_not_covered(places)` lists the monitors to warn of.

`rows.of_monitor(station, period)` and `rows.of_neighborhood(area, period)` give the table's rows as
values. To write them as the command does, put each `row.line()` after `rows.headings`.

## Limits

- Readings can't tell smog from a broken sensor, so a sensor that's frozen high makes clean days
  unknown. Impossible readings raise no doubt, however high they are.
- A short peak between gaps can be missed. Five hours of O3 at 150, with a gap of three on each side
  and 20 otherwise, are in no counted average and lift no doubt over the limit of 100.
- An average belongs to the day on which it ends, so a dirty evening may put the next day over the
  limit, even a day with no readings.
- While a neighborhood's dirtiest monitor is stuck or silent, the others speak for it, so the day can
  be within the limit with no hot spot. Its row says nothing of that monitor.
- A monitor's line in a neighborhood's bulletin has just its band and standing, with no warning even
  if that band is in doubt.
- There's no warning of a mistyped monitor in a row of neighborhoods if the real one has an earlier
  row, of a factor that never applies, or of a file that's cut short inside its last number.
- One mistyped year in the readings stretches everyone's period, unless you give `--from` and `--to`.
- Extra columns are ignored, even one such as `to` or `unit` that changes a row's meaning.
- A no-break or zero-width space makes a second name that looks the same, and a spreadsheet may run a
  name that starts with `=`, `+`, `-` or `@` as a formula, so import names as text.
- In the library, a `Monitor` or a `Series` that's built by hand skips the screening, so the proofs on
  filing and discarding readings don't cover it.
- A long average is slow if `daily` is `highest`, since each is summed afresh. With two pollutants
  averaged over a year, a year of 40 monitors in ten neighborhoods takes about a minute.
- `--csv` holds one monitor's or neighborhood's rows at a time, which takes 850 MB for the longest
  period, of 10,000 years.
