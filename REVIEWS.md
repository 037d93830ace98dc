# Reviews

Both bugs below, and gaps 3 and 4, have since been fixed. The owner chose to leave the other gaps,
which README.md gives under "Limits".

## 2027-01-07, of 987010b

One bug, and some gaps for the owner. Figures use example/standard.json.

### Bug: beside discarded hours, a missing hour reads as cleaner than spotless air

    awk -v last="$LAST" 'BEGIN {
      print "monitor,time,pollutant,value"
      for (h = 0; h < 24; h++) {
        at = sprintf("A,2026-11-01 %02d:00,", h)
        print at "PM10," 99 + h % 2; print at "NO2," 10 + h % 2; print at "SO2," 10 + h % 2
        print at "CO," (h < 15 ? 0.1 + h % 2 / 10 : h < 18 ? -999 : h < 23 ? 3 + h % 2 / 10 : last)
      }
    }' > day.csv
    tmp/main example/standard.json day.csv --csv

CO has fifteen clean hours, three impossible ones, five at about 3, and then the hour `LAST`.

| `LAST` | What the program did |
|-|-|
| `0`, spotless | `A,2026-11-01,Moderate,107,CO,over,` |
| blank, missing | `A,2026-11-01,Satisfactory,100,PM10,within,` |

**The right answer** for the blank isn't a band within the limit. The spec says that a missing hour
never counts as clean air, and rule 1 of NOTES.md that a bulletin or a row with a band never reads as
cleaner than it would if its missing hours had been spotless. Here any possible reading in that hour
puts the day over the limit, yet with none it's counted as within, and its row has no note.

It happens beside stuck hours too, and with a 24-hour average. Take PM10 at 300 and 301 in turn, and
NO2 and SO2 as above. PM2.5 has fifteen hours at 180 and 181 in turn, one missing, and eight stuck at
5 (or impossible). The program gives Poor, index 251, with a note of "276 or more". With 0 in the
missing hour, it gives Very Poor, index 338.

Both answers follow README.md's "Days without a band", so its rules and rule 1 disagree on such days.

### Gaps for the owner to decide

Each follows the rules as they're written, and some were settled before, but each could hurt a user.

1. **A neighborhood's row can hide a monitor that may be in smog.** Park reads PM2.5 at about 20, and
   Market is pinned at 999 all day, with their other pollutants clean. The row is
   `Saket,2026-11-01,Good,34,PM2.5,within,`. Only the bulletin says "Monitor Market: no band,
   unknown", and it doesn't say why. Should the note name a monitor that may be over?
2. **Readings that are too high to be possible raise no doubt.** With PM2.5 at about 2,100 all day,
   where `max_possible` is 2,000, and three clean pollutants, the day is Good and within the limit,
   with no note. Pinned at 999, it would be unknown. Should such hours withhold a band too?
3. **A stuck afternoon of an 8-hour pollutant is diluted by the night.** O3 is stuck at 180 from 06:00
   to 17:00, and about 10 otherwise. The day is Good and within the limit, since its 24-hour mean is
   95. If those hours vary by 1, it's Poor. Should the doubt go by the pollutant's own average?
4. **A band over the limit can be far too clean, and its cuts too few.** With PM10 at about 150 and
   PM2.5 pinned at 999 all day, the row is Moderate with no note. With fifteen hours of PM2.5 at about
   90 instead, the bulletin says to cut only PM10 to reach Satisfactory, and that cut gives an unknown
   day. Should the bulletin and the note name the doubtful pollutant?
5. **A mistyped monitor in a row of neighborhoods gets no warning.** After `Market,Saket,2026-01-01`,
   the row `market,Okhla,2026-10-01` leaves Market's smog in Saket, and Okhla unknown. Should a placed
   monitor with no readings be warned of, as one with factors is?
6. **One mistyped year sets everyone's period.** In a year of 40 monitors, one row dated 2062 adds
   12,785 days to each tally, with no warning. One dated 0026 makes a run of one second take two
   minutes. Should a long stretch with no readings be warned of?
7. **A file that's cut inside its last number is believed.** After 23 hours of PM2.5 at about 55, a
   last 412 cut to 4 turns Moderate into Satisfactory. Should a missing final line feed be warned of?
8. **A name such as `=1+1` goes into the table as it is,** as the ticket asks, and a spreadsheet may
   run it.
9. **A `Monitor` that's built by hand skips the screening,** so 24 hours of zeros are published as Good.

### What else was tried, and held

- A model written for this review agreed with the command on 1,500 random standards and networks, half
  of them by neighborhood: every byte of `--csv`, with its notes, and every tally. They had shuffled
  and overlapping files, moves, changing factors, stuck runs, leap days and dates before 1970.
- About 180 odd inputs were read rightly or refused, with no panic: numbers, times, Hindi and quoted
  names, byte-order marks, line endings, repeated columns, factors, options and the standard's bounds.
  So were the same file twice, a link, a pipe and the command's own table as its input.
- Two million readings took under 4 seconds, whether in one file or 14,600, with 365 files of
  factors, in one neighborhood or moving daily among 272. So did 50,000 monitors. A monitor's year
  with two year-long averages took 3.4 seconds, as README.md says.
- README.md's example for the library runs.

## 2027-01-07, second review, of 69530e0

One new bug, a second way to reach the bug above, which is still open, and more gaps for the owner.
Figures use example/standard.json.

### Bug: one more dirty reading brings an unknown day within the limit

    awk -v last="$LAST" 'BEGIN {
      print "monitor,time,pollutant,value"
      for (h = 0; h < 24; h++) {
        at = sprintf("A,2026-11-01 %02d:00,", h)
        print at "PM10," 99 + h % 2; print at "NO2," 10 + h % 2; print at "SO2," 10 + h % 2
        print at "O3," (h < 6 ? 20 + h % 2 : h == 21 ? last : h % 8 >= 1 && h % 8 <= 5 ? 158 + h % 2 : "")
      }
    }' > day.csv
    tmp/main example/standard.json day.csv --csv

O3's limit is 100. It has six night hours at about 20, and then two spells at about 158, from 09:00 to
13:00 and from 17:00 to 21:00. The hour at 21:00 is `LAST`, and the other eight are missing.

| `LAST` | Mean of O3's valid hours | What the program did |
|-|-|-|
| blank | 103, from 15 | `A,2026-11-01,,,,unknown,"O3 may be over the limit, …"` |
| `159` | 107, from 16 | `A,2026-11-01,Satisfactory,100,PM10,within,` |

The second bulletin gives O3 as 20.5, index 21, with "an incomplete period averages at least 99.125".
The row has no note.

It's starker if PM2.5's `daily` is `highest` and its `min_hours_per_average` is 18. Give it a whole day
at 10 and 11 in turn, then eight missing hours and sixteen at 88 and 89 in turn, beside the same PM10,
NO2 and SO2. Every valid hour of the second day is over the limit of 60, yet it's Satisfactory and
within, with `PM2.5 (16 valid hours, 8 missing): 10.527 µg/m³`, a figure from the day before's hours
alone. With one dirty hour fewer, the day is unknown.

**The right answer** isn't within the limit, since a reading that's over the limit can't clear the
doubt that the others raised. None of the dirty hours is in an average that counts, and rule 7 of
NOTES.md says that no day is within the limit while its uncounted hours say otherwise. The spec says
that a missing hour never counts as clean air, but the first day is within only if its gaps were all
but spotless. Filled with the night's 20, they make it Moderate, index 110.

The program does follow README.md's "Days without a band", which doubts valid hours only if the whole
pollutant isn't counted. So a fix changes that rule too.

### The first review's bug needs no other discarded hour

The missing hour can itself be what gets its neighbors discarded. Take PM10 at 150 and 151 in turn, and
NO2 and SO2 as above. PM2.5 has seventeen hours at 70 and 71 in turn, three at 999, the hour `LAST`,
and three more at 999.

With `LAST` at 0, no hour is discarded, and the day is Severe, index 439. With it blank, all six are
stuck, and the day is Moderate, index 135, with no note. Beside a clean monitor, a day like it took a
neighborhood from Moderate and over to Good and within.

**The right answer,** by rule 1 of NOTES.md, is no cleaner than Severe, or no band. But NOTES.md also
says that a missing hour doesn't end a stuck run, so here too the rules disagree.

### More gaps for the owner to decide

10. **A factor that never applies gets no warning.** With PM2.5 at about 50, a factor of 1.5 makes the
    day Moderate and over. Dated 2062 for 2026, or given to CO, which that monitor doesn't read, it
    leaves the day Satisfactory and within. Should a factor that touches no reading be warned of?
11. **A column that changes a row's meaning is ignored.** A factor of 0.5 whose `to` column ended in
    March still halves November's PM2.5 of 100, and the day is within. O3 at 0.1 with `ppm` in a `unit`
    column, about 200 µg/m³, gives a Good day. Should such columns be checked, or warned of?
12. **A no-break space after a name makes a second neighborhood that looks the same.** Pasted after
    Market's `Saket`, it turns one Poor row into two for that day, Good and Very Poor, with no warning.
    A zero-width space does too. Should those be trimmed, as other spaces are?
13. **The slow averages that README.md names add up.** With two year-long `highest` averages, a year of
    40 monitors in ten neighborhoods took three and a half minutes. It took 11 seconds with `closing`,
    and under 2 with the example's standard. Will anyone use such a standard?

### What else was tried, and held

- The first review's model checked the table and the tallies, so this one checked the prose. It
  matched every byte of the bulletins, with their cuts, percentages, "at least" and monitors' lines, on
  1,000 random standards and networks. Half were by neighborhood with daily moves, and the periods
  began and ended inside and outside the readings.
- 20,000 runs with a damaged or truncated standard, or sheet of any kind, gave no panic. Each refusal
  was one line, with nothing published.
- Sheets with 16,380 spare columns or a million empty rows were read in under a second. Blank lines
  or a byte-order mark before repeated headings kept the line numbers right.
- Ten years of daily moves took as long in 3,650 files as in one. 200 monitors moving daily among 272
  neighborhoods took 5 seconds, and 2,000 took 36 seconds and 1.6 GB.
- Closed or full standard output exits with 3, and closed or full standard error leaves the report alone.
- Through the library: the calendar's first and last days with the largest and smallest factors, a
  refused sheet of neighborhoods, and adding readings after `gather`.
