#!/bin/sh
# However often a monitor is calibrated, its report takes about as long as it does without factors.
set -eu
standard=$(dirname "$0")/../example/standard.json

# Twenty years of six pollutants, with a new factor for each on every day that has readings.
awk 'BEGIN {
  split("PM2.5 PM10 NO2 SO2 CO O3", names)
  print "monitor,time,pollutant,value" > "readings.csv"
  print "monitor,pollutant,from,factor" > "factors.csv"
  for (year = 2007; year < 2027; year++) for (month = 1; month <= 12; month++) for (day = 1; day <= 28; day++) {
    date = sprintf("%d-%02d-%02d", year, month, day)
    for (p = 1; p <= 6; p++) {
      printf "Okhla,%s,%s,%d\n", names[p], date, (day % 2 ? 1 : 3) > "factors.csv"
      for (hour = 0; hour < 24; hour++) printf "Okhla,%s %02d:00,%s,1.%02d\n", date, hour, names[p], hour > "readings.csv"
    }
  }
}'

start=$(date +%s)
"$PROGRAM" "$standard" readings.csv --tally-only > plain
middle=$(date +%s)
"$PROGRAM" "$standard" readings.csv --tally-only --calibration factors.csv > calibrated
without=$((middle - start))
with=$(($(date +%s) - middle))

# Tripled CO is over the limit on each even day and the morning after it. That leaves the first of
# each month, apart from the fifteen that follow a 28 February. The 224 silent 29ths are over too,
# since their first averages begin on the 28th.
grep -qF '6720 within the limit of Satisfactory, 0 over it' plain || { cat plain; exit 1; }
grep -qF '225 within the limit of Satisfactory, 6719 over it' calibrated || { cat calibrated; exit 1; }

[ "$with" -le $((3 * without + 6)) ] || { echo "took $with s with factors, and $without s without"; exit 1; }
