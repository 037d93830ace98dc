#!/bin/sh
# Runs a year of six pollutants at 40 monitors, about two million readings, through the built
# program, by monitor and then by neighborhood, as bulletins and as a table.
set -eu

# Every month has nine clean days, one silent day, and then smog.
awk 'BEGIN {
  split("31 28 31 30 31 30 31 31 30 31 30 31", month_days)
  split("PM2.5 PM10 NO2 SO2 CO O3", names)
  print "monitor,time,pollutant,value"
  for (month = 1; month <= 12; month++) for (day = 1; day <= month_days[month]; day++) {
    if (day == 10) continue
    for (hour = 0; hour < 24; hour++) for (monitor = 1; monitor <= 40; monitor++) for (p = 1; p <= 6; p++) {
      base = (p == 1 && day > 10) ? 200 : 1
      printf "Ward %d,2026-%02d-%02d %02d:00,%s,%d.%02d\n", monitor, month, day, hour, names[p], base, hour
    }
  }
}' > readings.csv

"$PROGRAM" "$(dirname "$0")/../example/standard.json" readings.csv > out

expect_count() {
  count=$(grep -cF -- "$2" out || true)
  [ "$count" = "$1" ] || { echo "expected $1 lines with '$2', but got $count"; exit 1; }
}

expect_count 40 '(365 days): 108 within the limit of Satisfactory, 245 over it, 12 unknown'
expect_count $((40 * 245)) 'Very Poor (index 362), set by PM2.5, over the limit'
expect_count $((40 * 12)) 'the evidence is too thin'

# Checks a table of this many monitors or neighborhoods.
expect_table() {
  expect_count $(($1 * 365 + 1)) ','
  expect_count $(($1 * 108)) ',within,'
  expect_count $(($1 * 245)) ',Very Poor,362,PM2.5,over,'
  expect_count $(($1 * 12)) '-10,,,,unknown,'
}

"$PROGRAM" "$(dirname "$0")/../example/standard.json" readings.csv --csv > out
expect_table 40

# Each day the monitors move on, in pairs, to the next of 20 neighborhoods. They all read the same,
# so each neighborhood's days are like a monitor's.
awk 'BEGIN {
  split("31 28 31 30 31 30 31 31 30 31 30 31", month_days)
  print "monitor,neighborhood,from"
  for (month = 1; month <= 12; month++) for (day = 1; day <= month_days[month]; day++) {
    moves++
    for (monitor = 1; monitor <= 40; monitor++) {
      printf "Ward %d,Area %d,2026-%02d-%02d\n", monitor, (monitor + moves) % 20, month, day
    }
  }
}' > neighborhoods.csv

"$PROGRAM" "$(dirname "$0")/../example/standard.json" readings.csv --neighborhoods neighborhoods.csv > out

expect_count 20 '(365 days): 108 within the limit of Satisfactory, 245 over it, 12 unknown'
expect_count $((20 * 245)) 'Very Poor (index 362), set by PM2.5, over the limit'
expect_count $((40 * 245)) ': Very Poor, over the limit'
expect_count $((40 * 12)) ': no band, unknown'
expect_count 0 'hot spot'

"$PROGRAM" "$(dirname "$0")/../example/standard.json" readings.csv --neighborhoods neighborhoods.csv --csv > out
expect_table 20
