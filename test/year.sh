#!/bin/sh
# Runs the built program, $PROGRAM, on a year of readings that are ten seconds apart.
set -eu

# The home rests at 100 W. Its fridge draws 90 W for 20 minutes of each hour, and each night its
# dishwasher heats at 2,000 W for 15 minutes and then for 12.
awk 'BEGIN {
  print "time,watts"
  for (day = 1; day <= 365; day++) {
    for (second = 0; second < 86400; second += 10) {
      minute = int(second / 60)
      watts = 100
      if (minute % 60 >= 10 && minute % 60 < 30) watts += 90
      if (minute >= 1265 && minute < 1280 || minute >= 1320 && minute < 1332) watts += 2000
      printf "2026-%03d %02d:%02d:%02d,%d\n", day, minute / 60, minute % 60, second % 60, watts
    }
  }
  print "2027-01-01 00:00:00,100"
}' > year.csv

printf 'appliance,start\nfridge,2026-01-01 00:10\ndishwasher,2026-06-01 21:05\n' > labels.csv
"$PROGRAM" year.csv --labels labels.csv > out
sed -n '/^Where the energy went/,$p' out > totals

diff - totals <<'END'
Where the energy went
  dishwasher     365 runs    328,500 Wh   22%
  fridge       8,760 runs    262,800 Wh   18%
  background                 876,000 Wh   60%
  unexplained                      0 Wh    0%
  metered                  1,467,300 Wh  100%
END

# The same comes of remembering those two, among 5,000 other examples and one of 500 bursts that the
# fridge matches as far as its last.
"$PROGRAM" year.csv --labels labels.csv --known home.csv --learn > out
awk 'BEGIN {
  for (row = 1; row <= 5000; row++) printf "other %d,%d,600 1200 600\n", row % 50, 3000 + row
  printf "fridge,90,"
  for (burst = 1; burst < 500; burst++) printf "1200 2400 "
  print 80000
}' >> home.csv
"$PROGRAM" year.csv --known home.csv > out
sed -n '/^Where the energy went/,$p' out | diff totals -
