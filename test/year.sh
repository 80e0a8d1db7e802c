#!/bin/sh
# Runs the built program, $PROGRAM, on a year of readings that are ten seconds apart.
set -eu

# The home rests at 100 W. Its fridge draws 90 W for 20 minutes of each hour, and each night its
# dishwasher heats at 2,000 W for 15 minutes and then for 12.
awk 'BEGIN {
  print "time,watts"
  for (day = 1; day <= 365; day++) {
    for (second = 0; second < 86400; second += 10) {
      minute = int(second / 60)
      watts = 100
      if (minute % 60 >= 10 && minute % 60 < 30) watts += 90
      if (minute >= 1265 && minute < 1280 || minute >= 1320 && minute < 1332) watts += 2000
      printf "2026-%03d %02d:%02d:%02d,%d\n", day, minute / 60, minute % 60, second % 60, watts
    }
  }
  print "2027-01-01 00:00:00,100"
}' > year.csv

printf 'appliance,start\nfridge,2026-01-01 00:10\ndishwasher,2026-06-01 21:05\n' > labels.csv
"$PROGRAM" year.csv --labels labels.csv > out
sed -n '/^Where the energy went/,$p' out > totals

diff - totals <<'END'
Where the energy went
  dishwasher     365 runs    328,500 Wh   22%
  fridge       8,760 runs    262,800 Wh   18%
  background                 876,000 Wh   60%
  unexplained                      0 Wh    0%
  metered                  1,467,300 Wh  100%
END

# The same comes of remembering those two, among 5,000 other examples and one of 500 bursts that the
# fridge matches as far as its last.
"$PROGRAM" year.csv --labels labels.csv --known home.csv --learn > out
awk 'BEGIN {
  for (row = 1; row <= 5000; row++) printf "other %d,%d,600 1200 600\n", row % 50, 3000 + row
  printf "fridge,90,"
  for (burst = 1; burst < 500; burst++) printf "1200 2400 "
  print 80000
}' >> home.csv
"$PROGRAM" year.csv --known home.csv > out
sed -n '/^Where the energy went/,$p' out | diff totals -

# A car that starts charging at 23:00 on the last night is still on, and takes nothing from the rest.
awk -F, -v OFS=, 'NR > 1 && $1 >= "2026-365 23" { $2 += 7000 } { print }' year.csv > car.csv
"$PROGRAM" car.csv --labels labels.csv > out
sed -n '/^Where the energy went/,$p' out > totals

diff - totals <<'END'
Where the energy went
  dishwasher     365 runs    328,500 Wh   22%
  fridge       8,760 runs    262,800 Wh   18%
  still on                     7,000 Wh    0%
  background                 876,000 Wh   59%
  unexplained                      0 Wh    0%
  metered                  1,474,300 Wh  100%
END

# This is as many loads as can be still on: one for every 15 seconds of a day that's read each second.
awk 'BEGIN {
  print "time,watts"
  for (second = 0; second < 86400; second++) {
    printf "2026-01-01 %02d:%02d:%02d,%d\n", second / 3600, second / 60 % 60, second % 60, 300 * int(second / 15)
  }
  print "2026-01-02 00:00:00,1727700"
}' > stairs.csv
"$PROGRAM" stairs.csv > out
[ "$(grep -c '+1  still on ' out)" = 5759 ]
grep -q '^  still on  *20,732,400 Wh  100%$' out

# None of them is, if the last reading shows that everything has gone off.
sed '$s/,.*/,0/' stairs.csv | "$PROGRAM" - > out
[ "$(grep -c 'still on' out)" = 0 ]
grep -q '^5,*759 steps had no partner' out

# A year of 15-second averages that wobble by 29 W, with a kettle each morning.
awk 'BEGIN {
  print "time,watts"
  for (day = 1; day <= 365; day++) {
    for (at = 0; at < 5760; at++) {
      kettle = at == 1680 ? 900 : at == 1696 ? 1100 : at > 1680 && at < 1696 ? 2000 : 0
      printf "2026-%03d %02d:%02d:%02d,%d\n", day, at / 240, at / 4 % 60, at % 4 * 15, 100 + at % 2 * 29 + kettle
    }
  }
}' | "$PROGRAM" - > out
[ "$(grep -c '^  07:00-07:04  unnamed 1  4 min  2,000 W ' out)" = 365 ]
