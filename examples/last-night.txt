From Fri 2027-01-08 18:00 to Sat 2027-01-09 08:00

Fri 2027-01-08
  18:28-19:22  oven            54 min  2,503 W  1,022 Wh  8 bursts
  19:59-22:24  television  2 h 25 min    140 W    338 Wh
  21:50-21:54  kettle           4 min  2,094 W    123 Wh
  22:39-23:45  dishwasher  1 h 06 min  2,004 W    874 Wh  2 bursts
  on and off   fridge          7 runs             161 Wh

Sat 2027-01-09
  02:08-03:46  water heater  1 h 38 min  3,005 W  4,916 Wh
  07:16-07:19  unnamed 8          3 min    846 W     40 Wh
  07:18-07:21  kettle             3 min  2,054 W     97 Wh
  on and off   fridge            9 runs             229 Wh

Where the energy went
  water heater    1 run  4,916 Wh   52%
  oven            1 run  1,022 Wh   11%
  dishwasher      1 run    874 Wh    9%
  fridge        16 runs    390 Wh    4%
  television      1 run    338 Wh    4%
  kettle         2 runs    220 Wh    2%
  unnamed 8       1 run     40 Wh    0%
  background             1,661 Wh   17%
  unexplained               67 Wh    1%
  metered                9,528 Wh  100%

Unnamed patterns
  unnamed 8  about 851 W for 3 min

3 steps had no partner.
