Breaks
  Move "HIIT" at 18:00 in "Small" to 18:10, 10 minutes later.

Room changes
  Move "HIIT" at 18:00 in "Small" to "Main".

Attendance caps
  Limit "HIIT" at 18:00 in "Small" (now at 18:10 in "Main") to 16, down from 20.

The whole day, rerun with these changes:
Fans on timers. Levels are ppm of CO2, and the limit is 1500.

Class  Room  Time         People  At start  Peak  Alone  Air
Yoga   Main  17:00-18:00      10       420   641    641  ok
HIIT   Main  18:10-19:00      16       566  1448   1430  ok

Room   Peak  At     Min over  From 17:00, 5 min a bar (! is over)
Small   420  17:00         0  ▁▁▁▁▁▁▁▁▁▁▁▁▁▁▁▁▁▁▁▁▁▁▁▁
Main   1448  18:59         0  ▁▁▁▁▂▂▂▂▂▂▂▂▂▂▃▄▄▅▆▆▆▇▇▇

Every room stays within the limit.
