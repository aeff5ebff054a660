Fan starts
  Run "Loft fan" in stage 1 from 18:05 until 18:45.

Room changes
  Move "Dance" at 18:00 in "Small" to "Loft".

Attendance caps
  Limit "Dance" at 18:00 in "Small" (now in "Loft") to 18, down from 24.

The whole day, rerun with these changes:
Fans on timers. Levels are ppm of CO2, and the limit is 1500.

Class  Room  Time         People  At start  Peak  Alone  Air
Dance  Loft  18:00-18:45      18       420  1486   1486  ok

Room   Peak  At     Min over  From 18:00, 5 min a bar (! is over)
Small   420  18:00         0  ▁▁▁▁▁▁▁▁▁
Loft   1486  18:44         0  ▄▆▆▇▇▇▇▇▇

Every room stays within the limit.
