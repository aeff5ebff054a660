Room changes
  Move "Flow" at 18:00 in "Loft" to "Hall".
  Move "Circuit" at 18:00 in "Hall" to "Loft".

Attendance caps
  Limit "Yoga" at 18:00 in "Small" to 3, down from 10.
  Limit "Circuit" at 18:00 in "Hall" (now in "Loft") to 3, down from 6.

The whole day, rerun with these changes:
Fans on timers. Levels are ppm of CO2, and the limit is 1500.

Class    Room   Time         People  At start  Peak  Alone  Air
Yoga     Small  18:00-19:00       3       420  1251   1251  ok
HIIT     Main   18:00-19:00       6       420  1380   1380  ok
Circuit  Loft   18:00-19:00       3       420  1449   1449  ok
Flow     Hall   18:00-19:00      25       420  1420   1420  ok

Room   Peak  At     Min over  From 17:00, 10 min a bar (! is over)
Small  1251  18:59         0  ▁▁▁▁▁▁▁▂▃▄▅▆▆▆▆▆▆▆▆▆▆▆▆▆
Main   1380  18:59         0  ▁▁▁▁▁▁▂▃▄▅▆▇▇▇▇▇▇▇▇▇▇▇▇▇
Loft   1449  18:59         0  ▁▁▁▁▁▁▂▃▄▅▆▇▇▇▇▇▇▇▇▇▇▇▇▇
Hall   1420  18:59         0  ▁▁▁▁▁▁▂▃▄▅▆▇▇▇▇▇▇▇▇▇▇▇▇▇

Every room stays within the limit.
