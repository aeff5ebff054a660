Attendance caps
  Limit "Yoga" at 18:00 in "Small" to 3, down from 10.

The whole day, rerun with these changes:
Fans on timers. Levels are ppm of CO2, and the limit is 1500.

Class  Room   Time         People  At start  Peak  Alone  Air
Yoga   Small  18:00-19:00       3       420  1251   1251  ok
HIIT   Main   18:00-19:00       6       420  1380   1380  ok

Room   Peak  At     Min over  From 17:00, 10 min a bar (! is over)
Small  1251  18:59         0  ▁▁▁▁▁▁▁▂▃▄▅▆▆▆▆▆▆▆▆▆▆▆▆▆
Main   1380  18:59         0  ▁▁▁▁▁▁▂▃▄▅▆▇▇▇▇▇▇▇▇▇▇▇▇▇

Every room stays within the limit.
