Fan starts
  Run "Hall fan" in stage 1 from 18:00 until 19:00.

Room changes
  Move "Boxing" at 18:10 in "Loft" to "Hall".

Attendance caps
  Limit "Yoga" at 18:00 in "Small" to 3, down from 10.

The whole day, rerun with these changes:
Fans on timers. Levels are ppm of CO2, and the limit is 1500.

Class   Room   Time         People  At start  Peak  Alone  Air
Yoga    Small  18:00-19:00       3       420  1251   1251  ok
HIIT    Main   18:00-19:00       6       420  1380   1380  ok
Boxing  Hall   18:10-18:50      14       420  1341   1341  ok

Room   Peak  At     Min over  From 17:00, 5 min a bar (! is over)
Small  1251  18:59         0  ▁▁▁▁▁▁▁▁▁▁▁▁▁▁▂▂▃▃▄▄▅▅▅▆▆▆▆▆▆▆▆▆▆▆▆▆
Main   1380  18:59         0  ▁▁▁▁▁▁▁▁▁▁▁▁▁▂▂▃▃▄▄▅▅▆▆▇▇▇▇▇▇▇▇▇▇▇▇▇
Loft    420  17:00         0  ▁▁▁▁▁▁▁▁▁▁▁▁▁▁▁▁▁▁▁▁▁▁▁▁▁▁▁▁▁▁▁▁▁▁▁▁
Hall   1341  18:49         0  ▁▁▁▁▁▁▁▁▁▁▁▁▁▁▂▃▄▅▆▆▆▆▆▅▄▄▄▄▄▄▄▄▄▄▄▄

Every room stays within the limit.
