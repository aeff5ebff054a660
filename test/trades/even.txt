Attendance caps
  Limit "Spin" at 17:00 in "Cycling" to 10, down from 15.
  Limit "Boxing" at 17:00 in "Yoga" to 5, down from 10.

The whole day, rerun with these changes:
Fans on timers. Levels are ppm of CO2, and the limit is 1500.

Class   Room     Time         People  At start  Peak  Alone  Air
Spin    Cycling  17:00-18:00      10       420  1138   1138  ok
Boxing  Yoga     17:00-18:00       5       420  1492    780  ok

Room     Peak  At     Min over  From 17:00, 5 min a bar (! is over)
Cycling  1138  17:59         0  ▂▃▄▄▅▅▅▅▅▅▅▅▅▃▂▂▁▁▁▁▁▁▁▁
Yoga     1492  17:59         0  ▂▄▅▆▆▇▇▇▇▇▇▇▇▆▄▃▂▂▁▁▁▁▁▁

Every room stays within the limit.
