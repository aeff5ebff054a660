Attendance caps
  Limit "Spin" at 17:00 in "Cycling" to 8, down from 15.
  Limit "Stretch" at 17:00 in "Yoga" to 21, down from 30.

The whole day, rerun with these changes:
Fans on timers. Levels are ppm of CO2, and the limit is 1500.

Class    Room     Time         People  At start  Peak  Alone  Air
Spin     Cycling  17:00-18:00       8       420   995    995  ok
Stretch  Yoga     17:00-18:00      21       420  1494    924  ok

Room     Peak  At     Min over  From 17:00, 5 min a bar (! is over)
Cycling   995  17:59         0  ▂▃▃▄▄▄▄▄▄▄▄▄▄▃▂▁▁▁▁▁▁▁▁▁
Yoga     1494  17:59         0  ▂▄▅▆▆▇▇▇▇▇▇▇▇▆▄▃▂▂▁▁▁▁▁▁

Every room stays within the limit.
