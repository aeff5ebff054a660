Attendance caps
  Limit "Sprints" at 17:00 in "Yoga" to 0, down from 10, so it can't run.

The whole day, rerun with these changes:
Fans on timers. Levels are ppm of CO2, and the limit is 1500.

Class    Room     Time         People  At start  Peak  Alone  Air
Spin     Cycling  17:00-18:00      15       420  1497   1497  ok
Sprints  Yoga     17:00-18:00       0       420  1488    420  ok

Room     Peak  At     Min over  From 17:00, 5 min a bar (! is over)
Cycling  1497  17:59         0  ▃▅▆▆▇▇▇▇▇▇▇▇▇▅▃▂▂▁▁▁▁▁▁▁
Yoga     1488  18:00         0  ▁▃▄▅▆▆▇▇▇▇▇▇▇▇▅▄▃▂▂▁▁▁▁▁

Every room stays within the limit.
