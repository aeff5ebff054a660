Fan starts
  Run "Cycling fan" in stage 1 from 18:30 until 19:30.
  Run "Yoga fan" in stage 1 from 18:20 until 18:45.

The whole day, rerun with these changes:
Fans on timers. Levels are ppm of CO2, and the limit is 1500.

Class  Room     Time         People  At start  Peak  Alone  Air
Flow   Yoga     18:00-18:50      18       420  1457   1457  ok
Spin   Cycling  18:30-19:20      12       420  1221   1221  ok

Room     Peak  At     Min over  From 17:00, 5 min a bar (! is over)
Cycling  1221  19:19         0  ▁▁▁▁▁▁▁▁▁▁▁▁▁▁▁▁▁▁▂▄▄▅▅▅▆▆▆▆▆▄▃▃▃▂▂▂
Yoga     1457  18:19         0  ▁▁▁▁▁▁▁▁▁▁▁▁▂▄▆▇▇▆▆▆▅▇▇▇▇▆▆▆▆▆▆▆▆▆▅▅

Every room stays within the limit.
