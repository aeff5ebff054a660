Fan starts
  Run "Cycling fan" in stage 1 from 18:15 until 19:00.

The whole day, rerun with these changes:
Fans on timers. Levels are ppm of CO2, and the limit is 1500.

Class  Room     Time         People  At start  Peak  Alone  Air
Spin   Cycling  18:05-18:55      12       420  1227   1227  ok

Room     Peak  At     Min over  From 17:00, 5 min a bar (! is over)
Cycling  1227  18:54         0  ▁▁▁▁▁▁▁▁▁▁▁▁▁▃▅▅▅▆▆▆▆▆▆▆▄▄▄▄▃▃▃▃▃▃▃▃

Every room stays within the limit.
