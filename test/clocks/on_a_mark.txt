Fan starts
  Run "Cycling fan" in stage 2 from 18:15 until 19:00.

Attendance caps
  Limit "Spin" at 18:05 in "Cycling" to 12, down from 20.

The whole day, rerun with these changes:
Fans on timers. Levels are ppm of CO2, and the limit is 1500.

Class  Room     Time         People  At start  Peak  Alone  Air
Spin   Cycling  18:05-18:50      12       420  1478   1478  ok

Room     Peak  At     Min over  From 17:00, 5 min a bar (! is over)
Cycling  1478  18:14         0  ▁▁▁▁▁▁▁▁▁▁▁▁▁▄▇▇▇▇▇▇▇▇▇▄▃▃▃▃▃▃▃▃▃▂▂▂

Every room stays within the limit.
