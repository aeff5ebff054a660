Fan starts
  Run "Main fan" in stage 1 from 17:10 until 18:00.

Attendance caps
  Limit "Spin" at 17:00 in "Cycling" to 9, down from 15.

The whole day, rerun with these changes:
Fans on timers. Levels are ppm of CO2, and the limit is 1500.

Class    Room     Time         People  At start  Peak  Alone  Air
Spin     Cycling  17:00-18:00       9       420  1068   1068  ok
Stretch  Yoga     17:00-18:00      18       420  1499    960  ok

Room     Peak  At     Min over  From 17:00, 5 min a bar (! is over)
Cycling  1068  17:59         0  ▃▅▅▅▅▅▅▅▅▅▅▅▅▅▅▅▅▅▅▅▅▅▅▅
Yoga     1499  17:59         0  ▂▄▆▆▇▇▇▇▇▇▇▇▇▇▇▇▇▇▇▇▇▇▇▇

Every room stays within the limit.
