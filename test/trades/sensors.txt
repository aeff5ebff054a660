Attendance caps
  Limit "Spin" at 17:00 in "Cycling" to 9, down from 15.

Careful
  With a turnout of 0 to 1 for "Spin" at 17:00 in "Cycling", the fans react differently and the day fails.

The whole day, rerun with these changes:
Fans on sensors. Levels are ppm of CO2, and the limit is 1500.

Class    Room     Time         People  At start  Peak  Alone  Air
Spin     Cycling  17:00-18:00       9       420  1067   1067  ok
Stretch  Yoga     17:00-18:00      18       420  1494   3660  ok

Room     Peak  At     Min over  From 17:00, 5 min a bar (! is over)
Cycling  1067  17:59         0  ▃▃▄▄▄▅▅▅▅▅▅▅▅▃▂▁▁▁▁▁▁▁▁▁
Yoga     1494  17:59         0  ▂▄▅▆▆▇▇▇▇▇▇▇▇▆▄▃▂▂▂▂▂▂▂▂

Every room stays within the limit.
