Fan starts
  Run "Cycling fan" in stage 1 from 18:00 until 19:00.

Attendance caps
  Limit "Spin" at 18:05 in "Cycling" to 15, down from 18.

The whole day, rerun with these changes:
Fans on sensors. Levels are ppm of CO2, and the limit is 1500.

Class  Room     Time         People  At start  Peak  Alone  Air
Spin   Cycling  18:05-18:50      15       420  1463   1463  ok

Room     Peak  At     Min over  From 17:00, 5 min a bar (! is over)
Cycling  1463  18:49         0  ▁▁▁▁▁▁▁▁▁▁▁▁▁▄▅▆▇▇▇▇▇▇▇▄▂▁▁▁▁▁▁▁▁▁▁▁

Every room stays within the limit.
