Breaks
  Move "Early spin" at 17:00 in "Cycling" to 16:55, 5 minutes earlier.

Attendance caps
  Limit "Late spin" at 17:50 in "Cycling" to 11, down from 16.

The whole day, rerun with these changes:
Fans on timers. Levels are ppm of CO2, and the limit is 1500.

Class       Room     Time         People  At start  Peak  Alone  Air
Yoga        Main     16:00-16:40       6       420   537    537  ok
Early spin  Cycling  16:55-17:40       8       420  1203   1203  ok
Late spin   Cycling  17:50-18:20      11       958  1487   1313  ok

Room     Peak  At     Min over  From 16:00, 5 min a bar (! is over)
Cycling  1487  18:19         0  ▁▁▁▁▁▁▁▁▁▁▁▂▂▃▄▄▅▅▅▆▆▅▅▆▆▇▇▇▇▆▅▄▄▃▃▂
Main      537  16:39         0  ▁▁▁▁▁▁▁▁▁▁▁▁▁▁▁▁▁▁▁▁▁▁▁▁▁▁▁▁▁▁▁▁▁▁▁▁

Every room stays within the limit.
