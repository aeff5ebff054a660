Breaks
  Move "Late spin" at 17:55 in "Cycling" to 18:05, 10 minutes later.
  Move "Core" at 18:50 in "Cycling" to 19:00, 10 minutes later.
  Move "Yoga" at 18:50 in "Main" to 19:00, 10 minutes later.

The whole day, rerun with these changes:
Fans on timers. Levels are ppm of CO2, and the limit is 1500.

Class       Room     Time         People  At start  Peak  Alone  Air
Early spin  Cycling  17:00-17:45      10       420  1399   1399  ok
Late spin   Cycling  18:05-18:50      10       882  1484   1399  ok
Core        Cycling  19:00-19:30       4      1151  1151    529  ok
Yoga        Main     19:00-19:45       6       420   542    542  ok

Room     Peak  At     Min over  From 17:00, 5 min a bar (! is over)
Cycling  1484  18:49         0  ▂▃▄▅▅▆▆▇▇▇▆▅▄▄▅▆▆▆▇▇▇▇▇▆▅▅▄▄▃▃▃▂▂▂▂▁
Main      542  19:44         0  ▁▁▁▁▁▁▁▁▁▁▁▁▁▁▁▁▁▁▁▁▁▁▁▁▁▁▁▁▁▁▁▁▁▁▁▁
Hall      420  17:00         0  ▁▁▁▁▁▁▁▁▁▁▁▁▁▁▁▁▁▁▁▁▁▁▁▁▁▁▁▁▁▁▁▁▁▁▁▁

Every room stays within the limit.
