Fan starts
  Run "Cycling fan" in stage 1 from 21:00 until 24:00.

The whole day, rerun with these changes:
Fans on timers. Levels are ppm of CO2, and the limit is 1500.

Class       Room     Time         People  At start  Peak  Alone  Air
Night ride  Cycling  21:10-23:50      14       420  1396   1396  ok

Room     Peak  At     Min over  From 21:10, 5 min a bar (! is over)
Cycling  1396  23:02         0  ▄▅▆▆▇▇▇▇▇▇▇▇▇▇▇▇▇▇▇▇▇▇▇▇▇▇▇▇▇▇▇▇

Every room stays within the limit.
