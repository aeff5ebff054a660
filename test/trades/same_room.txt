Attendance caps
  Limit "Circuits" at 17:00 in "Studio" to 6, down from 12.
  Limit "Pilates" at 17:45 in "Studio" to 16, down from 20.

The whole day, rerun with these changes:
Fans on timers. Levels are ppm of CO2, and the limit is 1500.

Class     Room    Time         People  At start  Peak  Alone  Air
Circuits  Studio  17:00-17:45       6       420  1096   1096  ok
Pilates   Studio  17:45-18:30      16      1096  1485   1021  ok

Room    Peak  At     Min over  From 17:00, 5 min a bar (! is over)
Studio  1485  18:29         0  ▁▂▂▃▃▄▄▄▅▅▆▆▆▆▇▇▇▇▇▇▇▇▆▆

Every room stays within the limit.
