Breaks
  Move "Spin" at 17:00 in "Studio" to 18:30, 90 minutes later.

The whole day, rerun with these changes:
Fans on timers. Levels are ppm of CO2, and the limit is 1500.

Class  Room    Time         People  At start  Peak  Alone  Air
HIIT   Studio  17:30-18:00      11       420  1447   1447  ok
Spin   Studio  18:30-19:00      11       649  1498   1447  ok

Room    Peak  At     Min over  From 17:00, 10 min a bar (! is over)
Studio  1498  18:59         0  ▁▁▁▄▆▇▇▅▃▅▆▇▇▅▃▂▁▁▁▁▁▁▁▁

Every room stays within the limit.
