Fan starts
  Run "Cycling fan" in stage 1 from 17:00 until 20:00.

The whole day, rerun with these changes:
Fans on timers. Levels are ppm of CO2, and the limit is 1500.

Class      Room     Time         People  At start  Peak  Alone  Air
Spin       Cycling  17:15-18:00      13       420  1282   1282  ok
Late spin  Cycling  18:45-19:30      13       436  1282   1282  ok

Room     Peak  At     Min over  From 17:00, 10 min a bar (! is over)
Cycling  1282  19:29         0  ▁▃▅▆▆▆▆▃▁▁▃▅▆▆▆▆▃▁▁▁▁▁▁▁

Every room stays within the limit.
