Fan starts
  Run "Cycling fan" in stage 1 from 17:30 until 19:00.

The whole day, rerun with these changes:
Fans on sensors. Levels are ppm of CO2, and the limit is 1500.

Class   Room     Time         People  At start  Peak  Alone  Air
Spin    Cycling  17:15-17:45       7       420  1365   1365  ok
Sprint  Cycling  18:15-18:45      16       455  1335   1333  ok

Room     Peak  At     Min over  From 17:00, 5 min a bar (! is over)
Cycling  1365  17:29         0  ▁▁▁▃▅▇▇▆▅▅▃▂▂▁▁▃▅▅▆▆▆▆▄▃▂▁▁▁▁▁▁▁▁▁▁▁

Every room stays within the limit.
