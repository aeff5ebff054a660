Attendance caps
  Limit "HIIT" at 17:45 in "Small" to 7, down from 9.

The whole day, rerun with these changes:
Fans on timers. Levels are ppm of CO2, and the limit is 1500.

Class  Room   Time         People  At start  Peak  Alone  Air
Spin   Small  17:00-17:45      10       420  1424   1424  ok
HIIT   Small  17:45-18:30       7      1424  1474   1123  ok
Yoga   Main   18:30-19:15       8       420   660    660  ok

Room   Peak  At     Min over  From 17:00, 10 min a bar (! is over)
Small  1474  18:29         0  ▃▄▆▇▇▇▇▇▇▇▆▅▄▃▃▂▂▂▁▁▁▁▁▁
Main    660  19:14         0  ▁▁▁▁▁▁▁▁▁▁▁▂▂▂▂▂▂▂▂▂▂▂▂▂

Every room stays within the limit.
