Room changes
  Move "Pump" at 17:00 in "Small" to "Main".

Attendance caps
  Limit "HIIT" at 17:45 in "Small" to 7, down from 12.

The whole day, rerun with these changes:
Fans on timers. Levels are ppm of CO2, and the limit is 1500.

Class  Room   Time         People  At start  Peak  Alone  Air
Pump   Main   17:00-17:45       9       420   786    786  ok
HIIT   Small  17:45-18:15       7       420  1400   1400  ok

Room   Peak  At     Min over  From 17:00, 5 min a bar (! is over)
Small  1400  18:14         0  ▁▁▁▁▁▁▁▁▁▂▄▅▆▆▇▇▅▄
Main    786  17:44         0  ▁▁▂▂▂▃▃▃▃▃▂▂▂▂▁▁▁▁

Every room stays within the limit.
