Fan starts
  Run "Cycling fan" in stage 2 from 17:05 until 19:25.
  Run "Yoga fan" in stage 1 from 17:30 until 18:30.

Breaks
  Move "Stretch" at 17:30 in "Yoga" to 17:15, 15 minutes earlier.

Attendance caps
  Limit "Power spin" at 17:50 in "Cycling" to 17, down from 18.
  Limit "Late spin" at 18:40 in "Cycling" to 16, down from 20.

The whole day, rerun with these changes:
Fans on timers. Levels are ppm of CO2, and the limit is 1500.

Class       Room     Time         People  At start  Peak  Alone  Air
Early spin  Cycling  17:00-17:45      14       420  1329   1290  ok
Stretch     Yoga     17:15-18:00      10       535  1084    793  ok
Power spin  Cycling  17:50-18:35      17       967  1500   1470  ok
Late spin   Cycling  18:40-19:25      16      1056  1490   1409  ok
Slow flow   Yoga     19:00-20:00      16      1043  1357   1098  ok

Room     Peak  At     Min over  From 16:00, 10 min a bar (! is over)
Cycling  1500  18:34         0  ▁▁▁▁▁▁▄▆▆▆▆▇▇▇▇▇▆▇▇▇▇▆▄▃▃▃▃▃▃▂▂▂▂
Yoga     1357  19:32         0  ▁▁▁▁▁▁▁▂▄▄▅▅▅▄▄▄▄▅▆▆▇▇▆▆▆▄▃▂▂▂▂▂▂
Lobby     660  19:39         0  ▁▁▁▁▁▁▁▁▁▁▁▁▁▂▂▂▂▂▂▂▂▂▂▂▂▂▂▂▂▂▁▁▁

Every room stays within the limit.
