Room changes
  Move "HIIT" at 18:00 in "Small" to "Main".
  Move "Yoga" at 18:00 in "Main" to "Small".

The whole day, rerun with these changes:
Fans on timers. Levels are ppm of CO2, and the limit is 1500.

Class  Room   Time         People  At start  Peak  Alone  Air
Yoga   Small  18:00-19:00      12       420  1105   1105  ok
HIIT   Main   18:00-18:45      16       420  1396   1396  ok

Room   Peak  At     Min over  From 18:00, 5 min a bar (! is over)
Small  1105  18:59         0  ▂▂▃▃▄▄▄▅▅▅▅▅
Main   1396  18:44         0  ▂▃▄▅▅▆▆▇▇▇▆▅

Every room stays within the limit.
