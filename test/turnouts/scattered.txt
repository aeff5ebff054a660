Nothing needs to change.

Careful
  With a turnout of 0 to 1, 5 to 9 or 11 for "Yoga" at 17:00 in "Studio", the fans react differently and the day fails.
  With a turnout of 10 for "Spin" at 18:00 in "Studio", the fans react differently and the day fails.

Fans on sensors. Levels are ppm of CO2, and the limit is 1500.

Class  Room    Time         People  At start  Peak  Alone  Air
Yoga   Studio  17:00-18:00      13       420  1278   1278  ok
Spin   Studio  18:00-18:45      11       694  1486   1608  ok

Room    Peak  At     Min over  From 17:00, 5 min a bar (! is over)
Studio  1486  18:07         0  ▂▃▄▆▆▄▂▂▂▂▂▂▅▇▆▄▃▃▃▃▃▃▁▁

Every room stays within the limit.
