Fans on sensors. Levels are ppm of CO2, and the limit is 1500.

Class    Room     Time         People  At start  Peak  Alone  Air
Spin     Cycling  17:15-18:00      16       420  1847   1847  35 min over
Stretch  Yoga     18:00-18:45      12      1124  1723   1374  30 min over, from other classes

Room     Peak  At     Min over  From 17:00, 5 min a bar (! is over)
Cycling  1847  17:28        37  ▁▁▁▄▇!!!!!!!!▆▄▃▃▂▂▃▄▄▄▅▅▅▅▅▅▄▃▂▂▂▂▃
Yoga     1723  18:44        42  ▁▁▁▁▁▂▃▃▄▄▅▅▆▇▇!!!!!!!!!▇▇▆▆▆▆▅▅▅▄▄▄

Over the limit: Cycling, Yoga.
