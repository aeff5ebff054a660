Fans on timers. Levels are ppm of CO2, and the limit is 1500.

Class       Room     Time         People  At start  Peak  Alone  Air
Early spin  Cycling  17:00-17:45      14       420  1819   1796  24 min over
Stretch     Yoga     17:30-18:15      10       699  1803   1060  14 min over, from other classes
Power spin  Cycling  17:50-18:35      18      1453  2438   2189  45 min over
Late spin   Cycling  18:40-19:25      20      1930  2657   2362  45 min over
Slow flow   Yoga     19:00-20:00      16      1877  1877   1105  59 min over, from other classes

Room     Peak  At     Min over  From 16:00, 10 min a bar (! is over)
Cycling  2657  19:24       137  ▁▁▁▁▁▁▅▇!!!!!!!!!!!!!!▇▄▄▄▄▄▃▃▃▃▃
Yoga     1877  18:59       118  ▁▁▁▁▁▁▁▂▂▄▆▇!!!!!!!!!!!!▇▅▄▃▃▃▃▃▃
Lobby     881  19:31         0  ▁▁▁▁▁▁▁▁▁▁▁▂▂▂▂▃▃▃▃▃▃▃▃▃▃▃▃▃▂▂▂▂▂

Over the limit: Cycling, Yoga.
