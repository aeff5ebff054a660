                              Timers  Sensors
Cycling: peak ppm               1500     1825
Yoga: peak ppm                  1467     1550
Cycling fan: minutes on          120       59
Fan energy, kWh                 0.48     0.24
Person-minutes over 1500 ppm       0      556

Only timers keep the day within the limit.
