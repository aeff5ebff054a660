                              Timers  Sensors
Cycling: peak ppm               2657     1723
Yoga: peak ppm                  1877     1376
Lobby: peak ppm                  881      674
Cycling fan: minutes on          180      167
Yoga fan: minutes on              90      163
Fan energy, kWh                 0.93     2.09
Person-minutes over 1500 ppm    3130     1376

Neither keeps the day within the limit, but people spend less time over it with sensors.
