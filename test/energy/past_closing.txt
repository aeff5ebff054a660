                              Timers  Sensors
Studio: peak ppm                1394     1403
Lobby: peak ppm                  670      684
Studio fan: minutes on            90      121
Lobby fan: minutes on            900      900
Fan energy, kWh                 1.50     1.81
Person-minutes over 1500 ppm       0        0

Both keep the day within the limit, and timers use less energy.
