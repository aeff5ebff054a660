                              Timers  Sensors
Studio: peak ppm                1462     1078
Fan: minutes on                  480       75
Fan energy, kWh                 0.80     0.55
Person-minutes over 1500 ppm       0        0

Both keep the day within the limit, and sensors use less energy.
