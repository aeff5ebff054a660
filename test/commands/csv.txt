time,Cycling ppm,Cycling sensor,Lobby ppm,Cycling fan stage
17:00,420,420,420,0
17:01,420,420,420,0
17:02,566,454,421,0
17:03,708,529,424,0
17:04,847,630,428,0
17:05,982,744,433,1
17:06,1046,851,439,1
17:07,1101,939,447,1
17:08,1150,1013,454,1
17:09,1053,1044,461,1
