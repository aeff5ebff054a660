{
  "opens": "17:00", "closes": "21:00", "limit_ppm": 1500,
  "rooms": [
    {"name": "Small", "volume_m3": 500},
    {"name": "Main", "volume_m3": 900}
  ],
  "doors": [
    {"between": ["Small", "outside"], "m3_per_hour": 700}
  ],
  "classes": [
    {"name": "Spin", "room": "Small", "start": "17:00", "minutes": 45, "people": 10, "effort": "hard", "fixed": true},
    {"name": "HIIT", "room": "Small", "start": "17:45", "minutes": 45, "people": 9, "effort": "hard", "instructor": "Işık"},
    {"name": "Yoga", "room": "Main", "start": "18:30", "minutes": 45, "people": 8, "effort": "light", "instructor": "IŞIK", "fixed": true}
  ]
}
