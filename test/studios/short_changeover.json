{
  "opens": "16:00", "closes": "19:00", "limit_ppm": 1500, "changeover_minutes": 15,
  "rooms": [
    {"name": "Cycling", "volume_m3": 400},
    {"name": "Main", "volume_m3": 600}
  ],
  "ducts": [
    {"from": "outside", "to": "Cycling", "m3_per_hour": 900},
    {"from": "Cycling", "to": "outside", "m3_per_hour": 900},
    {"from": "outside", "to": "Main", "m3_per_hour": 1500},
    {"from": "Main", "to": "outside", "m3_per_hour": 1500}
  ],
  "classes": [
    {"name": "Yoga", "room": "Main", "start": "16:00", "minutes": 40, "people": 6, "effort": "light", "instructor": "Coach A", "fixed": true},
    {"name": "Early spin", "room": "Cycling", "start": "17:00", "minutes": 45, "people": 8, "effort": "hard", "instructor": "coach a"},
    {"name": "Late spin", "room": "Cycling", "start": "17:50", "minutes": 30, "people": 16, "effort": "hard", "fixed": true}
  ]
}
