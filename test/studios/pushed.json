{
  "opens": "17:00", "closes": "20:00", "limit_ppm": 1500, "changeover_minutes": 10,
  "rooms": [
    {"name": "Cycling", "volume_m3": 400},
    {"name": "Main", "volume_m3": 600},
    {"name": "Hall", "volume_m3": 900}
  ],
  "ducts": [
    {"from": "outside", "to": "Cycling", "m3_per_hour": 900},
    {"from": "Cycling", "to": "outside", "m3_per_hour": 900},
    {"from": "outside", "to": "Main", "m3_per_hour": 1500},
    {"from": "Main", "to": "outside", "m3_per_hour": 1500},
    {"from": "outside", "to": "Hall", "m3_per_hour": 2000},
    {"from": "Hall", "to": "outside", "m3_per_hour": 2000}
  ],
  "classes": [
    {"name": "Early spin", "room": "Cycling", "start": "17:00", "minutes": 45, "people": 10, "effort": "hard", "fixed": true},
    {"name": "Late spin", "room": "Cycling", "start": "17:55", "minutes": 45, "people": 10, "effort": "hard", "instructor": "Coach A", "other_rooms": ["Hall"]},
    {"name": "Core", "room": "Cycling", "start": "18:50", "minutes": 30, "people": 4, "effort": "light"},
    {"name": "Yoga", "room": "Main", "start": "18:50", "minutes": 45, "people": 6, "effort": "light", "instructor": "Coach A"}
  ]
}
