{
  "opens": "17:00", "closes": "19:00", "limit_ppm": 1500, "changeover_minutes": 10,
  "rooms": [
    {"name": "Small", "volume_m3": 200},
    {"name": "Main", "volume_m3": 600}
  ],
  "ducts": [
    {"from": "outside", "to": "Small", "m3_per_hour": 600},
    {"from": "Small", "to": "outside", "m3_per_hour": 600},
    {"from": "outside", "to": "Main", "m3_per_hour": 1500},
    {"from": "Main", "to": "outside", "m3_per_hour": 1500}
  ],
  "classes": [
    {"name": "Yoga", "room": "Main", "start": "17:00", "minutes": 60, "people": 10, "effort": "light", "fixed": true},
    {"name": "HIIT", "room": "Small", "start": "18:00", "minutes": 50, "people": 20, "effort": "hard", "other_rooms": ["Main"]}
  ]
}
