{
  "opens": "17:00", "closes": "18:30", "limit_ppm": 1500,
  "rooms": [
    {"name": "Small", "volume_m3": 200},
    {"name": "Main", "volume_m3": 600}
  ],
  "ducts": [
    {"from": "outside", "to": "Small", "m3_per_hour": 600},
    {"from": "Small", "to": "outside", "m3_per_hour": 600},
    {"from": "outside", "to": "Main", "m3_per_hour": 1500},
    {"from": "Main", "to": "outside", "m3_per_hour": 1500}
  ],
  "classes": [
    {"name": "Pump", "room": "Small", "start": "17:00", "minutes": 45, "people": 9, "effort": "moderate", "other_rooms": ["Main"]},
    {"name": "HIIT", "room": "Small", "start": "17:45", "minutes": 30, "people": 12, "effort": "hard", "fixed": true, "other_rooms": ["Main"]}
  ]
}
