{
  "opens": "17:00", "closes": "19:00", "limit_ppm": 1500,
  "rooms": [
    {"name": "Small", "volume_m3": 200},
    {"name": "Main", "volume_m3": 600}
  ],
  "ducts": [
    {"from": "outside", "to": "Small", "m3_per_hour": 600},
    {"from": "Small", "to": "outside", "m3_per_hour": 600},
    {"from": "outside", "to": "Main", "m3_per_hour": 1500},
    {"from": "Main", "to": "outside", "m3_per_hour": 1500}
  ],
  "classes": [
    {"name": "Pilates", "room": "Small", "start": "17:00", "minutes": 45, "people": 6, "effort": "light", "instructor": "Coach A"},
    {"name": "Dance", "room": "Main", "start": "17:44", "minutes": 45, "people": 8, "effort": "moderate", "instructor": "Coach a "}
  ]
}
