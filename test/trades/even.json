{
  "opens": "17:00", "closes": "19:00", "limit_ppm": 1500,
  "rooms": [
    {"name": "Cycling", "volume_m3": 260},
    {"name": "Yoga", "volume_m3": 200}
  ],
  "ducts": [
    {"from": "outside", "to": "Cycling", "m3_per_hour": 1500},
    {"from": "Cycling", "to": "Yoga", "m3_per_hour": 1500},
    {"from": "Yoga", "to": "outside", "m3_per_hour": 1500}
  ],
  "classes": [
    {"name": "Spin", "room": "Cycling", "start": "17:00", "minutes": 60, "people": 15, "effort": "hard"},
    {"name": "Boxing", "room": "Yoga", "start": "17:00", "minutes": 60, "people": 10, "effort": "hard"}
  ]
}
