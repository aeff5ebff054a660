{
  "opens": "17:00", "closes": "19:00", "limit_ppm": 1500,
  "rooms": [
    {"name": "Studio", "volume_m3": 600}
  ],
  "doors": [
    {"between": ["Studio", "outside"], "m3_per_hour": 300}
  ],
  "classes": [
    {"name": "Circuits", "room": "Studio", "start": "17:00", "minutes": 45, "people": 12, "effort": "hard"},
    {"name": "Pilates", "room": "Studio", "start": "17:45", "minutes": 45, "people": 20, "effort": "light"}
  ]
}
