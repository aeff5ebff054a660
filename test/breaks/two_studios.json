{
  "opens": "17:00", "closes": "21:00", "limit_ppm": 1500,
  "rooms": [
    {"name": "Studio", "volume_m3": 300},
    {"name": "Loft", "volume_m3": 300}
  ],
  "doors": [
    {"between": ["Studio", "outside"], "m3_per_hour": 900}
  ],
  "fans": [
    {"name": "Loft fan", "stages": [
      {"watts": 200, "ducts": [{"from": "outside", "to": "Loft", "m3_per_hour": 900}, {"from": "Loft", "to": "outside", "m3_per_hour": 900}]}
    ]}
  ],
  "classes": [
    {"name": "Spin", "room": "Studio", "start": "17:00", "minutes": 30, "people": 11, "effort": "hard"},
    {"name": "HIIT", "room": "Studio", "start": "17:30", "minutes": 30, "people": 11, "effort": "hard", "fixed": true},
    {"name": "Boxing", "room": "Loft", "start": "17:00", "minutes": 30, "people": 11, "effort": "hard"},
    {"name": "Circuit", "room": "Loft", "start": "17:30", "minutes": 30, "people": 11, "effort": "hard", "fixed": true}
  ]
}
