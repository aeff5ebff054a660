{
  "opens": "17:00", "closes": "20:00", "limit_ppm": 1500,
  "rooms": [{"name": "Studio", "volume_m3": 300}],
  "doors": [{"between": ["Studio", "outside"], "m3_per_hour": 100}],
  "fans": [
    {"name": "Roof fan", "stages": [{"watts": 300, "ducts": [
      {"from": "outside", "to": "Studio", "m3_per_hour": 1200},
      {"from": "Studio", "to": "outside", "m3_per_hour": 1200}
    ]}]}
  ],
  "classes": [
    {"name": "Spin", "room": "Studio", "start": "17:30", "minutes": 45, "people": 16, "effort": "hard", "fixed": true},
    {"name": "HIIT", "room": "Studio", "start": "18:15", "minutes": 30, "people": 14, "effort": "hard"}
  ]
}
