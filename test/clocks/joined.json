{
  "opens": "17:00", "closes": "21:00", "limit_ppm": 1500,
  "rooms": [
    {"name": "Cycling", "volume_m3": 300}
  ],
  "doors": [
    {"between": ["Cycling", "outside"], "m3_per_hour": 100}
  ],
  "fans": [
    {"name": "Cycling fan", "clock_step_minutes": 60, "stages": [
      {"watts": 200, "ducts": [{"from": "outside", "to": "Cycling", "m3_per_hour": 1500}, {"from": "Cycling", "to": "outside", "m3_per_hour": 1500}]}
    ]}
  ],
  "classes": [
    {"name": "Spin", "room": "Cycling", "start": "17:15", "minutes": 45, "people": 13, "effort": "hard", "fixed": true},
    {"name": "Late spin", "room": "Cycling", "start": "18:45", "minutes": 45, "people": 13, "effort": "hard", "fixed": true}
  ]
}
