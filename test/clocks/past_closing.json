{
  "opens": "21:10", "closes": "23:50", "limit_ppm": 1500,
  "rooms": [
    {"name": "Cycling", "volume_m3": 200}
  ],
  "doors": [
    {"between": ["Cycling", "outside"], "m3_per_hour": 50}
  ],
  "fans": [
    {"name": "Cycling fan", "clock_step_minutes": 30, "stages": [
      {"watts": 200, "ducts": [{"from": "outside", "to": "Cycling", "m3_per_hour": 1500}, {"from": "Cycling", "to": "outside", "m3_per_hour": 1500}]}
    ]}
  ],
  "classes": [
    {"name": "Night ride", "room": "Cycling", "start": "21:10", "minutes": 160, "people": 14, "effort": "hard", "fixed": true}
  ]
}
