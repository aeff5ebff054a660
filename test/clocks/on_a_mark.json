{
  "opens": "17:00", "closes": "20:00", "limit_ppm": 1500,
  "rooms": [
    {"name": "Cycling", "volume_m3": 200}
  ],
  "doors": [
    {"between": ["Cycling", "outside"], "m3_per_hour": 50}
  ],
  "fans": [
    {"name": "Cycling fan", "clock_step_minutes": 15, "stages": [
      {"watts": 200, "ducts": [{"from": "outside", "to": "Cycling", "m3_per_hour": 600}, {"from": "Cycling", "to": "outside", "m3_per_hour": 600}]},
      {"watts": 800, "ducts": [{"from": "outside", "to": "Cycling", "m3_per_hour": 1200}, {"from": "Cycling", "to": "outside", "m3_per_hour": 1200}]}
    ]}
  ],
  "classes": [
    {"name": "Spin", "room": "Cycling", "start": "18:05", "minutes": 45, "people": 20, "effort": "hard"}
  ]
}
