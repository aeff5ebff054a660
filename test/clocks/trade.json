{
  "opens": "17:00", "closes": "20:00", "limit_ppm": 1500,
  "rooms": [
    {"name": "Cycling", "volume_m3": 150},
    {"name": "Hall", "volume_m3": 200}
  ],
  "doors": [
    {"between": ["Cycling", "outside"], "m3_per_hour": 300},
    {"between": ["Hall", "outside"], "m3_per_hour": 100}
  ],
  "fans": [
    {"name": "Cycling fan", "clock_step_minutes": 30, "stages": [
      {"watts": 200, "ducts": [{"from": "outside", "to": "Cycling", "m3_per_hour": 600}, {"from": "Cycling", "to": "outside", "m3_per_hour": 600}]},
      {"watts": 400, "ducts": [{"from": "outside", "to": "Cycling", "m3_per_hour": 1200}, {"from": "Cycling", "to": "outside", "m3_per_hour": 1200}]}
    ]},
    {"name": "Through", "stages": [
      {"watts": 200, "ducts": [{"from": "outside", "to": "Cycling", "m3_per_hour": 600}, {"from": "Cycling", "to": "Hall", "m3_per_hour": 600}, {"from": "Hall", "to": "outside", "m3_per_hour": 600}]}
    ]}
  ],
  "classes": [
    {"name": "Spin", "room": "Cycling", "start": "17:30", "minutes": 45, "people": 19, "effort": "hard"},
    {"name": "Late spin", "room": "Cycling", "start": "18:20", "minutes": 30, "people": 19, "effort": "moderate"},
    {"name": "Dance", "room": "Hall", "start": "17:55", "minutes": 45, "people": 10, "effort": "moderate"}
  ]
}
