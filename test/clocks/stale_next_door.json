{
  "opens": "17:00", "closes": "20:00", "limit_ppm": 1500,
  "rooms": [
    {"name": "Boxing", "volume_m3": 100},
    {"name": "Cycling", "volume_m3": 150}
  ],
  "doors": [
    {"between": ["Boxing", "outside"], "m3_per_hour": 50},
    {"between": ["Cycling", "outside"], "m3_per_hour": 300}
  ],
  "fans": [
    {"name": "Through", "clock_step_minutes": 60, "stages": [
      {"watts": 200, "ducts": [{"from": "outside", "to": "Cycling", "m3_per_hour": 400}, {"from": "Cycling", "to": "Boxing", "m3_per_hour": 400}, {"from": "Boxing", "to": "outside", "m3_per_hour": 400}]}
    ]},
    {"name": "Cycling fan", "clock_step_minutes": 15, "stages": [
      {"watts": 200, "ducts": [{"from": "outside", "to": "Cycling", "m3_per_hour": 900}, {"from": "Cycling", "to": "outside", "m3_per_hour": 900}]},
      {"watts": 400, "ducts": [{"from": "outside", "to": "Cycling", "m3_per_hour": 1800}, {"from": "Cycling", "to": "outside", "m3_per_hour": 1800}]}
    ]}
  ],
  "classes": [
    {"name": "Stretch", "room": "Boxing", "start": "17:15", "minutes": 20, "people": 5, "effort": "light"},
    {"name": "Sparring", "room": "Boxing", "start": "17:50", "minutes": 20, "people": 9, "effort": "hard"},
    {"name": "Spin", "room": "Cycling", "start": "17:15", "minutes": 30, "people": 19, "effort": "hard"}
  ]
}
