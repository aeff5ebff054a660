{
  "opens": "17:00", "closes": "20:00", "limit_ppm": 1500,
  "rooms": [
    {"name": "Hall", "volume_m3": 300},
    {"name": "Cycling", "volume_m3": 100},
    {"name": "Loft", "volume_m3": 505}
  ],
  "doors": [
    {"between": ["Hall", "outside"], "m3_per_hour": 100},
    {"between": ["Cycling", "outside"], "m3_per_hour": 50}
  ],
  "fans": [
    {"name": "Cycling fan", "clock_step_minutes": 60, "stages": [
      {"watts": 200, "ducts": [{"from": "outside", "to": "Cycling", "m3_per_hour": 900}, {"from": "Cycling", "to": "outside", "m3_per_hour": 900}]}
    ]},
    {"name": "Through", "stages": [
      {"watts": 200, "ducts": [{"from": "outside", "to": "Cycling", "m3_per_hour": 900}, {"from": "Cycling", "to": "Hall", "m3_per_hour": 900}, {"from": "Hall", "to": "outside", "m3_per_hour": 900}]}
    ]}
  ],
  "classes": [
    {"name": "Flow", "room": "Hall", "start": "17:25", "minutes": 45, "people": 22, "effort": "light", "other_rooms": ["Loft"]},
    {"name": "Spin", "room": "Cycling", "start": "17:25", "minutes": 30, "people": 18, "effort": "moderate"}
  ]
}
