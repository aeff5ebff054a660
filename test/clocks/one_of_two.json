{
  "opens": "17:00", "closes": "20:00", "limit_ppm": 1500,
  "rooms": [
    {"name": "Cycling", "volume_m3": 300},
    {"name": "Yoga", "volume_m3": 200}
  ],
  "doors": [
    {"between": ["Cycling", "outside"], "m3_per_hour": 100},
    {"between": ["Yoga", "outside"], "m3_per_hour": 50}
  ],
  "fans": [
    {"name": "Cycling fan", "clock_step_minutes": 30, "starts": [{"from": "17:05", "until": "17:20", "stage": 1}], "stages": [
      {"watts": 200, "ducts": [{"from": "outside", "to": "Cycling", "m3_per_hour": 1500}, {"from": "Cycling", "to": "outside", "m3_per_hour": 1500}]}
    ]},
    {"name": "Yoga fan", "stages": [
      {"watts": 200, "ducts": [{"from": "outside", "to": "Yoga", "m3_per_hour": 900}, {"from": "Yoga", "to": "outside", "m3_per_hour": 900}]}
    ]}
  ],
  "classes": [
    {"name": "Spin", "room": "Cycling", "start": "18:30", "minutes": 50, "people": 12, "effort": "hard"},
    {"name": "Flow", "room": "Yoga", "start": "18:00", "minutes": 50, "people": 18, "effort": "light"}
  ]
}
