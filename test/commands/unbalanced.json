{
  "opens": "17:00", "closes": "20:00", "limit_ppm": 1500,
  "rooms": [
    {"name": "Cycling", "volume_m3": 250, "sensor_lag_seconds": 600},
    {"name": "Yoga", "volume_m3": 220}
  ],
  "doors": [
    {"between": ["Cycling", "Yoga"], "m3_per_hour": 300},
    {"between": ["Yoga", "outside"], "m3_per_hour": 60}
  ],
  "fans": [
    {"name": "Cycling fan", "sensors": ["Cycling"], "timer": [{"from": "17:00", "until": "19:00", "stage": 1}], "stages": [
      {"watts": 300, "on_ppm": 1100, "off_ppm": 800, "ducts": [{"from": "outside", "to": "Cycling", "m3_per_hour": 1200}, {"from": "Cycling", "to": "outside", "m3_per_hour": 1000}, {"from": "Cycling", "to": "Yoga", "m3_per_hour": 200}]}
    ]}
  ],
  "classes": [
    {"name": "Spin", "room": "Cycling", "start": "17:15", "minutes": 45, "people": 16, "effort": "hard"},
    {"name": "Stretch", "room": "Yoga", "start": "18:00", "minutes": 45, "people": 12, "effort": "light"}
  ]
}
