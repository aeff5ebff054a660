{
  "opens": "17:00", "closes": "19:00", "limit_ppm": 1500, "control": "sensors",
  "rooms": [
    {"name": "Cycling", "volume_m3": 260, "sensor_lag_seconds": 120},
    {"name": "Yoga", "volume_m3": 200}
  ],
  "classes": [
    {"name": "Spin", "room": "Cycling", "start": "17:00", "minutes": 60, "people": 15, "effort": "hard", "fixed": true},
    {"name": "Stretch", "room": "Yoga", "start": "17:00", "minutes": 60, "people": 18, "effort": "light", "fixed": true}
  ],
  "fans": [{"name": "Main fan", "sensors": ["Cycling"], "stages": [{
    "watts": 400, "on_ppm": 600, "off_ppm": 500,
    "ducts": [
      {"from": "outside", "to": "Cycling", "m3_per_hour": 1500},
      {"from": "Cycling", "to": "Yoga", "m3_per_hour": 1500},
      {"from": "Yoga", "to": "outside", "m3_per_hour": 1500}
    ]
  }]}]
}
