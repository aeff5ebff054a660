{
  "opens": "17:00", "closes": "19:00", "limit_ppm": 1500, "control": "sensors",
  "rooms": [
    {"name": "Studio", "volume_m3": 200, "sensor_lag_seconds": 600}
  ],
  "fans": [
    {"name": "Fan", "sensors": ["Studio"], "stages": [
      {"watts": 400, "on_ppm": 900, "off_ppm": 600, "ducts": [{"from": "outside", "to": "Studio", "m3_per_hour": 3000}, {"from": "Studio", "to": "outside", "m3_per_hour": 3000}]}
    ]}
  ],
  "classes": [
    {"name": "Yoga", "room": "Studio", "start": "17:00", "minutes": 60, "people": 13, "effort": "light", "fixed": true},
    {"name": "Spin", "room": "Studio", "start": "18:00", "minutes": 45, "people": 11, "effort": "hard", "fixed": true}
  ]
}
