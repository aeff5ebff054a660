{
  "opens": "17:00", "closes": "20:00", "limit_ppm": 1500, "control": "sensors",
  "rooms": [
    {"name": "Cycling", "volume_m3": 200, "sensor_lag_seconds": 900}
  ],
  "fans": [
    {"name": "Cycling fan", "clock_step_minutes": 30, "sensors": ["Cycling"], "stages": [
      {"watts": 300, "on_ppm": 1100, "off_ppm": 700, "ducts": [{"from": "outside", "to": "Cycling", "m3_per_hour": 1200}, {"from": "Cycling", "to": "outside", "m3_per_hour": 1200}]}
    ]}
  ],
  "classes": [
    {"name": "Spin", "room": "Cycling", "start": "17:15", "minutes": 30, "people": 7, "effort": "hard", "fixed": true},
    {"name": "Sprint", "room": "Cycling", "start": "18:15", "minutes": 30, "people": 16, "effort": "moderate", "fixed": true}
  ]
}
