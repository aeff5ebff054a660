{
  "opens": "17:00", "closes": "20:00", "limit_ppm": 1500, "control": "sensors",
  "rooms": [
    {"name": "Cycling", "volume_m3": 200, "sensor_lag_seconds": 600}
  ],
  "doors": [
    {"between": ["Cycling", "outside"], "m3_per_hour": 50}
  ],
  "fans": [
    {"name": "Cycling fan", "clock_step_minutes": 20, "sensors": ["Cycling"], "stages": [
      {"watts": 200, "ducts": [{"from": "outside", "to": "Cycling", "m3_per_hour": 1500}, {"from": "Cycling", "to": "outside", "m3_per_hour": 1500}], "on_ppm": 1000, "off_ppm": 800}
    ]}
  ],
  "classes": [
    {"name": "Spin", "room": "Cycling", "start": "18:05", "minutes": 45, "people": 18, "effort": "hard"}
  ]
}
