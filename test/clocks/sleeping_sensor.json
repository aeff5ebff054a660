{
  "opens": "17:07", "closes": "20:00", "limit_ppm": 1500, "control": "sensors",
  "rooms": [
    {"name": "Cycling", "volume_m3": 200, "sensor_lag_seconds": 600}
  ],
  "doors": [
    {"between": ["Cycling", "outside"], "m3_per_hour": 300}
  ],
  "fans": [
    {"name": "Cycling fan", "clock_step_minutes": 15, "sensors": ["Cycling"], "stages": [
      {"watts": 200, "ducts": [{"from": "outside", "to": "Cycling", "m3_per_hour": 600}, {"from": "Cycling", "to": "outside", "m3_per_hour": 600}], "on_ppm": 1300, "off_ppm": 800},
      {"watts": 400, "ducts": [{"from": "outside", "to": "Cycling", "m3_per_hour": 1200}, {"from": "Cycling", "to": "outside", "m3_per_hour": 1200}], "on_ppm": 1600, "off_ppm": 1000}
    ]}
  ],
  "classes": [
    {"name": "Spin", "room": "Cycling", "start": "17:25", "minutes": 30, "people": 9, "effort": "hard"},
    {"name": "Late spin", "room": "Cycling", "start": "18:00", "minutes": 45, "people": 7, "effort": "hard"}
  ]
}
