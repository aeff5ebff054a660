{
  "opens": "17:00", "closes": "19:00", "limit_ppm": 1000, "control": "sensors",
  "rooms": [{"name": "Studio", "volume_m3": 150, "sensor_lag_seconds": 300}],
  "fans": [{"name": "Roof", "sensors": ["Studio"], "stages": [{
    "watts": 200, "on_ppm": 800, "off_ppm": 600,
    "ducts": [
      {"from": "outside", "to": "Studio", "m3_per_hour": 3000},
      {"from": "Studio", "to": "outside", "m3_per_hour": 3000}
    ]
  }]}],
  "classes": [
    {"name": "Early", "room": "Studio", "start": "17:00", "minutes": 45, "people": 6, "effort": "moderate"},
    {"name": "Late", "room": "Studio", "start": "17:50", "minutes": 45, "people": 14, "effort": "hard"}
  ]
}
