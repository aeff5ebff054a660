{
  "opens": "17:00", "closes": "17:10", "limit_ppm": 1500, "control": "sensors",
  "rooms": [
    {"name": "Cycling", "volume_m3": 130, "sensor_lag_seconds": 120},
    {"name": "Lobby", "volume_m3": 310}
  ],
  "doors": [
    {"between": ["Cycling", "Lobby"], "m3_per_hour": 210}
  ],
  "fans": [
    {"name": "Cycling fan", "sensors": ["Cycling"], "stages": [
      {"watts": 300, "on_ppm": 700, "off_ppm": 600, "ducts": [{"from": "outside", "to": "Cycling", "m3_per_hour": 900}, {"from": "Cycling", "to": "outside", "m3_per_hour": 900}]}
    ]}
  ],
  "classes": [
    {"name": "Sprint", "room": "Cycling", "start": "17:01", "minutes": 7, "people": 8, "effort": "all_out"}
  ]
}
