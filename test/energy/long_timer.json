{
  "opens": "17:00", "closes": "21:00", "limit_ppm": 1500,
  "rooms": [
    {"name": "Studio", "volume_m3": 300, "sensor_lag_seconds": 120}
  ],
  "fans": [
    {"name": "Fan", "sensors": ["Studio"], "timer": [{"from": "15:00", "until": "23:00", "stage": 1}], "stages": [
      {"watts": 100, "on_ppm": 700, "off_ppm": 550, "ducts": [{"from": "outside", "to": "Studio", "m3_per_hour": 1000}, {"from": "Studio", "to": "outside", "m3_per_hour": 1000}]},
      {"watts": 600, "on_ppm": 1000, "off_ppm": 800, "ducts": [{"from": "outside", "to": "Studio", "m3_per_hour": 2000}, {"from": "Studio", "to": "outside", "m3_per_hour": 2000}]}
    ]}
  ],
  "classes": [
    {"name": "Spin", "room": "Studio", "start": "18:00", "minutes": 60, "people": 10, "effort": "hard"}
  ]
}
