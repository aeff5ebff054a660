{
  "opens": "9:00", "closes": "9:30", "outdoor_ppm": 400, "limit_ppm": 3100,
  "rooms": [{"name": "Cellar", "volume_m3": 200}],
  "classes": [
    {"name": "Spin", "room": "Cellar", "start": "9:00", "minutes": 30, "people": 10, "effort": "hard"}
  ]
}
