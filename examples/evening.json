{
  "opens": "16:00",
  "closes": "21:30",
  "outdoor_ppm": 420,
  "limit_ppm": 1500,
  "rooms": [
    {"name": "Cycling", "volume_m3": 260, "sensor_lag_seconds": 480},
    {"name": "Yoga", "volume_m3": 300, "sensor_lag_seconds": 300},
    {"name": "Lobby", "volume_m3": 400}
  ],
  "doors": [
    {"between": ["Cycling", "Yoga"], "m3_per_hour": 250},
    {"between": ["Yoga", "Lobby"], "m3_per_hour": 80},
    {"between": ["Lobby", "outside"], "m3_per_hour": 300}
  ],
  "ducts": [
    {"from": "outside", "to": "Cycling", "m3_per_hour": 60},
    {"from": "Cycling", "to": "Lobby", "m3_per_hour": 60},
    {"from": "Lobby", "to": "outside", "m3_per_hour": 60}
  ],
  "fans": [
    {
      "name": "Cycling fan",
      "sensors": ["Cycling"],
      "timer": [{"from": "17:00", "until": "20:00", "stage": 1}],
      "stages": [
        {
          "watts": 250, "on_ppm": 900, "off_ppm": 700,
          "ducts": [
            {"from": "outside", "to": "Cycling", "m3_per_hour": 800},
            {"from": "Cycling", "to": "outside", "m3_per_hour": 800}
          ]
        },
        {
          "watts": 700, "on_ppm": 1300, "off_ppm": 1000,
          "ducts": [
            {"from": "outside", "to": "Cycling", "m3_per_hour": 1500},
            {"from": "Cycling", "to": "outside", "m3_per_hour": 1400},
            {"from": "Cycling", "to": "Yoga", "m3_per_hour": 100},
            {"from": "Yoga", "to": "outside", "m3_per_hour": 100}
          ]
        }
      ]
    },
    {
      "name": "Yoga fan",
      "sensors": ["Yoga"],
      "timer": [{"from": "19:00", "until": "20:30", "stage": 1}],
      "stages": [
        {
          "watts": 120, "on_ppm": 1000, "off_ppm": 800,
          "ducts": [
            {"from": "outside", "to": "Yoga", "m3_per_hour": 500},
            {"from": "Yoga", "to": "outside", "m3_per_hour": 500}
          ]
        }
      ]
    }
  ],
  "classes": [
    {"name": "Early spin", "room": "Cycling", "start": "17:00", "minutes": 45, "people": 14, "effort": "hard"},
    {"name": "Power spin", "room": "Cycling", "start": "17:50", "minutes": 45, "people": 18, "effort": "hard", "fixed": true},
    {"name": "Late spin", "room": "Cycling", "start": "18:40", "minutes": 45, "people": 20, "effort": "hard"},
    {"name": "Stretch", "room": "Yoga", "start": "17:30", "minutes": 45, "people": 10, "effort": "light"},
    {"name": "Slow flow", "room": "Yoga", "start": "19:00", "minutes": 60, "people": 16, "effort": "light", "fixed": true}
  ]
}
