{
  "opens": "17:00", "closes": "20:00", "limit_ppm": 1500,
  "rooms": [
    {"name": "Studio", "volume_m3": 300, "sensor_lag_seconds": 300},
    {"name": "Lobby", "volume_m3": 200}
  ],
  "doors": [
    {"between": ["Studio", "Lobby"], "m3_per_hour": 100}
  ],
  "fans": [
    {"name": "Studio fan", "sensors": ["Studio"], "timer": [{"from": "19:00", "until": "20:00", "stage": 1}], "starts": [{"from": "16:30", "until": "17:00", "stage": 1}], "stages": [
      {"watts": 600, "on_ppm": 800, "off_ppm": 550, "ducts": [{"from": "outside", "to": "Studio", "m3_per_hour": 1000}, {"from": "Studio", "to": "outside", "m3_per_hour": 1000}]}
    ]},
    {"name": "Lobby fan", "timer": [{"from": "06:00", "until": "21:00", "stage": 1}], "stages": [
      {"watts": 40, "ducts": [{"from": "outside", "to": "Lobby", "m3_per_hour": 100}, {"from": "Lobby", "to": "outside", "m3_per_hour": 100}]}
    ]}
  ],
  "classes": [
    {"name": "Spin", "room": "Studio", "start": "19:00", "minutes": 60, "people": 10, "effort": "hard"}
  ]
}
