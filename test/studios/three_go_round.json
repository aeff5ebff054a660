{
  "opens": "17:00", "closes": "20:00", "limit_ppm": 1500, "changeover_minutes": 10, "control": "timers",
  "rooms": [
    {"name": "A", "volume_m3": 900, "sensor_lag_seconds": 300},
    {"name": "B", "volume_m3": 130, "sensor_lag_seconds": 60},
    {"name": "C", "volume_m3": 130, "sensor_lag_seconds": 60},
    {"name": "D", "volume_m3": 600, "sensor_lag_seconds": 600},
    {"name": "Small", "volume_m3": 130},
    {"name": "Main", "volume_m3": 900}
  ],
  "doors": [
    {"between": ["D", "C"], "m3_per_hour": 50},
    {"between": ["A", "B"], "m3_per_hour": 50},
    {"between": ["A", "D"], "m3_per_hour": 50}
  ],
  "fans": [
    {"name": "Fan 0", "stages": [
      {"watts": 100, "ducts": [{"from": "outside", "to": "D", "m3_per_hour": 1200}, {"from": "D", "to": "A", "m3_per_hour": 1200}, {"from": "A", "to": "outside", "m3_per_hour": 1200}]}
    ]},
    {"name": "Fan 1", "stages": [
      {"watts": 100, "ducts": [{"from": "outside", "to": "C", "m3_per_hour": 1200}, {"from": "C", "to": "A", "m3_per_hour": 1200}, {"from": "A", "to": "outside", "m3_per_hour": 1200}]}
    ]}
  ],
  "classes": [
    {"name": "Dance", "room": "A", "start": "17:30", "minutes": 45, "people": 4, "effort": "light", "other_rooms": ["B"]},
    {"name": "Step", "room": "B", "start": "17:30", "minutes": 30, "people": 15, "effort": "all_out", "other_rooms": ["D"]},
    {"name": "Pump", "room": "C", "start": "18:00", "minutes": 60, "people": 6, "effort": "light", "other_rooms": ["C", "D"]},
    {"name": "Circuit", "room": "D", "start": "18:00", "minutes": 45, "people": 16, "effort": "light", "other_rooms": ["A", "B", "C", "D"]},
    {"name": "Yoga", "room": "Small", "start": "17:00", "minutes": 180, "people": 4, "effort": "light", "other_rooms": ["Main"]},
    {"name": "HIIT", "room": "Main", "start": "17:00", "minutes": 180, "people": 2, "effort": "all_out", "other_rooms": ["Small"]}
  ]
}
