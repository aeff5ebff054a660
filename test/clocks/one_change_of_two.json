{
  "opens": "17:00", "closes": "20:00", "limit_ppm": 1500,
  "rooms": [
    {"name": "Small", "volume_m3": 130},
    {"name": "Main", "volume_m3": 900},
    {"name": "Loft", "volume_m3": 210},
    {"name": "Hall", "volume_m3": 410}
  ],
  "fans": [
    {"name": "Hall fan", "clock_step_minutes": 30, "stages": [
      {"watts": 300, "ducts": [{"from": "outside", "to": "Hall", "m3_per_hour": 1500}, {"from": "Hall", "to": "outside", "m3_per_hour": 1500}]}
    ]}
  ],
  "classes": [
    {"name": "Yoga", "room": "Small", "start": "18:00", "minutes": 60, "people": 10, "effort": "light", "other_rooms": ["Main"]},
    {"name": "HIIT", "room": "Main", "start": "18:00", "minutes": 60, "people": 6, "effort": "all_out", "other_rooms": ["Small"]},
    {"name": "Boxing", "room": "Loft", "start": "18:10", "minutes": 40, "people": 14, "effort": "hard", "other_rooms": ["Hall"]}
  ]
}
