{
  "opens": "17:00", "closes": "21:00", "limit_ppm": 1500, "changeover_minutes": 10,
  "rooms": [
    {"name": "Small", "volume_m3": 130},
    {"name": "Main", "volume_m3": 900},
    {"name": "Loft", "volume_m3": 420},
    {"name": "Hall", "volume_m3": 900}
  ],
  "classes": [
    {"name": "Yoga", "room": "Small", "start": "18:00", "minutes": 60, "people": 10, "effort": "light", "other_rooms": ["Main"]},
    {"name": "HIIT", "room": "Main", "start": "18:00", "minutes": 60, "people": 6, "effort": "all_out", "other_rooms": ["Small"]},
    {"name": "Flow", "room": "Loft", "start": "18:00", "minutes": 60, "people": 25, "effort": "light", "other_rooms": ["Hall"]},
    {"name": "Circuit", "room": "Hall", "start": "18:00", "minutes": 60, "people": 6, "effort": "all_out", "other_rooms": ["Loft"]}
  ]
}
