{
  "opens": "17:00", "closes": "20:00", "limit_ppm": 1500, "control": "timers",
  "rooms": [
    {"name": "A", "volume_m3": 150},
    {"name": "B", "volume_m3": 150},
    {"name": "C", "volume_m3": 150}
  ],
  "ducts": [
    {"from": "outside", "to": "A", "m3_per_hour": 300},
    {"from": "A", "to": "outside", "m3_per_hour": 300},
    {"from": "outside", "to": "B", "m3_per_hour": 1500},
    {"from": "B", "to": "outside", "m3_per_hour": 1500},
    {"from": "outside", "to": "C", "m3_per_hour": 300},
    {"from": "C", "to": "outside", "m3_per_hour": 300}
  ],
  "doors": [
    {"between": ["A", "B"], "m3_per_hour": 100}
  ],
  "classes": [
    {"name": "Dance", "room": "A", "start": "17:30", "minutes": 45, "people": 21, "effort": "moderate", "fixed": false, "other_rooms": ["B", "C"]},
    {"name": "Step", "room": "A", "start": "18:15", "minutes": 30, "people": 22, "effort": "moderate", "fixed": true, "other_rooms": ["B", "C"]},
    {"name": "Pump", "room": "B", "start": "17:00", "minutes": 30, "people": 19, "effort": "moderate", "fixed": false, "other_rooms": ["A", "C"]},
    {"name": "HIIT", "room": "B", "start": "17:35", "minutes": 30, "people": 6, "effort": "hard", "fixed": false, "other_rooms": ["A"]},
    {"name": "Circuit", "room": "C", "start": "17:00", "minutes": 60, "people": 13, "effort": "moderate", "fixed": false, "other_rooms": ["B"]}
  ]
}
