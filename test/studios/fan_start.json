{
  "opens": "18:00", "closes": "18:45", "limit_ppm": 1500,
  "rooms": [
    {"name": "Small", "volume_m3": 200},
    {"name": "Loft", "volume_m3": 180}
  ],
  "ducts": [
    {"from": "outside", "to": "Small", "m3_per_hour": 600},
    {"from": "Small", "to": "outside", "m3_per_hour": 600}
  ],
  "fans": [
    {"name": "Loft fan", "stages": [{"watts": 300, "ducts": [{"from": "outside", "to": "Loft", "m3_per_hour": 1210}, {"from": "Loft", "to": "outside", "m3_per_hour": 1210}]}]}
  ],
  "classes": [
    {"name": "Dance", "room": "Small", "start": "18:00", "minutes": 45, "people": 24, "effort": "moderate", "other_rooms": ["Loft"]}
  ]
}
