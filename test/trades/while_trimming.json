{
  "opens": "16:30", "closes": "21:00", "limit_ppm": 1500,
  "rooms": [{"name": "Hall", "volume_m3": 431}, {"name": "Track", "volume_m3": 303}],
  "doors": [
    {"between": ["Hall", "Track"], "m3_per_hour": 215},
    {"between": ["Track", "outside"], "m3_per_hour": 290}
  ],
  "fans": [
    {"name": "Through", "stages": [{"watts": 100, "ducts": [
      {"from": "outside", "to": "Track", "m3_per_hour": 852},
      {"from": "Track", "to": "Hall", "m3_per_hour": 852},
      {"from": "Hall", "to": "outside", "m3_per_hour": 852}
    ]}]},
    {"name": "Roof", "stages": [{"watts": 200, "ducts": [
      {"from": "outside", "to": "Track", "m3_per_hour": 1454},
      {"from": "Track", "to": "outside", "m3_per_hour": 1454}
    ]}]}
  ],
  "classes": [
    {"name": "Boxing", "room": "Hall", "start": "17:30", "minutes": 30, "people": 18, "effort": "hard"},
    {"name": "Stretch", "room": "Hall", "start": "18:15", "minutes": 30, "people": 20, "effort": "light"},
    {"name": "Sprints", "room": "Track", "start": "17:15", "minutes": 30, "people": 17, "effort": "all_out"}
  ]
}
