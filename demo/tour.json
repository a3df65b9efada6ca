{
  "base": "Ivalo",
  "set_up_minutes": 15,
  "pack_minutes": 10,
  "stops": [
    {"place": "Inari", "latitude": 68.906, "longitude": 27.029, "bearing": 0, "elevation": 15},
    {"place": "Nellim", "latitude": 68.847, "longitude": 28.312, "bearing": 340, "elevation": 15},
    {"place": "Kaunispää", "latitude": 68.433, "longitude": 27.443, "bearing": 0, "elevation": 10},
    {"place": "Kaamanen", "latitude": 69.093, "longitude": 27.190, "bearing": 20, "elevation": 20}
  ]
}
