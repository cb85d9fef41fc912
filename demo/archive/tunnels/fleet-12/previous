{
  "tunnel": "fleet-12",
  "date": "2025-06-01",
  "length_cm": 3000,
  "joints": [500, 1000, 1500, 2000, 2500],
  "side_pipes": [{"cm": 1720, "clock": 2}],
  "cracks": [
    {"id": "F12-1", "cm": 240, "grade": 2},
    {"id": "F12-2", "cm": 1850, "grade": 2, "clock": 3},
    {"id": "F12-3", "cm": 2700, "grade": 1, "clock": 12}
  ]
}
