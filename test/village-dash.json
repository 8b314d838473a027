{
  "name": "Village Dash",
  "length": 1001,
  "comfortable_density": 0.02,
  "stretches": [{"name": "Footbridge", "from": 200, "to": 250, "width": 1}],
  "water_tables": [{"name": "Pump", "at": 150}],
  "roads": [
    {"name": "High Street", "from": 300, "to": 450, "permit_until": "08:12", "cleanup_minutes": 2}
  ],
  "plans": [
    {"name": "together", "runners_per_minute": 600, "waves": [{"gun": "08:00"}]},
    {"name": "split", "runners_per_minute": 2,
      "waves": [{"gun": "08:00", "under": "0:06"}, {"gun": "08:05"}]},
    {"name": "late", "runners_per_minute": 2,
      "waves": [{"gun": "08:00", "under": "0:06"}, {"gun": "08:06"}]}
  ]
}
