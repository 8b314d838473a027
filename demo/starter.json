{
  "name": "River Marathon",
  "length": 42195,
  "stretches": [{"name": "Old Bridge", "from": 3000, "to": 3400, "width": 4}],
  "water_tables": [{"name": "Halfway", "at": 21100}],
  "roads": [{"name": "Quay Road", "from": 2000, "to": 8000, "permit_until": "10:30"}],
  "plans": [
    {"name": "together", "runners_per_minute": 1000, "waves": [{"gun": "08:00"}]},
    {"name": "two-waves", "runners_per_minute": 600,
      "waves": [{"gun": "08:00", "under": "4:15"}, {"gun": "08:20"}]},
    {"name": "trickle", "runners_per_minute": 120, "waves": [{"gun": "08:00"}]}
  ]
}
