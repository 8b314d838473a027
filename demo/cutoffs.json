{
  "name": "Harbor City Marathon",
  "length": 42195,
  "comfortable_density": 0.5,
  "hills": [
    {"from": 2600, "to": 3300, "grade": 3.5},
    {"from": 3300, "to": 4000, "grade": -3.5},
    {"from": 17000, "to": 18500, "grade": 2},
    {"from": 19000, "to": 22000, "grade": -1},
    {"from": 32000, "to": 32800, "grade": 5},
    {"from": 34000, "to": 36000, "grade": -2}
  ],
  "stretches": [
    {"name": "Start avenue", "from": 0, "to": 2600, "width": 18},
    {"name": "Harbor Bridge", "from": 2600, "to": 4000, "width": 7.5},
    {"name": "Old Town lanes", "from": 11200, "to": 12100, "width": 5.5},
    {"name": "Canal path", "from": 24000, "to": 26500, "width": 4.5},
    {"name": "Castle climb", "from": 32000, "to": 32800, "width": 6}
  ],
  "water_tables": [
    {"name": "Fish market", "at": 5000},
    {"name": "Cathedral", "at": 12500},
    {"name": "Halfway", "at": 21100},
    {"name": "Lock house", "at": 30000},
    {"name": "Park gate", "at": 38000}
  ],
  "roads": [
    {"name": "Harbor Bridge", "from": 2600, "to": 4000,
      "permit_from": "07:30", "permit_until": "10:45", "cleanup_minutes": 20},
    {"name": "Old Town", "from": 10000, "to": 14000, "sidewalk": true,
      "permit_from": "08:00", "permit_until": "12:30", "cleanup_minutes": 20},
    {"name": "Park Drive", "from": 36000, "to": 42195, "sidewalk": true,
      "permit_from": "09:00", "permit_until": "17:30", "cleanup_minutes": 30}
  ],
  "time_limit": "7:00",
  "cutoffs": [
    {"name": "Old Town", "at": 14000, "time": "12:10"},
    {"name": "Finish", "at": 42195, "after_last_start": "7:00"}
  ],
  "plans": [
    {"name": "mass-start", "runners_per_minute": 1500, "waves": [{"gun": "08:00"}]},
    {"name": "three-waves", "runners_per_minute": 900, "waves": [
      {"gun": "08:00", "under": "4:00"},
      {"gun": "08:25", "under": "4:50"},
      {"gun": "08:50"}
    ]},
    {"name": "five-waves", "runners_per_minute": 650, "waves": [
      {"gun": "08:00", "under": "3:40"},
      {"gun": "08:18", "under": "4:10"},
      {"gun": "08:36", "under": "4:40"},
      {"gun": "08:54", "under": "5:15"},
      {"gun": "09:12"}
    ]},
    {"name": "slow-trickle", "runners_per_minute": 300, "waves": [{"gun": "08:00"}]}
  ]
}
