{
  "start": "2027-01-01",
  "crew": {"every_days": 30, "drives_per_visit": 10},
  "drives": [
    {"name": "a", "endurance_tb": 30, "capacity_gb": 1000},
    {"name": "b", "endurance_tb": 31, "capacity_gb": 1000},
    {"name": "c", "endurance_tb": 20, "capacity_gb": 1000},
    {"name": "d", "endurance_tb": 20, "capacity_gb": 1000}
  ],
  "groups": [
    {"name": "mail", "size_gb": 10, "writes_gb_per_day": 1000, "on": ["a", "b"]},
    {"name": "orders", "size_gb": 10, "writes_gb_per_day": 1000, "on": ["c", "d"]}
  ]
}
