{
  "start": "2027-01-01",
  "crew": {"every_days": 30, "drives_per_visit": 1},
  "drives": [
    {"name": "a", "endurance_tb": 600, "capacity_gb": 1000},
    {"name": "b", "endurance_tb": 600, "capacity_gb": 1000}
  ],
  "groups": [
    {"name": "orders", "size_gb": 10, "writes_gb_per_day": 100, "on": ["a", "a"]}
  ]
}
