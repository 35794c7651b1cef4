{
  "start": "2027-01-01",
  "crew": {"every_days": 20, "drives_per_visit": 1, "first_visit_day": 20},
  "drives": [
    {"name": "a", "endurance_tb": 1, "capacity_gb": 1000}
  ],
  "groups": [
    {"name": "logs", "size_gb": 10, "writes_gb_per_day": 100, "on": ["a"]}
  ]
}
