{
  "start": "2027-01-01",
  "crew": {"every_days": 90, "drives_per_visit": 4, "first_visit_day": 30},
  "drives": [
    {"name": "a", "endurance_tb": 30, "capacity_gb": 1000},
    {"name": "b", "endurance_tb": 30, "capacity_gb": 1000},
    {"name": "c", "endurance_tb": 600, "capacity_gb": 1000},
    {"name": "d", "endurance_tb": 600, "capacity_gb": 1000}
  ],
  "groups": [
    {"name": "orders", "size_gb": 10, "writes_gb_per_day": 500, "on": ["a", "b"]},
    {"name": "photos", "size_gb": 10, "writes_gb_per_day": 0, "on": ["c", "d"]}
  ]
}
