{
  "start": "2027-02-01",
  "crew": {"every_days": 30, "drives_per_visit": 1},
  "drives": [
    {"name": "a", "endurance_tb": 300, "capacity_gb": 960},
    {"name": "b", "endurance_tb": 300, "capacity_gb": 960},
    {"name": "c", "endurance_tb": 300, "capacity_gb": 960},
    {"name": "d", "endurance_tb": 300, "capacity_gb": 960}
  ],
  "groups": [
    {"name": "orders", "size_gb": 60, "writes_gb_per_day": 300, "on": ["a", "b"]},
    {"name": "mail", "size_gb": 80, "writes_gb_per_day": 300, "on": ["c", "d"]},
    {"name": "photos", "size_gb": 200, "writes_gb_per_day": 100, "on": ["a", "b"]},
    {"name": "videos", "size_gb": 300, "writes_gb_per_day": 100, "on": ["c", "d"]}
  ]
}
