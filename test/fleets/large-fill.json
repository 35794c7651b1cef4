{
  "start": "2027-02-01",
  "crew": {"every_days": 30, "drives_per_visit": 1, "first_visit_day": 0},
  "drives": [
    {"name": "a", "endurance_tb": 100, "written_tb": 0, "capacity_gb": 2000},
    {"name": "b", "endurance_tb": 100, "written_tb": 99, "capacity_gb": 2000}
  ],
  "groups": [
    {"name": "ga", "size_gb": 1000, "writes_gb_per_day": 50, "on": ["a"]},
    {"name": "gb", "size_gb": 100, "writes_gb_per_day": 50, "on": ["b"]}
  ]
}
