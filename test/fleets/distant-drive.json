{
  "start": "2027-02-01",
  "crew": {"every_days": 30, "drives_per_visit": 1, "first_visit_day": 0},
  "drives": [
    {"name": "a", "endurance_tb": 60, "written_tb": 51, "capacity_gb": 2000},
    {"name": "b", "endurance_tb": 175, "written_tb": 0, "capacity_gb": 2000}
  ],
  "groups": [
    {"name": "ga", "size_gb": 1000, "writes_gb_per_day": 100, "on": ["a"]},
    {"name": "gb", "size_gb": 1000, "writes_gb_per_day": 50, "on": ["b"]}
  ]
}
