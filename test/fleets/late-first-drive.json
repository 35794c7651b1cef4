{
  "start": "2027-02-01",
  "crew": {"every_days": 90, "drives_per_visit": 1, "first_visit_day": 30},
  "drives": [
    {"name": "a", "endurance_tb": 10, "written_tb": 9, "capacity_gb": 2000},
    {"name": "b", "endurance_tb": 60, "written_tb": 15, "capacity_gb": 2000}
  ],
  "groups": [
    {"name": "ga", "size_gb": 1000, "writes_gb_per_day": 50, "on": ["a"]},
    {"name": "gb", "size_gb": 1000, "writes_gb_per_day": 50, "on": ["b"]}
  ]
}
