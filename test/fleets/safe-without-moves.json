{
  "start": "2027-01-01",
  "crew": {"every_days": 90, "drives_per_visit": 4},
  "drives": [
    {"name": "a", "endurance_tb": 60, "written_tb": 48, "capacity_gb": 1000},
    {"name": "b", "endurance_tb": 30, "written_tb": 15, "capacity_gb": 1000},
    {"name": "c", "endurance_tb": 30, "capacity_gb": 1000},
    {"name": "d", "endurance_tb": 60, "written_tb": 30, "capacity_gb": 1000}
  ],
  "groups": [
    {"name": "orders", "size_gb": 10, "writes_gb_per_day": 500, "on": ["a", "d"]},
    {"name": "photos", "size_gb": 10, "writes_gb_per_day": 0, "on": ["b", "c"]},
    {"name": "mail", "size_gb": 10, "writes_gb_per_day": 100, "on": ["a", "d"]}
  ]
}
