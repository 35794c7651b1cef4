{
  "start": "2027-02-01",
  "crew": {"every_days": 30, "drives_per_visit": 1, "first_visit_day": 0},
  "drives": [
    {"name": "a", "endurance_tb": 20, "written_tb": 0, "capacity_gb": 500},
    {"name": "b", "endurance_tb": 20, "written_tb": 0, "capacity_gb": 500},
    {"name": "c", "endurance_tb": 20, "written_tb": 0, "capacity_gb": 500},
    {"name": "d", "endurance_tb": 20, "written_tb": 0, "capacity_gb": 500}
  ],
  "groups": [
    {"name": "orders", "size_gb": 10, "writes_gb_per_day": 250, "on": ["a", "b"]},
    {"name": "users", "size_gb": 10, "writes_gb_per_day": 200, "on": ["c"]},
    {"name": "archive", "size_gb": 10, "writes_gb_per_day": 0, "on": ["d"]}
  ]
}
