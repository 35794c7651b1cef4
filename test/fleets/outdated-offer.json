{
  "start": "2027-02-01",
  "crew": {"every_days": 30, "drives_per_visit": 1, "first_visit_day": 2},
  "drives": [
    {"name": "a", "endurance_tb": 100, "written_tb": 88, "capacity_gb": 500},
    {"name": "b", "endurance_tb": 100, "written_tb": 93, "capacity_gb": 500},
    {"name": "c", "endurance_tb": 100, "written_tb": 95, "capacity_gb": 500},
    {"name": "d", "endurance_tb": 100, "written_tb": 89, "capacity_gb": 500}
  ],
  "groups": [
    {"name": "orders", "size_gb": 10, "writes_gb_per_day": 200, "on": ["a", "c"]},
    {"name": "users", "size_gb": 10, "writes_gb_per_day": 100, "on": ["b", "c"]},
    {"name": "mail", "size_gb": 10, "writes_gb_per_day": 200, "on": ["a", "d"]},
    {"name": "logs", "size_gb": 10, "writes_gb_per_day": 100, "on": ["b", "d"]}
  ]
}
