{
  "start": "2027-02-01",
  "crew": {"every_days": 30, "drives_per_visit": 8, "first_visit_day": 60},
  "drives": [
    {"name": "a", "endurance_tb": 100, "written_tb": 99.8, "capacity_gb": 20},
    {"name": "b", "endurance_tb": 100, "written_tb": 99.5, "capacity_gb": 10},
    {"name": "c", "endurance_tb": 100, "written_tb": 94, "capacity_gb": 20},
    {"name": "d", "endurance_tb": 100, "written_tb": 93.9, "capacity_gb": 10},
    {"name": "e", "endurance_tb": 100, "written_tb": 97, "capacity_gb": 10},
    {"name": "f", "endurance_tb": 100, "written_tb": 94, "capacity_gb": 10},
    {"name": "g", "endurance_tb": 100, "written_tb": 0, "capacity_gb": 10},
    {"name": "h", "endurance_tb": 100, "written_tb": 99, "capacity_gb": 10}
  ],
  "groups": [
    {"name": "gone", "size_gb": 10, "writes_gb_per_day": 50, "on": ["a", "b"]},
    {"name": "users", "size_gb": 10, "writes_gb_per_day": 50, "on": ["a", "c"]},
    {"name": "in-time", "size_gb": 10, "writes_gb_per_day": 100, "on": ["d", "h"]},
    {"name": "mail", "size_gb": 10, "writes_gb_per_day": 50, "on": ["c", "g"]},
    {"name": "single", "size_gb": 10, "writes_gb_per_day": 100, "on": ["e"]},
    {"name": "logs", "size_gb": 10, "writes_gb_per_day": 100, "on": ["f"]}
  ]
}
