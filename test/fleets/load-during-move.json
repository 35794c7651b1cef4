{
  "start": "2027-02-01",
  "crew": {"every_days": 30, "drives_per_visit": 2, "first_visit_day": 0},
  "copy_gb_per_hour": 1,
  "drives": [
    {"name": "a", "endurance_tb": 100, "written_tb": 0, "capacity_gb": 500},
    {"name": "b", "endurance_tb": 100, "written_tb": 0, "capacity_gb": 500},
    {"name": "c", "endurance_tb": 100, "written_tb": 60, "capacity_gb": 500},
    {"name": "d", "endurance_tb": 100, "written_tb": 30, "capacity_gb": 500}
  ],
  "groups": [
    {"name": "ledger", "size_gb": 100, "writes_gb_per_day": 100, "on": ["a", "b"]},
    {"name": "archive", "size_gb": 100, "writes_gb_per_day": 10, "on": ["c", "d"]}
  ],
  "surprises": [
    {"day": 2, "group": "ledger", "writes_gb_per_day": 150}
  ]
}
