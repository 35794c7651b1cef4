{
  "start": "2027-02-01",
  "crew": {"every_days": 30, "drives_per_visit": 2, "first_visit_day": 0},
  "drives": [
    {"name": "a", "endurance_tb": 100, "written_tb": 96, "capacity_gb": 100},
    {"name": "b", "endurance_tb": 100, "written_tb": 90, "capacity_gb": 100},
    {"name": "c", "endurance_tb": 100, "written_tb": 0, "capacity_gb": 50},
    {"name": "d", "endurance_tb": 100, "written_tb": 20, "capacity_gb": 50}
  ],
  "groups": [
    {"name": "ledger", "size_gb": 100, "writes_gb_per_day": 100, "on": ["a", "b"]},
    {"name": "archive", "size_gb": 50, "writes_gb_per_day": 0, "on": ["c", "d"]}
  ],
  "surprises": [
    {"day": 35, "drive_fails": "c"},
    {"day": 30, "drive_fails": "a"},
    {"day": 30, "group": "ledger", "writes_gb_per_day": 1250.5},
    {"day": 10, "drive_fails": "c"},
    {"day": 12, "drive_fails": "c"},
    {"day": 32, "group": "ledger", "writes_gb_per_day": 0}
  ]
}
