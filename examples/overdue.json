{
  "start": "2027-02-01",
  "crew": {"every_days": 30, "drives_per_visit": 1, "first_visit_day": 20},
  "drives": [
    {"name": "old-1", "endurance_tb": 300, "written_tb": 296, "capacity_gb": 240},
    {"name": "old-2", "endurance_tb": 300, "written_tb": 295, "capacity_gb": 240},
    {"name": "cache", "endurance_tb": 600, "capacity_gb": 100},
    {"name": "spare", "endurance_tb": 600, "capacity_gb": 480}
  ],
  "groups": [
    {"name": "ledger", "size_gb": 200, "writes_gb_per_day": 400, "on": ["old-1", "old-2"]},
    {"name": "scratch", "size_gb": 50, "writes_gb_per_day": 0.001, "on": ["cache"]}
  ]
}
