{
  "start": "2027-02-01",
  "crew": {"every_days": 30, "drives_per_visit": 1, "margin_days": 15},
  "drives": [
    {"name": "busy", "endurance_tb": 10, "written_tb": 0, "capacity_gb": 500},
    {"name": "b", "endurance_tb": 100, "written_tb": 85.5, "capacity_gb": 500}
  ],
  "groups": [
    {"name": "ledger", "size_gb": 100, "writes_gb_per_day": 100, "on": ["busy", "b"]}
  ]
}
