{
  "start": "2027-02-01",
  "crew": {"every_days": 30, "drives_per_visit": 1, "margin_days": 14},
  "drives": [
    {"name": "a", "endurance_tb": 100, "written_tb": 93.5, "capacity_gb": 500},
    {"name": "b", "endurance_tb": 100, "written_tb": 80, "capacity_gb": 500}
  ],
  "groups": [
    {"name": "ledger", "size_gb": 100, "writes_gb_per_day": 100, "on": ["a", "b"]}
  ]
}
