{
  "start": "2027-02-01",
  "crew": {"every_days": 30, "drives_per_visit": 1, "margin_days": 10},
  "drives": [
    {"name": "a", "endurance_tb": 100, "written_tb": 89.4, "capacity_gb": 500},
    {"name": "b", "endurance_tb": 100, "written_tb": 87.5, "capacity_gb": 500},
    {"name": "c", "endurance_tb": 100, "written_tb": 60, "capacity_gb": 500},
    {"name": "d", "endurance_tb": 100, "written_tb": 50, "capacity_gb": 500}
  ],
  "groups": [
    {"name": "ledger", "size_gb": 100, "writes_gb_per_day": 100, "on": ["a", "c"]},
    {"name": "photos", "size_gb": 100, "writes_gb_per_day": 100, "on": ["b", "d"]}
  ]
}
