{
  "start": "2027-01-01",
  "crew": {"every_days": 30, "drives_per_visit": 3, "margin_days": 14},
  "drives": [
    {"name": "a", "endurance_tb": 20, "capacity_gb": 1000},
    {"name": "b", "endurance_tb": 20, "capacity_gb": 1000},
    {"name": "c", "endurance_tb": 20, "capacity_gb": 1000},
    {"name": "d", "endurance_tb": 40, "written_tb": 5, "capacity_gb": 1000},
    {"name": "e", "endurance_tb": 20, "capacity_gb": 1000}
  ],
  "groups": [
    {"name": "orders", "size_gb": 10, "writes_gb_per_day": 450, "on": ["a"]},
    {"name": "logs", "size_gb": 10, "writes_gb_per_day": 600, "on": ["b"]},
    {"name": "mail", "size_gb": 10, "writes_gb_per_day": 400, "on": ["c"]},
    {"name": "photos", "size_gb": 10, "writes_gb_per_day": 200, "on": ["d"]},
    {"name": "archive", "size_gb": 10, "writes_gb_per_day": 10, "on": ["e"]}
  ]
}
