{
  "start": "2027-02-01",
  "crew": {"every_days": 28, "drives_per_visit": 1},
  "drives": [
    {"name": "ssd-1", "endurance_tb": 600, "written_tb": 150, "capacity_gb": 960},
    {"name": "ssd-2", "endurance_tb": 600, "written_tb": 150, "capacity_gb": 960},
    {"name": "ssd-3", "endurance_tb": 600, "written_tb": 150, "capacity_gb": 960},
    {"name": "ssd-4", "endurance_tb": 600, "written_tb": 150, "capacity_gb": 960},
    {"name": "ssd-5", "endurance_tb": 600, "written_tb": 150, "capacity_gb": 960},
    {"name": "ssd-6", "endurance_tb": 600, "written_tb": 150, "capacity_gb": 960}
  ],
  "groups": [
    {"name": "orders-1", "size_gb": 60, "writes_gb_per_day": 200, "on": ["ssd-1", "ssd-2", "ssd-3"]},
    {"name": "orders-2", "size_gb": 60, "writes_gb_per_day": 200, "on": ["ssd-4", "ssd-5", "ssd-6"]},
    {"name": "sessions-1", "size_gb": 40, "writes_gb_per_day": 110, "on": ["ssd-1", "ssd-3", "ssd-5"]},
    {"name": "sessions-2", "size_gb": 40, "writes_gb_per_day": 110, "on": ["ssd-2", "ssd-4", "ssd-6"]},
    {"name": "search-1", "size_gb": 80, "writes_gb_per_day": 55, "on": ["ssd-1", "ssd-2", "ssd-6"]},
    {"name": "search-2", "size_gb": 80, "writes_gb_per_day": 55, "on": ["ssd-3", "ssd-4", "ssd-5"]},
    {"name": "photos-1", "size_gb": 120, "writes_gb_per_day": 5, "on": ["ssd-1", "ssd-4", "ssd-5"]},
    {"name": "photos-2", "size_gb": 120, "writes_gb_per_day": 5, "on": ["ssd-2", "ssd-3", "ssd-6"]}
  ],
  "surprises": [
    {"day": 20, "group": "orders-1", "writes_gb_per_day": 150},
    {"day": 45, "drive_fails": "ssd-2"},
    {"day": 56, "visit_missed": true},
    {"day": 70, "drive_fails": "ssd-3"}
  ]
}
