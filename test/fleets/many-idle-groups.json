{
  "start": "2027-01-01",
  "crew": {"every_days": 90, "drives_per_visit": 6, "first_visit_day": 90},
  "separation_days": 30,
  "drives": [
    {"name": "a", "endurance_tb": 600, "written_tb": 590, "capacity_gb": 1000},
    {"name": "b", "endurance_tb": 600, "written_tb": 590, "capacity_gb": 1000},
    {"name": "c", "endurance_tb": 600, "written_tb": 570, "capacity_gb": 1000},
    {"name": "d", "endurance_tb": 600, "written_tb": 570, "capacity_gb": 1000},
    {"name": "e", "endurance_tb": 600, "capacity_gb": 1000},
    {"name": "f", "endurance_tb": 600, "capacity_gb": 1000}
  ],
  "groups": [
    {"name": "orders", "size_gb": 10, "writes_gb_per_day": 500, "on": ["a", "b"]},
    {"name": "photos-1", "size_gb": 10, "writes_gb_per_day": 0, "on": ["c", "d"]},
    {"name": "photos-2", "size_gb": 10, "writes_gb_per_day": 0, "on": ["c", "d"]},
    {"name": "photos-3", "size_gb": 10, "writes_gb_per_day": 0, "on": ["c", "d"]},
    {"name": "photos-4", "size_gb": 10, "writes_gb_per_day": 0, "on": ["c", "d"]},
    {"name": "photos-5", "size_gb": 10, "writes_gb_per_day": 0, "on": ["c", "d"]},
    {"name": "photos-6", "size_gb": 10, "writes_gb_per_day": 0, "on": ["c", "d"]},
    {"name": "photos-7", "size_gb": 10, "writes_gb_per_day": 0, "on": ["c", "d"]},
    {"name": "photos-8", "size_gb": 10, "writes_gb_per_day": 0, "on": ["c", "d"]},
    {"name": "photos-9", "size_gb": 10, "writes_gb_per_day": 0, "on": ["c", "d"]},
    {"name": "photos-10", "size_gb": 10, "writes_gb_per_day": 0, "on": ["c", "d"]},
    {"name": "photos-11", "size_gb": 10, "writes_gb_per_day": 0, "on": ["c", "d"]},
    {"name": "photos-12", "size_gb": 10, "writes_gb_per_day": 0, "on": ["c", "d"]},
    {"name": "photos-13", "size_gb": 10, "writes_gb_per_day": 0, "on": ["c", "d"]},
    {"name": "photos-14", "size_gb": 10, "writes_gb_per_day": 0, "on": ["c", "d"]},
    {"name": "photos-15", "size_gb": 10, "writes_gb_per_day": 0, "on": ["c", "d"]},
    {"name": "photos-16", "size_gb": 10, "writes_gb_per_day": 0, "on": ["c", "d"]},
    {"name": "videos", "size_gb": 10, "writes_gb_per_day": 0, "on": ["e", "f"]}
  ]
}
