const sample = """
  \{
    "start": "2027-01-01",
    "crew": \{"every_days": 14, "drives_per_visit": 2},
    "drives": [
      \{"name": "a", "endurance_tb": 600, "written_tb": 0.5, "capacity_gb": 960},
      \{"name": "b", "endurance_tb": 300, "capacity_gb": 480}
    ],
    "groups": [
      \{"name": "logs", "size_gb": 80, "writes_gb_per_day": 1.25, "on": ["b", "a"]},
      \{"name": "photos", "size_gb": 400, "writes_gb_per_day": 0, "on": ["b"]}
    ]
  }
  """

test "amounts are read as exact megabytes" {
  parsed = parse(sample)
  expect parsed.drives[0]
    == DriveSpec { name: "a", endurance: 600_000_000, written: 500_000, capacity: 960_000 }
  expect parsed.groups[0]
    == Group { name: "logs", size: 80_000, daily_writes: 1250, first_holders: [1, 0] }
  expect parsed.crew == Crew { first_visit_day: 0, every_days: 14, drives_per_visit: 2 }
  expect parsed.hourly_copy == 200_000
}

test "the separation is the crew's interval, unless the file gives one" {
  expect parse(sample).separation_days == 14
  expect parse(sample.replace(`"crew"`, `"separation_days": 45, "crew"`)).separation_days == 45
}

// The message for the sample with one mistake put in.
fn refusal(right: Str, wrong: Str) -> Text {
  _ = parse(sample.replace(right, wrong)) catch e { return e.message }
  "accepted"
}

test refusal {
  `"name": "b"`, `"name": "a"` => "two drives are named a"
  "photos", "logs"             => "two groups are named logs"
  `["b", "a"]`, `["b", "b"]`   => "group logs has two copies on b"
  `["b", "a"]`, `["b", "c"]`   => "group logs is on c, which isn't a drive"
  `["b", "a"]`, "[]"           => "group logs is on no drive"
  "480", "479.999"             => "drive b hasn't room for its groups"
  "0.5", "600"                 => "drive a has no endurance left"
}

test "a number out of range or a misspelled field is refused by name" {
  expect refusal("1.25", "-1").contains("groups[0].writes_gb_per_day")
  expect refusal("1.25", "0.0001").contains("groups[0].writes_gb_per_day")
  expect refusal("14", "0").contains("crew.every_days")
  expect refusal("written_tb", "writen_tb").contains("writen_tb")
}

test "a fleet needs a drive" {
  empty = `{"start": "2027-01-01", "crew": {"every_days": 1, "drives_per_visit": 1}, "drives": [], "groups": []}`
  expect parse(empty) fails InvalidFleet { message: "there are no drives" }
}
