const sample = """
  \{
    "start": "2027-01-01",
    "crew": \{"every_days": 14, "drives_per_visit": 2},
    "drives": [
      \{"name": "a", "endurance_tb": 600, "written_tb": 0.5, "capacity_gb": 960},
      \{"name": "b", "endurance_tb": 300, "capacity_gb": 480}
    ],
    "groups": [
      \{"name": "logs", "size_gb": 80, "writes_gb_per_day": 1.25, "on": ["b", "a"]},
      \{"name": "photos", "size_gb": 400, "writes_gb_per_day": 0, "on": ["b"]}
    ]
  }
  """

test "amounts are read as exact megabytes" {
  parsed = parse(sample).fleet
  expect parsed.drives[0]
    == DriveSpec { name: "a", endurance: 600_000_000, written: 500_000, capacity: 960_000 }
  expect parsed.groups[0]
    == Group { name: "logs", size: 80_000, daily_writes: 1250, first_holders: [1, 0] }
  expect parsed.crew == Crew { first_visit_day: 0, every_days: 14, drives_per_visit: 2 }
  expect parsed.hourly_copy == 200_000
}

test "the separation is the crew's interval, unless the file gives one" {
  expect parse(sample).fleet.separation_days == 14
  expect parse(sample.replace(`"crew"`, `"separation_days": 45, "crew"`)).fleet.separation_days
    == 45
}

// The message for the sample with one mistake put in.
fn refusal(right: Str, wrong: Str) -> Text {
  _ = parse(sample.replace(right, wrong)) catch e { return e.message }
  "accepted"
}

test refusal {
  `"name": "b"`, `"name": "a"` => "two drives are named a"
  "photos", "logs"             => "two groups are named logs"
  `["b", "a"]`, `["b", "b"]`   => "group logs has two copies on b"
  `["b", "a"]`, `["b", "c"]`   => "group logs is on c, which isn't a drive"
  `["b", "a"]`, "[]"           => "group logs is on no drive"
  "480", "479.999"             => "drive b hasn't room for its groups"
  "0.5", "600"                 => "drive a has no endurance left"
}

test "a number out of range or a misspelled field is refused by name" {
  expect refusal("1.25", "-1").contains("groups[0].writes_gb_per_day")
  expect refusal("1.25", "0.0001").contains("groups[0].writes_gb_per_day")
  expect refusal("14", "0").contains("crew.every_days")
  expect refusal("written_tb", "writen_tb").contains("writen_tb")
}

test "the margin is a whole number of days, up to a century" {
  days = each(0, 1, 36_500)
  expect parse(sample.replace(": 2}", `: 2, "margin_days": ` + "{days}}")).fleet.crew.margin_days
    == days
}

test "any other margin is refused by name" {
  value = each("-1", "36501", "1.5", "1e30", `"14"`, "true", "null", "[14]")
  expect refusal(": 2}", `: 2, "margin_days": ` + value + "}").contains("crew.margin_days")
}

test "a fleet needs a drive" {
  empty = `{"start": "2027-01-01", "crew": {"every_days": 1, "drives_per_visit": 1}, "drives": [], "groups": []}`
  expect parse(empty) fails InvalidFleet { message: "there are no drives" }
}

fn with_surprises(entries: Str) -> Text {
  sample.replace(`"crew"`, `"surprises": [` + entries + `], "crew"`)
}

test "surprises are optional, and may come in any order" {
  expect parse(sample).surprises.is_empty() and parse(with_surprises("")).surprises.is_empty()
  entries = `{"day": 36498, "visit_missed": true}, {"day": 0, "visit_missed": true}`
  expect parse(with_surprises(entries)).surprises
    == Map.of_pairs([(0, [:visit_missed]), (36_498, [:visit_missed])])
}

fn surprise_refusal(entries: Str) -> Text {
  _ = parse(with_surprises(entries)) catch e { return e.message }
  "accepted"
}

test "a missed visit has to be due, and can only be missed once" {
  expect surprise_refusal(`{"day": 1000, "visit_missed": true}`)
    == "a surprise on day 1000 misses a visit, but none is due"
  missed = `{"day": 14, "visit_missed": true}`
  expect surprise_refusal("{missed}, {missed}") == "two surprises on day 14 are for the visit"
  expect parse(
    with_surprises(missed).replace(": 2}", `: 2, "first_visit_day": 28}`)
  ) fails InvalidFleet { message: "a surprise on day 14 misses a visit, but none is due" }
}

test "a surprise needs a day in range" {
  entry = each(`"day": -14, `, `"day": 36512, `, "")
  expect surprise_refusal(`{` + entry + `"visit_missed": true}`).contains("surprises[0].day")
}

test "a surprise needs exactly one form" {
  entry = each(
    `{"day": 14}`,
    `{"day": 14, "visit_missed": false}`,
    `{"day": 14, "group": "logs"}`,
    `{"day": 14, "writes_gb_per_day": 1}`,
    `{"day": 14, "writes_gb_per_day": 1, "drive_fails": "a"}`,
    `{"day": 14, "group": "logs", "visit_missed": true}`,
    `{"day": 14, "group": "logs", "writes_gb_per_day": 1, "drive_fails": "a"}`,
    `{"day": 14, "group": "logs", "writes_gb_per_day": 1, "visit_missed": true}`,
    `{"day": 14, "drive_fails": "a", "visit_missed": true}`,
    `{"day": 14, "drive_fails": "a", "visit_missed": false}`,
  )
  expect surprise_refusal(entry).starts_with("a surprise on day 14 needs just one of ")
}

test "a drive that fails has to exist, and can fail once a day" {
  expect surprise_refusal(`{"day": 3, "drive_fails": "logs"}`)
    == "a surprise on day 3 is for logs, which isn't a drive"
  a = `{"day": 3, "drive_fails": "a"}`
  b = `{"day": 3, "drive_fails": "b"}`
  expect surprise_refusal("{b}, {a}, {b}") == "two surprises on day 3 are for drive b"
  expect parse(with_surprises("{b}, {b.replace("3", "36500")}, {a}")).surprises
    == Map.of_pairs([(3, [:drive_fails(1), :drive_fails(0)]), (36_500, [:drive_fails(1)])])
}

test "a load change needs a group that exists and a rate in range, once a day" {
  logs = `{"day": 3, "group": "logs", "writes_gb_per_day": 0.5}`
  expect surprise_refusal(logs.replace("logs", "a"))
    == "a surprise on day 3 is for a, which isn't a group"
  expect surprise_refusal(logs.replace("0.5", each("-1", "0.0001", "1000000.001")))
    .contains("surprises[0].writes_gb_per_day")
  expect surprise_refusal("{logs}, {logs.replace("0.5", "2")}")
    == "two surprises on day 3 are for group logs"
}

test "a group and a drive with the same name can each have a surprise on one day" {
  entries = `{"day": 3, "drive_fails": "a"}, {"day": 3, "group": "a", "writes_gb_per_day": 0.5}`
  expect parse(with_surprises(entries).replace("photos", "a")).surprises
    == Map.of_pairs([(3, [:drive_fails(0), :load_changes(1, 500)])])
}
