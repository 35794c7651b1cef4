// Reads the operator's JSON file, and refuses a fleet that couldn't exist.
import json { Json }
import time
import ./calendar
import ./fleet { Crew, Days, DriveId, DriveSpec, DrivesPerVisit, Fleet, Group, GroupId, Interval }
import ./surprise { Surprise, Surprises }

// Both have just enough places that a unit is a megabyte. The limits keep sums inside an Int.
type Terabytes = Decimal(6)
type Gigabytes = Decimal(3)
type Wear = Terabytes where 0 <= it <= 1_000_000
type Amount = Gigabytes where 0 <= it <= 1_000_000
type PositiveAmount = Gigabytes where 0.001 <= it <= 1_000_000

type Name = Text where not it.is_blank(), "can't be blank"

data DriveEntry {
  name: Name,
  endurance_tb: Wear,
  written_tb: Wear = 0,
  capacity_gb: PositiveAmount,
}

data GroupEntry { name: Name, size_gb: PositiveAmount, writes_gb_per_day: Amount, on: List<Text> }

data CrewEntry {
  every_days: Interval,
  drives_per_visit: DrivesPerVisit,
  first_visit_day: Days = 0,
  margin_days: Days = 0,
}

data SurpriseEntry {
  day: Days,
  group: Text?,
  writes_gb_per_day: Amount?,
  drive_fails: Text?,
  visit_missed: Bool?,
}

data FleetFile {
  start: time.Date,
  crew: CrewEntry,
  separation_days: Interval?,
  copy_gb_per_hour: PositiveAmount = 200,
  drives: List<DriveEntry>,
  groups: List<GroupEntry>,
  surprises: List<SurpriseEntry> = [],
}

FleetFile is Json

pub data InvalidFleet { message: Text }

pub data Scenario { fleet: Fleet, surprises: Surprises }

pub fn parse(source: [u8]) -> Scenario {
  file = json.decode_strict<FleetFile>(source) catch e { fail InvalidFleet { message: "{e}" } }
  if file.drives.is_empty() { fail InvalidFleet { message: "there are no drives" } }
  refuse_repeats("drives", file.drives.map(drive => drive.name))
  refuse_repeats("groups", file.groups.map(group => group.name))

  var drive_ids = Map<Text, DriveId>()
  for id, drive in file.drives { drive_ids[drive.name] = id }

  CrewEntry { first_visit_day, every_days, drives_per_visit, margin_days } = file.crew
  parsed = Fleet {
    start: file.start,
    drives: file.drives.map(entry => parse_drive(entry)),
    groups: file.groups.map(entry => parse_group(entry, drive_ids)),
    crew: Crew { first_visit_day, every_days, drives_per_visit, margin_days },
    // With this default, the crew comes at least once between two copies wearing out.
    separation_days: file.separation_days else every_days,
    hourly_copy: file.copy_gb_per_hour.units,
  }

  for id, drive in parsed.drives {
    if parsed.total_size(parsed.first_groups(id)) > drive.capacity {
      fail InvalidFleet { message: "drive {drive.name} hasn't room for its groups" }
    }
  }

  Scenario { fleet: parsed, surprises: parse_surprises(file.surprises, parsed, drive_ids) }
}

fn refuse_repeats(kind: Str, names: [Text]) {
  var seen = Set<Text>()
  for name in names {
    if seen.has(name) { fail InvalidFleet { message: "two {kind} are named {name}" } }
    seen.add(name)
  }
}

fn parse_drive(entry: DriveEntry) -> DriveSpec {
  if entry.written_tb >= entry.endurance_tb {
    fail InvalidFleet { message: "drive {entry.name} has no endurance left" }
  }

  DriveSpec {
    name: entry.name,
    endurance: entry.endurance_tb.units,
    written: entry.written_tb.units,
    capacity: entry.capacity_gb.units,
  }
}

fn parse_group(entry: GroupEntry, drive_ids: Map<Text, DriveId>) -> Group {
  if entry.on.is_empty() {
    fail InvalidFleet { message: "group {entry.name} is on no drive" }
  }

  var first_holders = List<DriveId>()
  for name in entry.on {
    id = drive_ids.get(name)
      else fail InvalidFleet { message: "group {entry.name} is on {name}, which isn't a drive" }
    if first_holders.has(id) {
      fail InvalidFleet { message: "group {entry.name} has two copies on {name}" }
    }

    first_holders.push(id)
  }

  Group {
    name: entry.name,
    size: entry.size_gb.units,
    daily_writes: entry.writes_gb_per_day.units,
    first_holders,
  }
}

fn parse_surprises(
  entries: [SurpriseEntry],
  fleet: Fleet,
  drive_ids: Map<Text, DriveId>,
) -> Surprises {
  var group_ids = Map<Text, GroupId>()
  for id, group in fleet.groups { group_ids[group.name] = id }

  var surprises: Surprises = Map(), seen = Set<(Days, Text)>()
  for entry in entries {
    (surprise, subject) = parse_surprise(entry, fleet.crew, drive_ids, group_ids)
    if seen.has((entry.day, subject)) {
      fail InvalidFleet { message: "two surprises on day {entry.day} are for {subject}" }
    }

    seen.add((entry.day, subject))
    surprises.get_or_insert(entry.day, []).push(surprise)
  }

  surprises
}

// Also returns the words for what the surprise happens to.
fn parse_surprise(
  entry: SurpriseEntry,
  crew: Crew,
  drive_ids: Map<Text, DriveId>,
  group_ids: Map<Text, GroupId>,
) -> (Surprise, Text) {
  this = "a surprise on day {entry.day}"
  match (entry.group, entry.writes_gb_per_day, entry.drive_fails, entry.visit_missed) {
    (some(name), some(rate), none, none) => {
      id = group_ids.get(name)
        else fail InvalidFleet { message: "{this} is for {name}, which isn't a group" }
      (:load_changes(id, rate.units), "group {name}")
    }
    (none, none, some(name), none) => {
      id = drive_ids.get(name)
        else fail InvalidFleet { message: "{this} is for {name}, which isn't a drive" }
      (:drive_fails(id), "drive {name}")
    }
    (none, none, none, some(true)) => {
      if calendar.next_visit(crew, entry.day) != entry.day {
        fail InvalidFleet { message: "{this} misses a visit, but none is due" }
      }

      (:visit_missed, "the visit")
    }
    else => fail InvalidFleet { message: "{this} needs just one of {surprise_forms}" }
  }
}

const surprise_forms = "group with writes_gb_per_day, drive_fails, or visit_missed: true"
