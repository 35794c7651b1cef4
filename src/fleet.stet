// What the operator says about the hardware, the data and the crew. Every node knows it. Only the
// write rates change in a run, and it always has those that are in force.
import time

// Amounts of data are in megabytes. Every input is a whole number of them, so no count is rounded.
pub type Megabytes = Int

// Days and hours are counted from the start of the run.
pub type Day = Int
pub type Hour = Int
pub type HourOfDay = Int where 0 <= it < hours_per_day

pub const hours_per_day = 24

pub fn day_of(hour: Hour) -> Day {
  claim if hour >= 0 { result * 24 <= hour < (result + 1) * 24 }

  hour / hours_per_day
}

pub fn hour_of_day(hour: Hour) -> HourOfDay { hour % hours_per_day }

pub fn start_of(day: Day) -> Hour { day * hours_per_day }

// Positions in `Fleet.drives` and `Fleet.groups`. A node has one drive, and goes by its id.
pub type DriveId = Size
pub type GroupId = Size

pub type Interval = Int where 1 <= it <= 3650
pub type Days = Int where 0 <= it <= 36_500
pub type DrivesPerVisit = Int where 1 <= it <= 100_000

pub data DriveSpec { name: Text, endurance: Megabytes, written: Megabytes, capacity: Megabytes }
  where capacity > 0

// A set of records that's stored whole on several drives. Each copy takes all of its writes.
pub data Group {
  name: Text,
  size: Megabytes,
  daily_writes: Megabytes,
  first_holders: List<DriveId>,
} where size > 0 and daily_writes >= 0

// A group has to keep as many copies as it starts with.
pub fn Group.copies(self) -> Int { @first_holders.size }

// The people who fit drives. They come at the start of a day.
pub data Crew {
  first_visit_day: Days,
  every_days: Interval,
  drives_per_visit: DrivesPerVisit,
  margin_days: Days = 0,  // how long before it wears out a drive should be replaced
}

// Whether a new drive that lasts for `lifespan` days wears out before the crew is back.
pub fn Crew.is_too_seldom_for(self, lifespan: Int) -> Bool { lifespan < @every_days }

pub data Fleet {
  start: time.Date,
  drives: List<DriveSpec>,
  groups: List<Group>,
  crew: Crew,
  separation_days: Interval,
  hourly_copy: Megabytes,
} where hourly_copy > 0

pub fn Fleet.first_groups(self, drive: DriveId) -> List<GroupId> {
  var held = List<GroupId>()
  for id, group in @groups {
    if group.first_holders.has(drive) { held.push(id) }
  }

  held
}

pub fn Fleet.total_size(self, groups: [GroupId]) -> Megabytes { groups.sum(id => @groups[id].size) }
