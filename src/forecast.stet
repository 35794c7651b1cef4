// When each drive will wear out, if its writes go on as they are.
import ./fleet { Day, DriveId, DriveSpec, Fleet, GroupId, Megabytes }

// A drive as it stands before the writes of `day`. `left` is the endurance that it has left.
pub data Gauge { day: Day, left: Megabytes, daily_writes: Megabytes, room: Megabytes }

// The day whose writes use up the drive, or none if nothing writes to it.
pub fn Gauge.wear_out(self) -> Day? {
  claim (result is none) == (@left > 0 and @daily_writes <= 0)
  claim if @left <= 0 { result == @day }
  claim if @left > 0 and result is some(last) {
    (last - @day) * @daily_writes < @left <= (last - @day + 1) * @daily_writes
  }

  if @left <= 0 { return @day }
  if @daily_writes <= 0 { return none }
  @day + (@left - 1) / @daily_writes
}

// The endurance that's left at the start of `day`, which may be long after the gauge was read.
pub fn Gauge.left_on(self, day: Day) -> Megabytes { @left - (day - @day) * @daily_writes }

// A new drive in this node, once it's filled, still works `days` days after it's fitted.
pub spec fn Gauge.new_drive_lasts(self, specs: DriveSpec, days: Int) -> Bool {
  filled = specs.capacity - @room
  filled < specs.endurance and filled + days * @daily_writes < specs.endurance
}

// A new drive lasts for each number of days up to `lifespan` and no more, or forever if it's none.
spec fn Gauge.has_lifespan(self, specs: DriveSpec, lifespan: Int?) -> Bool {
  (lifespan else 0) >= 0 and every days: Int {
    if days >= 1 {
      @new_drive_lasts(specs, days) == (days <= (lifespan else days))
    }
  }
}

// The days from the fitting of a new drive in this node to its wearing out.
pub fn Gauge.lifespan(self, specs: DriveSpec) -> Int? {
  claim @has_lifespan(specs, result)

  filled = specs.capacity - @room
  Gauge { ..self, day: 0, left: specs.endurance - filled }.wear_out()
}

// What a node knows of a drive before the writes of `day`. It has no write rate, since that always
// comes from the fleet. A drive that's used up takes no more writes, so its reading ends there: it
// has nothing left, and `day` is the day on which it wore out, at any rates.
pub data Reading { day: Day, left: Megabytes, groups: List<GroupId> }

spec fn Reading.is_used_up_on(self, day: Int) -> Bool { @day == day and @left == 0 }

pub spec fn daily_writes_of(fleet: Fleet, groups: [GroupId]) -> Int {
  groups.sum(id => fleet.groups.get(id)?.daily_writes else 0)
}

pub fn Reading.gauge(self, fleet: Fleet, drive: DriveId) -> Gauge {
  claim result.day == @day and result.left == @left
  claim result.daily_writes == daily_writes_of(fleet, @groups)

  daily_writes = @groups.sum(id => fleet.groups[id].daily_writes)
  room = fleet.drives[drive].capacity - fleet.total_size(@groups)
  Gauge { day: @day, left: @left, daily_writes, room }
}

// Charges the reading for the days until `today`, or until the drive is used up if that's sooner.
pub fn Reading.advance(edit self, fleet: Fleet, drive: DriveId, today: Day) {
  claim @groups == old @groups

  // It's charged for just the days between, so the date can only change if the rates do.
  claim if (old self).gauge(fleet, drive).wear_out() is some(last) and last < today {
    @is_used_up_on(last)
  } else {
    @day == today and @left == old @left - (today - old @day) * daily_writes_of(fleet, @groups)
  }

  claim if old @day <= today {
    @gauge(fleet, drive).wear_out() == (old self).gauge(fleet, drive).wear_out()
  }

  gauge = @gauge(fleet, drive)
  last = gauge.wear_out() else today
  @day = min(last, today)
  @left = if last < today { 0 } else { gauge.left_on(today) }
}

// Each drive's reading at the start of a run.
pub fn first_readings(fleet: Fleet) -> List<Reading> {
  List.filled_by(fleet.drives.size, id => {
    drive = fleet.drives[id]
    Reading { day: 0, left: drive.endurance - drive.written, groups: fleet.first_groups(id) }
  })
}

// A picture of the whole fleet: a gauge for each drive, and the drives that hold each group. The
// two agree, in that a gauge has the writes and the data of just the groups that its drive holds.
pub data Layout { gauges: List<Gauge>, holders: List<List<DriveId>> }

pub fn Layout.new(fleet: Fleet, readings: [Reading]) -> Layout {
  claim result.gauges.size == readings.size and result.holders.size == fleet.groups.size
  claim every drive, reading in readings { result.gauges[drive] == reading.gauge(fleet, drive) }

  // A group's holders are just the drives whose readings list it.
  claim every group, drives in result.holders {
    every drive: DriveId {
      drives.has(drive) == (drive < readings.size and readings[drive].groups.has(group))
    }
  }

  var holders = List.filled(fleet.groups.size, List<DriveId>())
  for drive, reading in readings {
    // The holders are right for the drives so far.
    invariant every id, drives in holders {
      every other: DriveId {
        drives.has(other) == (other < drive and readings[other].groups.has(id))
      }
    }

    spec before = holders
    for at, group in reading.groups {
      invariant every id, drives in holders {
        every other: DriveId {
          drives.has(other)
            == (before[id].has(other) or (other == drive and reading.groups[..at].has(id)))
        }
      }

      holders[group].push(drive)
    }
  }

  Layout {
    gauges: List.filled_by(readings.size, drive => readings[drive].gauge(fleet, drive)),
    holders,
  }
}

pub fn Layout.wear_outs(self) -> List<Day?> {
  claim result.size == @gauges.size
  claim every drive, gauge in @gauges { result[drive] == gauge.wear_out() }

  @gauges.map(gauge => gauge.wear_out())
}

pub fn Layout.lifespans(self, fleet: Fleet) -> List<Int?> {
  claim every id, gauge in @gauges { gauge.has_lifespan(fleet.drives[id], result[id]) }

  List.filled_by(@gauges.size, id => @gauges[id].lifespan(fleet.drives[id]))
}

// The nodes whose new drives wear out before the crew is back, with the days that they last:
// shortest first, and then in the file's order.
pub fn Layout.short_lived(self, fleet: Fleet) -> List<(Int, DriveId)> {
  require @gauges.size == fleet.drives.size

  // A node is listed once if a new drive in it doesn't last for the time between visits.
  claim every id, gauge in @gauges {
    lasts = gauge.new_drive_lasts(fleet.drives[id], fleet.crew.every_days)
    result.count(each => each.1 == id) == if lasts { 0 } else { 1 }
  }

  // A new drive wears out on just the day that's given.
  claim every (days, id) in result {
    id < @gauges.size
      and (days == 0 or @gauges[id].new_drive_lasts(fleet.drives[id], days))
      and not @gauges[id].new_drive_lasts(fleet.drives[id], days + 1)
  }

  claim result.is_sorted()

  var found = List<(Int, DriveId)>()
  for id, gauge in @gauges {
    days = gauge.lifespan(fleet.drives[id]) else continue
    if fleet.crew.is_too_seldom_for(days) { found.push((days, id)) }
  }

  found.sort()
  found
}
