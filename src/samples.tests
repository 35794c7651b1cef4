// The fleets, faults and ranges that the other tests share.
import random
import time
import ./fleet { Crew, Day, DriveId, DriveSpec, Fleet, Group, Interval }
import ./network { Conditions }
import ./simulation { Faults }
import ./surprise { Surprise, Surprises }

// Ranges for generated inputs.
pub type Few = Int where 1 <= it <= 4
pub type Soon = Int where 0 <= it <= 40
pub type Gap = Int where 1 <= it <= 30

pub const calm = Faults {
  network: Conditions { lost: 0, repeated: 0, late: 0, max_delay: 1 },
  crashes_per_year: 0,
  max_downtime: 1,
}

pub const rough = Faults {
  network: Conditions { lost: 10, repeated: 10, late: 10, max_delay: 12 },
  crashes_per_year: 60,
  max_downtime: 6,
}

pub const stormy = Faults {
  network: Conditions { lost: 30, repeated: 30, late: 50, max_delay: 72 },
  crashes_per_year: 60,
  max_downtime: 24,
}

// The only fault is that this share of the messages is lost.
pub fn lossy(lost: network.Percent) -> Faults {
  Faults { ..calm, network: Conditions { ..calm.network, lost } }
}

pub fn group(size: Int, daily_writes: Int, take on: List<DriveId>) -> Group {
  Group { name: "group", size, daily_writes, first_holders: on }
}

// New drives that each survive 100,000 MB and hold 1,000. The crew fits one every ten days.
pub fn fleet_of(drive_count: Size, take groups: List<Group>) -> Fleet {
  Fleet {
    start: time.Date.of(2027, 1, 1) else panic("that's a date"),
    drives: List.filled_by(drive_count, id => {
      DriveSpec { name: "d{id}", endurance: 100_000, written: 0, capacity: 1000 }
    }),
    groups,
    crew: Crew { first_visit_day: 0, every_days: 10, drives_per_visit: 1 },
    separation_days: 10,
    hourly_copy: 40,
  }
}

// Two mirrored pairs. Each drive has a busy group and a quiet one, and all wear out on day 249.
pub fn even_fleet() -> Fleet {
  fleet_of(4, [
    group(100, 300, [0, 1]),
    group(100, 300, [2, 3]),
    group(200, 100, [0, 1]),
    group(200, 100, [2, 3]),
  ])
}

// Drive 0 lasts for `lifespan` days, as each of its replacements will. The others are old, wear out
// on the given days, and have replacements that last for years. There's no room to move anything.
pub fn one_busy_drive(lifespan: Int, wear_outs: [Day]) -> Fleet {
  count = wear_outs.size + 1
  var mixed = fleet_of(count, List.filled_by(count, id => group(1, 50, [id])))
  for edit specs in mixed.drives { specs.capacity = 1 }
  mixed.drives[0].endurance = 50 * (lifespan + 1)
  for at, day in wear_outs { mixed.drives[at + 1].written = 100_000 - 50 * (day + 1) }
  mixed
}

// Three to six drives with two or three copies of each group. Their wear-out days tend to be close.
pub fn random_fleet(seed: u32) -> Fleet {
  var rng = random.new(seed)
  ids: List<DriveId> = List.filled_by(rng.between(3, 6), id => id)
  groups = List.filled_by(rng.between(3, 8), _ => {
    group(rng.between(1, 120), rng.below(5) * 60, rng.sample(ids, rng.between(2, 3)))
  })

  var mixed = fleet_of(ids.size, groups)
  mixed.separation_days = 60
  for id, edit each in mixed.groups { each.name = "g{id}" }
  for edit drive in mixed.drives { drive.written = rng.below(5000) }
  mixed
}

// Wears each drive down until it has about a month left.
fn aged(take fleet: Fleet, take rng: random.Rng) -> Fleet {
  for id in 0..fleet.drives.size {
    daily_writes = fleet.first_groups(id).sum(held => fleet.groups[held].daily_writes)
    fleet.drives[id].written = 100_000 - rng.between(1, 500) - rng.between(20, 40) * daily_writes
  }

  fleet
}

// Each drive has about a month left, and a new one lasts for at least 50 days.
pub fn aging_fleet(seed: u32) -> Fleet { aged(random_fleet(seed), random.stream(seed, 1)) }

// All groups are busy, and a copy takes anything from an hour to ten days.
pub fn slow_fleet(seed: u32) -> Fleet {
  var rng = random.stream(seed, 1), mixed = random_fleet(seed)
  for edit each in mixed.groups {
    each.size = rng.between(1, 240)
    each.daily_writes = rng.between(100, 140)
  }

  for edit specs in mixed.drives { specs.capacity = 2000 }
  mixed.hourly_copy = 1
  mixed
}

// A slow fleet whose drives have about a month left. The crew first comes on day 15.
pub fn aging_slow_fleet(seed: u32) -> Fleet {
  crew = Crew { first_visit_day: 15, every_days: 10, drives_per_visit: 6 }
  Fleet { ..aged(slow_fleet(seed), random.stream(seed, 3)), crew }
}

// From day 1 each group takes up to twenty times its writes, which can overtake a slow move.
pub fn sudden_rush(seed: u32, fleet: Fleet) -> Surprises {
  var rng = random.stream(seed, 2)
  Map.of_pairs([
    (
      1,
      List.filled_by(fleet.groups.size, id => {
        Surprise.load_changes(id, rng.below(21) * fleet.groups[id].daily_writes)
      }),
    ),
  ])
}

// The drives last a few weeks, copies take days, and the crew comes often but can't always keep up.
pub fn fast_wearing_fleet(seed: u32) -> Fleet {
  var mixed = random_fleet(seed)
  mixed.crew.every_days = 1 + Int(seed % 5)
  mixed.separation_days = 10
  mixed.hourly_copy = 3
  for edit specs in mixed.drives { specs.endurance = 8000 }
  mixed
}

// Fast-wearing drives with little room to spare, and groups that have from one copy to four.
pub fn cramped_fleet(seed: u32) -> Fleet {
  var rng = random.stream(seed, 1), mixed = fast_wearing_fleet(seed)
  ids: List<DriveId> = List.filled_by(mixed.drives.size, id => id)
  for edit each in mixed.groups {
    each.first_holders = rng.sample(ids, rng.between(1, min(4, ids.size)))
  }

  for id in ids {
    mixed.drives[id].capacity = mixed.total_size(mixed.first_groups(id)) + rng.between(1, 120)
  }

  mixed.crew.first_visit_day = rng.below(20)
  mixed.crew.drives_per_visit = rng.between(1, 3)
  mixed
}

// A cramped fleet with a crew that may come too seldom to save its data.
pub fn neglected_fleet(seed: u32, every_days: Interval) -> Fleet {
  var mixed = cramped_fleet(seed)
  mixed.crew.every_days = every_days
  mixed
}

// Every drive is due within two months, and the crew can only reach one of them in time. A new
// drive lasts for years, and a copy takes an hour.
pub fn backlogged_fleet(seed: u32) -> Fleet {
  var rng = random.new(seed)
  ids: List<DriveId> = List.filled_by(rng.between(3, 4), id => id)
  groups = List.filled_by(rng.between(3, 5), _ => {
    group(10, rng.between(1, 4) * 50, rng.sample(ids, 2))
  })

  var mixed = fleet_of(ids.size, groups)
  mixed.crew = Crew { first_visit_day: 10, every_days: 60, drives_per_visit: 1 }
  mixed.separation_days = 60
  for id in ids {
    daily_writes = mixed.first_groups(id).sum(held => groups[held].daily_writes)
    mixed.drives[id].endurance = 1_000_000
    mixed.drives[id].written = 1_000_000 - 1 - rng.between(15, 60) * daily_writes
  }

  mixed
}

// Each node's drives, old or new, last from one visit to the next, but some only just. The crew can
// fit them all at once.
pub fn barely_lasting_fleet(seed: u32) -> Fleet {
  var rng = random.stream(seed, 1), mixed = random_fleet(seed)
  mixed.crew = Crew { first_visit_day: 0, every_days: rng.between(10, 20), drives_per_visit: 6 }
  for id in 0..mixed.drives.size {
    held = mixed.first_groups(id)
    days = mixed.crew.every_days + rng.below(30)
    writes = days * held.sum(each => mixed.groups[each].daily_writes)
    mixed.drives[id].endurance = mixed.total_size(held) + writes + 1
    mixed.drives[id].written = 0
  }

  mixed
}

// Group i is idle, and is on the ith pair of `ids`. The crew first comes on day 90. Group 0's
// drives would last for 20 days at 500 MB a day, and the others for years.
pub fn idle_pairs(ids: [DriveId]) -> Fleet {
  groups = List.filled_by(ids.size / 2, i => group(10, 0, [ids[2 * i], ids[2 * i + 1]]))
  var paired = fleet_of(ids.size, groups)
  paired.crew = Crew { first_visit_day: 90, every_days: 90, drives_per_visit: 100 }
  for at, id in ids {
    paired.drives[id].endurance = 1_000_000
    paired.drives[id].written = if at < 2 { 990_000 } else { at / 2 * 10_000 }
  }

  paired
}

// Why a pair of drives can't take a busy group, though that would clear its risk.
pub type Flaw = worn | short_lived | behind_in_queue

// Group 0 is busy, and only group 2's drives can take it. Those of group 1 have the flaw, and also
// have `count` more idle groups, which are smaller and so seem better to exchange.
pub fn decoy_fleet(ids: [DriveId], flaw: Flaw, count: Size) -> Fleet {
  var paired = idle_pairs(ids)
  paired.groups[0].daily_writes = 500
  for id in ids[6..] { paired.drives[id].capacity = 10 }
  paired.groups.grow_by(count, group(1, 0, [ids[2], ids[3]]))
  for id in ids[2..4] {
    (endurance, left) = match flaw {
      :worn => (1_000_000, 30_000)
      :short_lived => (40_000, 40_000)
      :behind_in_queue => (1_000_000, 46_000)
    }

    paired.drives[id] = DriveSpec {
      ..paired.drives[id],
      endurance,
      written: endurance - left,
      capacity: 10_000,
    }
  }

  match flaw {
    :worn => {}
    :short_lived => paired.crew.first_visit_day = 1
    :behind_in_queue => {
      // Another drive needs the one place on day 90, so the partner would wait until day 180.
      paired.crew.drives_per_visit = 1
      for id in ids[..2] { paired.drives[id].written = 800_000 }
      paired.groups[3].daily_writes = 500
      paired.drives[ids[6]].written = 955_000
    }
  }

  paired
}

// Surprises of every kind for the first `days`. About one day in three has a load change.
pub fn random_surprises(seed: u32, fleet: Fleet, days: Int) -> Surprises {
  var rng = random.stream(seed, 2), surprises: Surprises = Map()
  for day in 0..days {
    var today = List<Surprise>()
    for id in 0..fleet.groups.size {
      if rng.below(15) == 0 { today.push(:load_changes(id, rng.below(5) * 70)) }
    }

    for id in 0..fleet.drives.size {
      if rng.below(40) == 0 { today.push(:drive_fails(id)) }
    }

    since_first = day - fleet.crew.first_visit_day
    is_due = since_first >= 0 and since_first % fleet.crew.every_days == 0
    if is_due and rng.below(4) == 0 { today.push(:visit_missed) }
    rng.shuffle(edit today)
    surprises[day] = today
  }

  surprises
}
