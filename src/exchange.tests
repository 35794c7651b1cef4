import ./forecast
import ./samples { even_fleet, fleet_of, group }

fn between(drive: DriveId, gives: GroupId, partner: DriveId, gets: GroupId) -> Exchange {
  Exchange { proposer: Side { drive, gives }, partner: Side { drive: partner, gives: gets } }
}

fn first_layout(fleet: Fleet) -> Layout { Layout(fleet, forecast.first_readings(fleet)) }

fn approve_at_start(fleet: Fleet, exchange: Exchange) -> Approval {
  approve(fleet, first_layout(fleet), exchange, 0, 0)
}

const busy_for_quiet = between(0, 0, 2, 3)

test "a busy replica is exchanged for a quiet one" {
  approval = approve_at_start(even_fleet(), busy_for_quiet)
  expect approval.shortfall_before == 400 and approval.shortfall_after == 0
}

test "the forecast charges for the copy, for doubled writes and for the days since a report" {
  var slow = even_fleet()
  slow.hourly_copy = 4  // The 200 MB replica takes three days.
  after = layout_after(slow, first_layout(slow), busy_for_quiet, 10)
  expect after.gauges[0]
    == Gauge { day: 10, left: 96_000 - 200 - 3 * 300, daily_writes: 200, room: 600 }
  expect after.gauges[2]
    == Gauge { day: 10, left: 96_000 - 100 - 3 * 100, daily_writes: 600, room: 800 }
  expect after.holders == [[2, 1], [2, 3], [0, 1], [0, 3]]
}

// Drives 0 and 1 share a group and wear out together. Drive 2 offers a slightly quieter replica.
fn marginal_fleet(size: Int) -> Fleet {
  fleet_of(3, [
    group(10, 100, [0, 1]),
    group(10, 100, [0]),
    group(10, 100, [1]),
    group(size, 99, [2]),
  ])
}

test "an exchange is refused if its own wear cancels the gain" {
  expect approve_at_start(marginal_fleet(10), between(0, 1, 2, 3)) succeeds
  expect approve_at_start(marginal_fleet(450), between(0, 1, 2, 3)) fails :no_gain
}

test "an exchange is refused if its only gain is from doubled writes that may not happen" {
  // The extra megabyte a day doesn't change drive 0's date, but a day of doubled writes does.
  nudged = fleet_of(3, [
    group(10, 700, [0, 1]),
    group(10, 9001, [2]),
    group(10, 9000, [0]),
    group(10, 9000, [1]),
  ])
  layout = first_layout(nudged)
  trade = between(0, 2, 2, 1)
  expect shortfall(layout_after(nudged, layout, trade, 0), 10) < shortfall(layout, 10)
  expect approve_at_start(nudged, trade) fails :no_gain
}

test "an exchange is refused if its only gain is the wear of copying" {
  var nearly_worn =
    fleet_of(3, [group(10, 99, [0, 1]), group(800, 1, [2]), group(10, 2, [0]), group(10, 2, [1])])
  for id in 0..2 { nearly_worn.drives[id].written = 98_950 }
  layout = first_layout(nearly_worn)
  trade = between(0, 2, 2, 1)
  expect shortfall(layout_after(nearly_worn, layout, trade, 0, :copy_only), 10)
    < shortfall(layout, 10)
  expect approve_at_start(nearly_worn, trade) fails :no_gain
}

test "an exchange can't put a safe group at risk, whatever it gains for others" {
  // Drive 2 would go from day 249 to day 166, where drive 4 is.
  var crowded = fleet_of(5, even_fleet().groups + [group(10, 0, [2, 4]), group(10, 600, [4])])
  layout = first_layout(crowded)
  expect shortfall(layout_after(crowded, layout, busy_for_quiet, 0), 10) < shortfall(layout, 10)
  expect approve_at_start(crowded, busy_for_quiet) fails :endangers_group
  crowded.groups[5].daily_writes = 700
  expect approve_at_start(crowded, busy_for_quiet) succeeds
}

test "an exchange is refused if the replicas are misplaced or equally busy" {
  expect approve_at_start(even_fleet(), between(0, 0, 1, 2)) fails :misplaced
  expect approve_at_start(even_fleet(), between(0, 1, 2, 2)) fails :misplaced
  expect approve_at_start(even_fleet(), between(0, 0, 0, 2)) fails :misplaced
  expect approve_at_start(even_fleet(), between(0, 0, 2, 1)) fails :equally_busy
}

test "a drive needs room for the new replica while it still has the old one" {
  var tight = even_fleet()
  tight.drives[0].capacity = 500
  expect approve_at_start(tight, busy_for_quiet) succeeds
  tight.drives[0].capacity = 499
  expect approve_at_start(tight, busy_for_quiet) fails :no_room
}

test "a drive has to outlast the move" {
  var worn = even_fleet()
  worn.drives[2].written = 99_500
  expect approve_at_start(worn, busy_for_quiet) fails :too_worn
}

test "either drive may wear out on the day after the move, but no sooner" {
  // Drive 2 pays 100 MB for the copy and 100 for a day's doubled writes, and then takes 600 a day.
  trade = each(busy_for_quiet, between(2, 3, 0, 0))
  var worn = even_fleet()
  worn.crew.first_visit_day = 1
  worn.drives[2].written = 100_000 - 801
  expect approve_at_start(worn, trade) succeeds
  worn.drives[2].written = 100_000 - 800
  expect approve_at_start(worn, trade) fails :too_worn
}

test "an exchange can't make a drive wear out before the crew can come" {
  var remote = even_fleet()
  remote.crew = fleet.Crew { first_visit_day: 166, every_days: 10, drives_per_visit: 1 }
  expect approve_at_start(remote, busy_for_quiet) succeeds
  remote.crew.first_visit_day = 167
  expect approve_at_start(remote, busy_for_quiet) fails :overloads_crew
}

// Drives that have this much endurance left. The crew fits one every ten days.
fn worn_fleet(first_visit_day: fleet.Days, left: [Megabytes], take groups: List<Group>) -> Fleet {
  var worn = fleet_of(left.size, groups)
  worn.crew.first_visit_day = first_visit_day
  for id, edit specs in worn.drives { specs.written = specs.endurance - left[id] }
  worn
}

test "an exchange is refused if it would lose another group at its planned cost alone" {
  // With a day of doubled writes, drive 2 wears out first, and takes drive 1's place on day 5.
  groups: List<Group> = [group(10, 300, [1, 2]), group(10, 300, [1]), group(10, 400, [0])]
  worn = worn_fleet(5, [4900, 3700, 2600], groups)
  expect approve_at_start(worn, between(0, 2, 2, 0)) fails :loses_groups
}

test "an exchange is refused if it would lose another group at its expected cost alone" {
  // With no doubled writes, drive 0 outlasts drive 1, and gives up its place on day 15.
  groups: List<Group> = [group(10, 100, [2]), group(10, 300, [2]), group(10, 400, [0, 1])]
  worn = worn_fleet(5, [5300, 6600, 6100], groups)
  expect approve_at_start(worn, between(0, 2, 2, 1)) fails :loses_groups
}

test "a visit on the day of an exchange can't save a group" {
  // Drive 1 would wear out on day 18, and drive 0 needs the place on day 10.
  groups: List<Group> = [group(10, 100, [1, 2]), group(10, 300, [0]), group(10, 100, [1])]
  worn = worn_fleet(0, [1900, 7400, 3900], groups)
  expect approve_at_start(worn, between(0, 1, 1, 0)) fails :loses_groups
}

test "a group can't be saved by a place that's kept for a later drive" {
  groups: List<Group> = [group(10, 200, [1, 2]), group(10, 200, [0]), group(10, 100, [0])]
  var worn = worn_fleet(0, [4600, 4100, 4700], groups)
  expect approve_at_start(worn, between(0, 2, 1, 0)) succeeds

  // Drive 0's replacements would now last for 11 days, and take the places ahead of drive 1.
  worn.drives[0] = fleet.DriveSpec { ..worn.drives[0], endurance: 4600, written: 0 }
  expect approve_at_start(worn, between(0, 2, 1, 0)) fails :loses_groups
}

test "an exchange may leave a drive short of the crew's margin, so long as it isn't late" {
  var remote = even_fleet()  // Drive 2 would go from day 249 to day 166.
  remote.crew = fleet.Crew {
    first_visit_day: 166,
    every_days: 10,
    drives_per_visit: 1,
    margin_days: 14,
  }

  expect approve_at_start(remote, busy_for_quiet) succeeds
  remote.crew.first_visit_day = 167
  expect approve_at_start(remote, busy_for_quiet) fails :overloads_crew
}

test "an exchange is refused if it leaves either node's new drives short of the next visit" {
  // A new drive in node 2 would be filled with 200 MB and take 600 a day, so it lasts 166 days.
  trade = each(busy_for_quiet, between(2, 3, 0, 0))
  var remote = even_fleet()
  remote.crew = fleet.Crew {
    first_visit_day: 1,
    every_days: 166,
    drives_per_visit: 4,
    margin_days: each(0, 14),
  }

  expect approve_at_start(remote, trade) succeeds
  remote.crew.every_days = 167
  expect approve_at_start(remote, trade) fails :short_lived
}

test "a node that's short-lived already may keep the life that it has, but not lose a day of it" {
  // A new drive in node 2 lasts 9 days with the quiet replica, and with a busier one up to 111 MB.
  var brief = fleet_of(3, [group(10, 111, [0, 1]), group(10, 100, [2])])
  brief.crew = fleet.Crew { first_visit_day: 1, every_days: 20, drives_per_visit: 3 }
  brief.drives[2].endurance = 1010
  expect approve_at_start(brief, between(0, 0, 2, 1)) succeeds
  brief.groups[0].daily_writes = 112
  expect approve_at_start(brief, between(0, 0, 2, 1)) fails :short_lived
}

test "of several reasons to refuse, the one that's given doesn't depend on the side" {
  // Node 2 would be short-lived, and its drive would wear out on day 166.
  trade = each(busy_for_quiet, between(2, 3, 0, 0))
  var remote = even_fleet()
  remote.crew = fleet.Crew { first_visit_day: 167, every_days: 167, drives_per_visit: 4 }
  expect approve_at_start(remote, trade) fails :overloads_crew

  var apart = copy remote
  for id in [1, 3] { apart.drives[id].written = 10_000 }
  expect approve_at_start(apart, trade) fails :no_gain

  apart.drives[0].written = 99_500
  expect approve_at_start(apart, trade) fails :too_worn
}
