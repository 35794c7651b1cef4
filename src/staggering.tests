// Whole runs, in which the nodes have to spread the dates apart and do no harm by it.
import ./drive { Wear }
import ./fleet { Crew, DriveSpec }
import ./runs { after_days, failures_in, shortfall_of }
import ./samples { Gap, calm, even_fleet, fleet_of, group, lossy, stormy }
import ./simulation { Simulation }

test "one exchange staggers an even fleet, and then the nodes leave it alone" {
  simulation = after_days(30, even_fleet())
  expect simulation.outlook().wear_outs == [166, 249, 498, 249]
  expect simulation.log.count(entry => entry.happening is :acted(:proposed(_))) == 2
  expect simulation.log.count(entry => entry.happening is :acted(:approved(_))) == 1
}

test "an even fleet is staggered through crashes and a bad network" (seed: u32) {
  simulation = after_days(90, even_fleet(), stormy, seed)
  expect simulation.log.any(entry => entry.happening is :crashed)
  expect shortfall_of(simulation) == 0
}

test "nothing moves if no message gets through" {
  simulation = after_days(30, even_fleet(), lossy(100))
  expect shortfall_of(simulation) == 400
  expect simulation.nodes.all(each => each.drive.wear == Wear { workload: 30 * 400 })
}

test "an exchange isn't approved for a gain that its real cost takes away" {
  // Drive 0 could give a small replica for a large one. It would be rid of the small one in hours,
  // but drive 2 would take the large one's writes for three weeks.
  var uneven =
    fleet_of(4, [group(1000, 310, [2, 1]), group(10, 300, [3, 0]), group(10, 355, [0, 2])])
  for id, left in [206_000, 108_000, 207_000, 106_000] {
    uneven.drives[id] = DriveSpec { ..uneven.drives[id], endurance: left, capacity: 2000 }
  }

  uneven.separation_days = 28
  uneven.hourly_copy = 2
  var simulation = Simulation(uneven, calm, 1)
  before = shortfall_of(simulation)
  simulation.run(21)
  expect shortfall_of(simulation) <= before
}

test "an exchange on the day of a visit doesn't count on the crew, who have already gone" {
  // Any exchange brings a drive forward from day 249 to day 166, and the next visit is on day 200.
  var remote = even_fleet()
  remote.crew = Crew { first_visit_day: 0, every_days: 200, drives_per_visit: 4 }
  expect failures_in(after_days(201, remote)) == []
}

test "a stale report of a queue for the crew doesn't excuse wearing out a drive" {
  // Node 0 hasn't heard that drive 3 was replaced this morning. It would seem to shorten the queue
  // by taking drive 1's busy replica, and wear out on day 9.
  var queued =
    fleet_of(4, [group(500, 800, [1, 2]), group(200, 400, [3, 2]), group(1000, 200, [0, 2])])
  for id, left in [8000, 38_000, 67_000, 12_000] {
    queued.drives[id] = DriveSpec {
      ..queued.drives[id],
      endurance: 1_500_000,
      written: 1_500_000 - left,
      capacity: 2000,
    }
  }

  queued.crew.every_days = 14
  queued.separation_days = 14
  queued.hourly_copy = 200
  expect failures_in(after_days(15, queued)) == []
}

// Each drive lasts until the first visit, and a new one for longer than any gap. The crew can fit
// them all at once, so none would wear out if nothing moved.
test "with no faults, moves never wear out a drive that the crew would have reached in time" (
  seed: u32,
  every_days: Gap,
  is_slow: Bool,
) {
  set_time_limit(120s)
  var mixed = samples.aging_fleet(seed)
  mixed.crew = Crew { first_visit_day: Int(seed % 3), every_days, drives_per_visit: 6 }
  mixed.hourly_copy = if is_slow { 1 } else { 120 }
  expect failures_in(after_days(60, mixed)) == []
}

test "with no faults, moves never wear out a replacement that would have lasted" (seed: u32) {
  set_time_limit(120s)
  expect failures_in(after_days(70, samples.barely_lasting_fleet(seed))) == []
}
