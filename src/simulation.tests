import ./samples { even_fleet, fleet_of, group }
import ./separation

const calm = Faults {
  network: Conditions { lost: 0, repeated: 0, late: 0, max_delay: 1 },
  crashes_per_year: 0,
  max_downtime: 1,
}

const stormy = Faults {
  network: Conditions { lost: 30, repeated: 30, late: 50, max_delay: 72 },
  crashes_per_year: 60,
  max_downtime: 24,
}

fn after_days(days: Days, take fleet: Fleet, faults: Faults, seed: Int = 1) -> Simulation {
  var simulation = Simulation(fleet, faults, seed)
  simulation.run(days)
  simulation
}

fn Simulation.shortfall(self) -> Int { separation.shortfall(@layout(), @fleet.separation_days) }

test "one exchange staggers an even fleet, and then the nodes leave it alone" {
  simulation = after_days(30, even_fleet(), calm)
  expect simulation.layout().wear_outs() == [166, 249, 498, 249]
  expect simulation.log.count(entry => entry.happening is :acted(:proposed(_))) == 2
  expect simulation.log.count(entry => entry.happening is :acted(:approved(_))) == 1
}

test "an even fleet is staggered through crashes and a bad network" (seed: u32) {
  simulation = after_days(90, even_fleet(), stormy, seed)
  expect simulation.log.any(entry => entry.happening is :crashed)
  expect simulation.shortfall() == 0
}

test "nothing moves if no message gets through" {
  cut_off = Faults { ..calm, network: Conditions { ..calm.network, lost: 100 } }
  simulation = after_days(30, even_fleet(), cut_off)
  expect simulation.shortfall() == 400
  expect simulation.nodes.all(each => each.drive.wear == drive.Wear { workload: 30 * 400 })
}

test "a seed repeats its run" {
  log = after_days(20, even_fleet(), stormy, 1).log
  expect after_days(20, even_fleet(), stormy, 1).log == log
  expect after_days(20, even_fleet(), stormy, 2).log != log
}

test "a drive wears out on the day that was forecast, and takes no more writes" {
  var lonely = fleet_of(1, [group(10, 30_000, [0])])
  lonely.crew.first_visit_day = 100
  expect Simulation(lonely, calm, 1).layout().wear_outs() == [3]
  simulation = after_days(9, lonely, calm)
  expect simulation.log[0] == Entry { hour: 3 * 24 + 23, drive: 0, happening: :wore_out }
  expect simulation.layout().wear_outs() == [3]
  expect simulation.nodes[0].drive.wear.total() == 4 * 30_000
}

fn Simulation.replacements(self) -> List<(Day, DriveId)> {
  @log.filter_map(entry => {
    if entry.happening is :replaced(_, _) { some((entry.hour / 24, entry.drive)) } else { none }
  })
}

test "the crew keeps the calendar, so no drive wears out" {
  mirror = fleet_of(2, [group(10, 4000, [0, 1])])  // Both would wear out on day 24.
  simulation = after_days(25, mirror, calm)
  expect simulation.replacements() == [(10, 0), (20, 1)]
  expect not simulation.log.any(entry => entry.happening is :wore_out)
  expect simulation.wear_of(0)
    == [Wear { workload: 10 * 4000 }, Wear { workload: 15 * 4000, rebuilt: 10 }]
}

test "a group is lost if all its drives wear out before the crew comes" {
  var mirror = fleet_of(3, [group(10, 4000, [0, 1]), group(10, 0, [0, 1, 2])])
  mirror.crew.first_visit_day = 30
  mirror.drives[2].capacity = 10
  simulation = after_days(41, mirror, calm)
  expect simulation.log.filter(entry => entry.happening is :lost(_))
    == [Entry { hour: 24 * 24 + 23, drive: 1, happening: :lost(0) }]
  expect simulation.replacements() == [(30, 0), (40, 1)]
  expect simulation.is_running(0) and simulation.is_running(1)
}
