import ./runs { after_days, failures_in, replacements_in }
import ./samples { calm, even_fleet, fleet_of, group }

// Uses up all but `left` of a drive's endurance, as no forecast could have foreseen.
fn Simulation.wear_down(edit self, id: DriveId, left: Int) {
  @nodes[id].take_writes(@nodes[id].drive.left() - left, false)
  @notice_wear(id)
}

test "a drive wears out on the day that was forecast, and takes no more writes" {
  var lonely = fleet_of(1, [group(10, 30_000, [0])])
  lonely.crew.first_visit_day = 100
  expect Simulation(lonely, calm, 1).outlook().wear_outs == [3]
  simulation = after_days(9, lonely)
  expect simulation.log[0] == Entry { hour: 3 * 24 + 23, drive: 0, happening: :wore_out }
  expect simulation.outlook().wear_outs == [3]
  expect simulation.nodes[0].drive.wear.total() == 4 * 30_000
}

test "a group is lost if all its drives wear out before the crew comes" {
  var mirror = fleet_of(3, [group(10, 4000, [0, 1]), group(10, 0, [0, 1, 2])])
  mirror.crew.first_visit_day = 30
  mirror.drives[2].capacity = 10
  simulation = after_days(41, mirror)
  expect simulation.log.filter(entry => entry.happening is :lost(_))
    == [Entry { hour: 24 * 24 + 23, drive: 1, happening: :lost(0) }]
  expect replacements_in(simulation) == [(30, 0), (40, 1)]
  expect simulation.is_running(0) and simulation.is_running(1)
}

test "a replacement that's used up by being filled is logged as worn out" {
  var flimsy = fleet_of(1, [group(10, 10, [0])])
  flimsy.drives[0].endurance = 10
  var simulation = Simulation(flimsy, calm, 1)
  simulation.run_audited(1)
  expect failures_in(simulation) == [
    Entry { hour: 0, drive: 0, happening: :wore_out },
    Entry { hour: 0, drive: 0, happening: :lost(0) },
  ]
}

test "a group is exposed if it needs two copies or more, and fewer than two work" {
  groups = [group(10, 0, [0]), group(10, 0, [0, 1]), group(10, 0, [0, 1, 2])]
  var simulation = Simulation.without_moves(fleet_of(3, groups), calm)
  simulation.force_crash(2)  // Its drive still works.
  simulation.run(1)
  expect simulation.exposed_days == 0
  simulation.wear_down(0, left: 0)
  simulation.run(2)
  expect simulation.exposed_days == 2
  simulation.wear_down(1, left: 0)
  simulation.run(3)
  expect simulation.exposed_days == 2 + 2 * 3
}

// In the rest of these tests node 0 sends group 2 to node 2, in five chunks of 40 MB from hour 1.
test "a chunk that wears a drive out stops its node in that hour" {
  var simulation = Simulation(even_fleet(), calm, 1)
  simulation.run_hours(2)
  simulation.wear_down(2, left: 40)
  simulation.run_hours(10)
  expect failures_in(simulation) == [Entry { hour: 2, drive: 2, happening: :wore_out }]
  expect simulation.nodes[2].drive.wear.copied == 80
  expect simulation.nodes[0].drive.has_whole(2)
}

test "a discard is logged as a loss if the other copies have worn out since the receipt" {
  var simulation = Simulation(even_fleet(), calm, 1)
  simulation.run_hours(5)
  simulation.begin_hour()
  while not simulation.nodes[2].drive.has_whole(2) { expect simulation.deliver_one() }
  for id in [1, 2] { simulation.wear_down(id, left: 0) }
  expect not simulation.log.any(entry => entry.happening is :lost(_))

  while simulation.deliver_one() {}
  expect simulation.log.last_items(2) == [
    Entry { hour: 5, drive: 0, happening: :acted(:discarded(2)) },
    Entry { hour: 5, drive: 0, happening: :lost(2) },
  ]
}

test "a group's loss isn't logged again when a drive with part of a copy wears out" {
  var simulation = Simulation(even_fleet(), calm, 1)
  simulation.run_hours(2)
  for id in 0..3 { simulation.wear_down(id, left: 0) }
  expect failures_in(simulation).map(entry => entry.happening)
    == [:wore_out, :wore_out, :lost(0), :lost(2), :wore_out]
}

test "once the new copy is whole, the writes to the old one are the extra ones" {
  var simulation = Simulation(even_fleet(), calm, 1)
  simulation.run_hours(5)
  simulation.begin_hour()
  while not simulation.nodes[2].drive.has_whole(2) { expect simulation.deliver_one() }
  simulation.force_crash(0)  // It misses the receipt.
  simulation.run_hours(19)
  expect simulation.nodes.map(each => each.drive.wear.doubled) == [100, 0, 0, 0]
}

test "part of a copy doesn't keep a group from being exposed" {
  var simulation = Simulation(even_fleet(), calm, 1)
  simulation.run_hours(2)
  simulation.wear_down(0, left: 0)  // Drive 2 has 40 MB of group 2, and gets no more.
  simulation.run_hours(22)
  expect simulation.exposed_days == 2
}
