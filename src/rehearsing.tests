import ./runs { after_days, approvals_in, failures_in, replacements_in, shortfall_of }
import ./samples { even_fleet, fleet_of, group }

test "the crew sees a load change on the morning of its visit" {
  lonely = fleet_of(1, [group(10, 100, [0])])
  simulation = after_days(11, lonely, surprises: [(10, :load_changes(0, 20_000))])
  expect simulation.wear_of(0)
    == [Wear { workload: 10 * 100 }, Wear { workload: 20_000, rebuilt: 10 }]
}

test "nodes stagger again when a load change brings their dates together" {
  var apart = even_fleet()
  apart.groups[0].first_holders = [0, 2]
  apart.groups[1].first_holders = [1, 3]
  apart.groups[1].daily_writes = 200
  for id in [2, 3] { apart.drives[id].written = 20_000 }
  var simulation = after_days(5, apart, surprises: [(5, :load_changes(1, 302))])
  expect shortfall_of(simulation) == 0 and approvals_in(simulation).is_empty()
  simulation.run(5)
  expect shortfall_of(simulation) == 0 and not approvals_in(simulation).is_empty()
}

test "a drive fails after its day's writes, takes no more, and keeps that date" {
  var lonely = fleet_of(1, [group(10, each(0, 100), [0])])
  lonely.crew.first_visit_day = 100
  simulation = after_days(9, lonely, surprises: [(3, :drive_fails(0)), (5, :drive_fails(0))])
  expect simulation.nodes[0].drive.wear == Wear { workload: 4 * lonely.groups[0].daily_writes }
  expect simulation.outlook().wear_outs == [3]
  expect failures_in(simulation) == [Entry { hour: 3 * 24 + 23, drive: 0, happening: :lost(0) }]
}

test "a drive that wears out on the day that it would fail is lost only once" {
  simulation =
    after_days(1, fleet_of(1, [group(10, 100_000, [0])]), surprises: [(0, :drive_fails(0))])
  expect simulation.log.map(entry => entry.happening) == [
    :replaced(calendar.Booking { drive: 0, wears_out: 0, visit: 0 }, Wear {}),
    :wore_out,
    :lost(0),
    :surprised(:drive_fails(0)),
  ]
}

test "the other nodes aren't told that a drive has failed" {
  mirror = fleet_of(2, [group(10, 100, [0, 1])])
  simulation = after_days(2, mirror, surprises: [(0, :drive_fails(1))])
  expect simulation.network.traffic.sent == 3  // Node 1 misses its second report.
}

test "a move waits for a drive that fails, and ends once the crew has come" {
  var slow = even_fleet()
  slow.hourly_copy = 2  // Nodes 0 and 2 take four days over their exchange.
  var simulation = after_days(10, slow, surprises: [(1, :drive_fails(each(0, 2)))])
  expect simulation.nodes[0].drive.has_whole(2) and simulation.nodes[2].drive.has_whole(1)
  expect simulation.exposed_days == 2 * 9
  simulation.run(3)
  expect simulation.nodes[2].drive.has_whole(2) and simulation.nodes[0].drive.has_whole(1)
  expect simulation.exposed_days == 2 * 9 and failures_in(simulation) == []
}

test "after a missed visit, the later ones keep their dates and their size" {
  mirror = fleet_of(2, [group(10, 4000, [0, 1])])  // The crew would fit them on days 10 and 20.
  simulation = after_days(31, mirror, surprises: [(10, :visit_missed)])
  expect replacements_in(simulation) == [(20, 0), (30, 1)]
  expect simulation.log[0]
    == Entry { hour: 10 * 24, drive: none, happening: :surprised(:visit_missed) }
}
