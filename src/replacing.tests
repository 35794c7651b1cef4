import ./fleet { Crew, DriveSpec }
import ./runs { after_days, approvals_in, failures_in, losses_in, replacements_in }
import ./samples { Gap, calm, fast_wearing_fleet, fleet_of, group, stormy }

test "the crew keeps the calendar, so no drive wears out" {
  mirror = fleet_of(2, [group(10, 4000, [0, 1])])  // Both would wear out on day 24.
  simulation = after_days(25, mirror)
  expect replacements_in(simulation) == [(10, 0), (20, 1)]
  expect not simulation.log.any(entry => entry.happening is :wore_out)
  expect simulation.wear_of(0)
    == [Wear { workload: 10 * 4000 }, Wear { workload: 15 * 4000, rebuilt: 10 }]
}

test "a node's wear has every drive that it has had" {
  simulation = after_days(65, fleet_of(1, [group(10, 4000, [0])]))
  expect simulation.wear_of(0) == [
    Wear { workload: 20 * 4000 },
    Wear { workload: 20 * 4000, rebuilt: 10 },
    Wear { workload: 20 * 4000, rebuilt: 10 },
    Wear { workload: 5 * 4000, rebuilt: 10 },
  ]
}

test "the crew allows for the writes that a replica takes until it has left" {
  // Drive 0 takes three weeks to give away its busy replica, and so won't last until day 30.
  var slow = fleet_of(4, [group(1000, 400, [0, 1]), group(10, 100, [0, 1]), group(10, 100, [2, 3])])
  for edit specs in slow.drives { specs.capacity = 2000 }
  for id in [0, 1] { slow.drives[id].written = 86_000 }
  slow.crew = Crew { first_visit_day: 2, every_days: 28, drives_per_visit: 4 }
  slow.separation_days = 28
  slow.hourly_copy = 2
  simulation = after_days(31, slow)
  expect approvals_in(simulation).size == 1 and failures_in(simulation) == []
}

test "replacing a drive in the middle of a move doesn't wear out its partner" {
  // Drive 2 is replaced on day 3. Drive 0 lasts until the next visit if its move ends on day 8.
  var slow =
    fleet_of(4, [group(1000, 800, [0, 1]), group(10, 200, [0, 1]), group(500, 200, [2, 3])])
  for edit specs in slow.drives {
    specs = DriveSpec { ..specs, endurance: 600_000, written: 586_000, capacity: 2000 }
  }

  slow.crew = Crew { first_visit_day: 3, every_days: 14, drives_per_visit: 4 }
  slow.separation_days = 14
  slow.hourly_copy = 5
  simulation = after_days(18, slow)
  expect replacements_in(simulation).has((3, 2)) and failures_in(simulation) == []
}

test "the crew doesn't spend its visits on one busy drive while a dozen others come due" {
  // There are 21 visits by day 200, for twelve old drives and four of the busy ones.
  simulation = after_days(201, samples.one_busy_drive(50, List.filled(12, 200)))
  expect failures_in(simulation) == []
  expect replacements_in(simulation).count(((_, id)) => id == 0) == 4
}

// Whether a crew would be in time if it fitted the busy drive at the last moment, and gave every
// other place to the most urgent of the rest.
fn can_keep_up(crew: Crew, lifespan: Int, wear_outs: [Day]) -> Bool {
  var waiting = wear_outs.sorted().reversed(), busy_until = lifespan, visit = 0
  while waiting.last() is some(most_urgent) {
    if most_urgent < visit { return false }
    var places: Int = crew.drives_per_visit
    if busy_until < visit + crew.every_days {
      busy_until = visit + lifespan
      places -= 1
    }

    waiting.truncate(max(waiting.size - places, 0))
    visit += crew.every_days
  }

  true
}

test "no drive wears out if there's a plain way for the crew to keep up" (seed: u32) {
  var rng = random.new(seed)
  crew = Crew {
    first_visit_day: 0,
    every_days: rng.between(3, 10),
    drives_per_visit: rng.between(1, 3),
  }

  lifespan = rng.between(crew.every_days, 60)
  wear_outs = List.filled_by(rng.between(1, 30), _ => rng.between(70, 100))
  if not can_keep_up(crew, lifespan, wear_outs) { return }

  var simulation =
    Simulation.without_moves(Fleet { ..samples.one_busy_drive(lifespan, wear_outs), crew }, calm)
  promised = simulation.bookings().map(booking => (booking.visit, booking.drive))
  simulation.run(101)
  expect failures_in(simulation) == []

  // The first day's calendar was kept, too.
  for booking in promised { expect replacements_in(simulation).has(booking) }
}

test "a crew with places to spare fits each drive at the last visit that gives it the margin" (
  seed: u32,
  every_days: Gap,
  margin_days: Gap,
) {
  set_time_limit(120s)
  var mixed = fast_wearing_fleet(seed)
  mixed.crew = Crew { first_visit_day: 0, every_days, drives_per_visit: 6, margin_days }
  var simulation = Simulation(mixed, stormy, seed)
  for day in 0..40 {
    var expected = List<DriveId>()
    for id, wear_out in simulation.outlook().wear_outs {
      cant_wait = wear_out is some(last) and last - (day + every_days) < margin_days
      if cant_wait and day % every_days == 0 { expected.push(id) }
    }

    simulation.run(1)
    expect replacements_in(simulation).filter(it => it.0 == day).map(it => it.1).sorted()
      == expected
  }
}

test "a margin of one visit saves the drive whose visit is missed" {
  var lonely = fleet_of(1, [group(10, 4000, [0])])  // It wears out on day 24.
  expect losses_in(after_days(31, lonely, surprises: [(20, :visit_missed)])) == 1
  lonely.crew.margin_days = 10
  expect failures_in(after_days(31, lonely, surprises: [(each(0, 10, 20, 30), :visit_missed)]))
    == []
}
