import ./fleet { Crew }
import ./runs { after_days, has_moved, shortfall_of }
import ./samples { even_fleet, lossy }
import ./surprise { Surprise }

fn expect_move_despite_failures(seed: u32) {
  var rng = random.new(seed)
  var ids: List<DriveId> = List.filled_by(2 * rng.between(3, 8), id => id)
  rng.shuffle(edit ids)
  paired = samples.idle_pairs(ids)

  // Group 1's drives are sound. Each later group has lost one or both, and may be at risk itself.
  changed_on = rng.between(1, 5)
  var dated: List<(Day, Surprise)> = [(changed_on, :load_changes(0, 500))]
  for id in 2..paired.groups.size {
    dated.push((changed_on, :load_changes(id, rng.below(2) * 10)))
    for drive in rng.sample(paired.groups[id].first_holders, rng.between(1, 2)) {
      dated.push((rng.below(changed_on), :drive_fails(drive)))
    }
  }

  expect has_moved(after_days(changed_on + 7, paired, surprises: dated), 0)
}

test "failed drives, however many, don't hold up an exchange that needs none of them" (seed: u32) {
  expect_move_despite_failures(seed)
}

test "a dead drive's neighbor learns that it's silent from offers that it only accepted" {
  expect_move_despite_failures(16_648)
}

test "a drive that's stuck in a move with a failed one doesn't hold up other exchanges" {
  // Drive 2 starts to exchange group 1 with drive 4 on day 0, and one of them fails that night.
  var paired = samples.idle_pairs([0, 1, 2, 3, 4, 5, 6, 7])
  paired.groups[1].daily_writes = 10
  for id, size in [50, 30, 30, 40] { paired.groups[id].size = size }  // Nodes prefer small groups.
  paired.hourly_copy = 1
  failed: DriveId = each(2, 4)
  var simulation =
    after_days(1, paired, surprises: [(0, :drive_fails(failed)), (1, :load_changes(0, 500))])
  expect simulation.nodes[2].move()?.partner == 4
  simulation.run(7)
  expect has_moved(simulation, 0)
}

test "a copy that has gone to a silent drive, unreported, doesn't hold up other exchanges" {
  // Node 0 hasn't heard that drive 3 has group 1, and never will.
  var bench = Bench(samples.idle_pairs([0, 1, 2, 3, 4, 5]))
  bench.fleet.groups[0].daily_writes = 500
  bench.nodes[0].readings[3].groups = []
  for now in 0..4 * 24 {
    for id in [0, 2, 4, 5] { bench.tick(id, now) }
    bench.deliver_except(envelope => envelope.to == 3)
  }

  expect bench.out.events.has(:withdrew(:lost_track))
  expect bench.holders(0) == [1, 4]
}

test "a drive that was silent takes part again once it's back" {
  var paired = samples.idle_pairs([0, 1, 2, 3])
  paired.crew = Crew { first_visit_day: 10, every_days: 90, drives_per_visit: 1 }
  failed: DriveId = each(2, 3)
  var simulation =
    after_days(10, paired, surprises: [(0, :drive_fails(failed)), (1, :load_changes(0, 500))])
  expect not has_moved(simulation, 0)
  simulation.run(2)
  expect has_moved(simulation, 0)
}

test "a network that loses most messages doesn't make every drive seem dead" (seed: u32) {
  expect shortfall_of(after_days(90, even_fleet(), lossy(70), seed)) == 0
}
