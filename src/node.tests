// The Bench that the tests of every part share, and what a node makes of the reports that it has.
import ./samples { even_fleet }
import ./simulation { Faults, Simulation }

// Nodes whose messages wait in `out.sent` until a test delivers them.
type Bench { fleet: Fleet, nodes: List<Node>, out: Outbox = Outbox {}, now: Hour = 0 }

fn Bench.new(take fleet: Fleet) -> Bench {
  readings = forecast.first_readings(fleet)
  nodes = List.filled_by(readings.size, id => Node(fleet, id, readings, random.new(id)))
  Bench { fleet, nodes }
}

fn Bench.tick(edit self, id: DriveId, now: Hour) {
  @now = now
  @nodes[id].tick(@fleet, now, edit @out)
}

fn Bench.tick_all(edit self, now: Hour) {
  for id in 0..@nodes.size { @tick(id, now) }
}

fn Bench.deliver(edit self, envelope: Envelope) {
  @nodes[envelope.to].receive(@fleet, envelope.from, envelope.message, @now, edit @out)
}

// Delivers messages in order until there are none, and returns those that `is_held` kept back.
fn Bench.deliver_except(edit self, is_held: fn(Envelope) -> Bool) -> ignorable List<Envelope> {
  var held = List<Envelope>()
  while not @out.sent.is_empty() {
    envelope = @out.sent.remove(0)
    if is_held(envelope) { held.push(envelope) } else { @deliver(envelope) }
  }

  held
}

fn Bench.deliver_all(edit self) { @deliver_except(_ => false) }

fn Bench.change_load(edit self, day: Day, group: GroupId, daily_writes: Megabytes) {
  for edit each in @nodes { each.note_load_change(@fleet, day) }
  @fleet.groups[group].daily_writes = daily_writes
}

fn Bench.movers(self) -> List<DriveId> {
  @nodes.filter_map(node => if node.move() is none { none } else { some(node.id) })
}

fn Bench.is_quiet(self) -> Bool { @nodes.all(node => node.role is :free) }

fn Bench.holders(self, group: GroupId) -> List<DriveId> {
  @nodes.filter_map(node => if node.drive.has_whole(group) { some(node.id) } else { none })
}

// In the even fleet, node 0 proposes to node 2, and nodes 1 and 3 are the witnesses.
fn proposed() -> Bench {
  var bench = Bench(even_fleet())
  bench.tick(0, 0)
  bench
}

test "an overtaken report doesn't replace a newer one" {
  var bench = Bench(even_fleet())
  older = bench.nodes[1].next_report(0)
  bench.nodes[1].drive.write(500, false)
  newer = bench.nodes[1].next_report(0)
  for report in [newer, older] { bench.nodes[0].note_report(1, report, 0) }
  expect bench.nodes[0].readings[1].left == 99_500
}

fn Bench.forecast_of(self, id: DriveId) -> List<Day?> {
  Layout(@fleet, @nodes[id].readings).wear_outs()
}

test "an old reading is charged at each rate for the days that it was in force" {
  var bench = Bench(even_fleet())
  bench.change_load(100, 1, 900)  // Drives 2 and 3 have 60,000 left, and take 1,000 a day.
  expect bench.forecast_of(0) == [249, 249, 159, 159]
  bench.change_load(150, 1, 0)
  expect bench.forecast_of(0) == [249, 249, 249, 249]
}

test "a load change doesn't revive a drive that's forecast to have worn out" {
  var bench = Bench(even_fleet())
  day = each(249, 250, 300)
  for group in [1, 3] { bench.change_load(day, group, 0) }
  expect bench.forecast_of(0)[2] == if day == 249 { none } else { some(249) }
  expect bench.forecast_of(0)[0] == 249
}

test "a report from before a load change isn't charged at the new rate" {
  var bench = Bench(even_fleet())
  late = bench.nodes[2].next_report(0)
  bench.change_load(100, 1, 900)
  bench.nodes[0].note_report(2, late, 100 * 24)
  expect bench.forecast_of(0)[2] == 159
}

test "with no messages and many crashes, every node's forecast follows the loads" (seed: u32) {
  var mixed = samples.fast_wearing_fleet(seed)
  mixed.crew.first_visit_day = 100
  var loads = samples.random_surprises(seed, mixed, 40)
  for _, edit today in loads { today.retain(surprise => surprise is :load_changes(_, _)) }

  faults = Faults { ..samples.lossy(100), crashes_per_year: 100, max_downtime: 200 }
  var run = Simulation(mixed, faults, seed, loads)
  for _ in 0..40 {
    run.run(1)
    for each in run.nodes {
      expect Layout(run.fleet, each.readings).wear_outs() == run.outlook().wear_outs
    }
  }
}
