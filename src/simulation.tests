// The helpers that the tests of every part share, then crashes, and then the audited runs.
import ./auditor { Auditor, plainly_exposed, unspent }
import ./observer { Observer }
import ./runs { after_days, replacements_in }
import ./samples { Gap, calm, even_fleet, fast_wearing_fleet, stormy }

// The audit needs these two facts, which the report can't see.
pub fn hour_of(world: Simulation) -> Hour { world.now }
pub fn worn_out_on(world: Simulation, id: DriveId) -> Day? { world.machines[id].worn_out_on }

fn Simulation.run_hours(edit self, hours: Int) {
  for _ in 0..hours {
    @begin_hour()
    while @deliver_one() {}
    @end_hour()
  }
}

// Crashes the node now, and keeps it down for the rest of the test.
fn Simulation.force_crash(edit self, id: DriveId) {
  usual = @faults
  @faults = Faults { ..usual, crashes_per_year: hours_per_year, max_downtime: 1_000_000 }
  @crash_or_restart(id)
  @faults = usual
}

table Weather | faults: Faults {
  calm        | calm
  stormy      | stormy
  echoing     | Faults { ..calm, network: Conditions { lost: 0, repeated: 100, late: 50, max_delay: 500 } }
  crashing    | Faults { ..calm, crashes_per_year: 800, max_downtime: 3 }
}

fn rushed_run(seed: u32, faults: Faults) -> Simulation {
  mixed = samples.aging_slow_fleet(seed)
  Simulation(mixed, faults, seed, samples.sudden_rush(seed, mixed))
}

test "a seed repeats its run" {
  log = after_days(20, even_fleet(), stormy, 1).log
  expect after_days(20, even_fleet(), stormy, 1).log == log
  expect after_days(20, even_fleet(), stormy, 2).log != log
}

test "a crash loses the node's proposal, and its partner is freed after the restart" {
  var simulation = Simulation(even_fleet(), calm, 1)
  simulation.begin_hour()
  while simulation.nodes[2].engaged_in() is none { expect simulation.deliver_one() }
  simulation.force_crash(0)
  expect simulation.nodes[0].engaged_in() is none

  simulation.machines[0].down_until = 5
  while simulation.deliver_one() {}
  simulation.end_hour()
  simulation.run_hours(4)
  expect simulation.nodes[2].engaged_in()?.proposer == 0
  simulation.run_hours(1)
  expect simulation.nodes[2].engaged_in() is none
}

test "a crashed node loses its last chunk, and neither gets nor serves another" {
  var simulation = Simulation(even_fleet(), calm, 1)
  simulation.run_hours(3)
  expect simulation.nodes[2].drive.replica(2).filled == 80
  simulation.force_crash(2)
  simulation.run_hours(10)
  expect simulation.nodes[2].drive.replica(2).filled == 40
  expect simulation.nodes.map(each => each.drive.wear.copied) == [80, 0, 80, 0]
}

test "nodes that are down send nothing, but are charged for the clients' writes" {
  var simulation = Simulation(even_fleet(), calm, 1)
  for id in 0..4 { simulation.force_crash(id) }
  simulation.run(3)
  expect simulation.network.traffic.sent == 0
  expect simulation.nodes.all(each => each.drive.wear == Wear { workload: 3 * 400 })
}

// The forecast takes a move as finished, so no other test would see one that's stuck.
test "once the faults stop, every exchange that was under way ends" (seed: u32, weather: Weather) {
  set_time_limit(120s)
  faulty_hours = 1 + Int(seed % 72)
  var simulation = Simulation(samples.random_fleet(seed), weather.faults, seed)
  simulation.run_hours(faulty_hours)
  simulation.faults = calm
  simulation.network = Network<Envelope>.new(calm.network, random.new(seed))

  // A node is down for a day at most, a proposal lasts for two, and a copy takes three hours.
  simulation.run(4)
  tickets = simulation.nodes.filter_map(each => each.engaged_in())
  expect tickets.all(ticket => ticket.opened >= faulty_hours)
}

// Runs as `run` does, with an audit after every message. Returns the number of approvals.
fn Simulation.run_audited(edit self, days: Days) -> ignorable Int {
  var auditor = Auditor(self)
  var observer = Observer(self, @faults.max_downtime), exposed_days = 0
  for now in 0..days * 24 {
    @begin_hour_audited()
    observer.check(self, now)
    stopped = @nodes.filter(each => observer.is_stopped(each.id))
    loop {
      before = unspent(self)
      if not @deliver_one() { break }
      for id, after in unspent(self) { expect after <= before[id] }
      auditor.check(self)
      observer.check(self, now)
    }

    for was in stopped {
      still = @nodes[was.id]
      expect still.drive == was.drive and still.engaged_in() == was.engaged_in()
    }

    @end_hour_audited()
    observer.check(self, now)
    if now % 24 == 23 {
      auditor.check_forecast(self)
      exposed_days += plainly_exposed(self)
    }

    expect @exposed_days == exposed_days
  }

  auditor.approvals
}

// The rest of the audit takes its rates from the fleet, so this holds them to the surprises.
fn Simulation.begin_hour_audited(edit self) {
  morning: List<Surprise> = if @now % 24 == 0 { @surprises.get(@now / 24) else [] } else { [] }
  var expected = copy @fleet
  for surprise in morning {
    if surprise is :load_changes(id, rate) { expected.groups[id].daily_writes = rate }
  }

  fitted_before = replacements_in(self).size
  @begin_hour()
  expect @fleet == expected
  if morning.has(:visit_missed) { expect replacements_in(self).size == fitted_before }
}

// The clients' writes land in the day's last hour, on every replica of every drive that works. A
// drive that fails then has nothing left, and has had nothing more written to it.
fn Simulation.end_hour_audited(edit self) {
  failing: List<Surprise> = if @now % 24 == 23 { @surprises.get(@now / 24) else [] } else { [] }
  before = @nodes.map(each => each.drive.left() + each.drive.wear.total())
  expected = @nodes.map(each => {
    is_written = @now % 24 == 23 and each.drive.left() > 0
    due = each.drive.replicas.sum(replica => @fleet.groups[replica.group].daily_writes)
    each.drive.left() - if is_written { due } else { 0 }
  })

  @end_hour()
  for id, each in @nodes {
    expect each.drive.wear.total() == before[id] - expected[id]
    expect each.drive.left()
      == if failing.has(:drive_fails(id)) { min(expected[id], 0) } else { expected[id] }
  }
}

test "an audited run is the same run as the command's" {
  var audited = Simulation(fast_wearing_fleet(1), stormy, 1)
  audited.run_audited(40)
  plain = after_days(40, fast_wearing_fleet(1), stormy, 1)
  expect audited.log == plain.log and audited.outlook() == plain.outlook()
}

test "the rules hold after every message, in any fleet and any weather" (
  seed: u32,
  weather: Weather,
) {
  set_time_limit(120s)
  mixed = samples.random_fleet(seed)
  var simulation = Simulation(mixed, weather.faults, seed)
  simulation.run_audited(40)

  // Each copy that a group needs took each day's writes once. All else was put down to moving.
  expect simulation.nodes.sum(each => simulation.wear_of(each.id).sum(wear => wear.workload))
    == 40 * mixed.groups.sum(data => data.daily_writes * data.first_holders.size)
}

test "the rules hold while drives wear out and are replaced" (seed: u32, weather: Weather) {
  set_time_limit(120s)
  var simulation = Simulation(fast_wearing_fleet(seed), weather.faults, seed)
  simulation.run_audited(40)
}

test "the rules hold when drives are nearly full" (seed: u32, weather: Weather) {
  set_time_limit(120s)
  var simulation = Simulation(samples.cramped_fleet(seed), weather.faults, seed)
  simulation.run_audited(40)
}

test "the audited runs do make exchanges" {
  weather = each(Weather.all)
  is_cramped = each(false, true)
  var approvals = 0
  for seed in 0..10 {
    mixed = if is_cramped {
      samples.cramped_fleet(u32(seed))
    } else {
      fast_wearing_fleet(u32(seed))
    }

    var simulation = Simulation(mixed, weather.faults, seed)
    approvals += simulation.run_audited(40)
  }

  expect approvals >= 10
}

type Sample = long_lasting | fast_wearing | cramped | slow

fn surprising_run(seed: u32, sample: Sample, faults: Faults, margin_days: Days = 0) -> Simulation {
  var mixed = match sample {
    :long_lasting => samples.random_fleet(seed)
    :fast_wearing => fast_wearing_fleet(seed)
    :cramped => samples.cramped_fleet(seed)
    :slow => samples.slow_fleet(seed)
  }

  mixed.crew.margin_days = margin_days
  Simulation(mixed, faults, seed, samples.random_surprises(seed, mixed, 40))
}

test "the rules hold through surprises" (seed: u32, sample: Sample, weather: Weather) {
  set_time_limit(120s)
  var simulation = surprising_run(seed, sample, weather.faults)
  simulation.run_audited(40)
}

test "the rules hold with a margin" (
  seed: u32,
  sample: Sample,
  weather: Weather,
  margin_days: Gap,
) {
  set_time_limit(120s)
  var simulation = surprising_run(seed, sample, weather.faults, each(margin_days, 36_500))
  simulation.run_audited(40)
}

test "the rules hold when a load change overtakes a move" (seed: u32, weather: Weather) {
  set_time_limit(120s)
  var simulation = rushed_run(seed, weather.faults)
  simulation.run_audited(12)
}

test "a loss stays logged if a chunk that was on its way then completes a copy" {
  var simulation = surprising_run(1971, :cramped, stormy)
  simulation.run_audited(40)
  expect simulation.log.has(Entry { hour: 143, drive: 0, happening: :lost(1) })
  expect simulation.log.has(Entry { hour: 149, drive: 3, happening: :acted(:stored(1)) })
}

test "the audited runs do make exchanges after surprises" {
  weather = each(Weather.all)
  var approvals = 0
  for seed in 0..10 {
    var simulation = surprising_run(u32(seed), :fast_wearing, weather.faults)
    simulation.run_audited(40)
    first = simulation.log.find_where(entry => entry.happening is :surprised(:load_changes(_, _)))
      else continue
    approvals += simulation.log[first..].count(entry => entry.happening is :acted(:approved(_)))
  }

  expect approvals >= 5
}
