// The world around the nodes: the clock, the network, the clients' writes, the crashes and the
// crew. It sees everything, but tells a node nothing except the loads, and what it learns from its
// own drive and messages.
import random { Rng }
import ./calendar
import ./drive { Replica, Wear }
import ./exchange { moved }
import ./fleet {
  Day, Days, DriveId, Fleet, GroupId, Hour, Megabytes, day_of, hour_of_day, hours_per_day,
}
import ./forecast { Gauge, Layout, Reading }
import ./messages { Envelope, Ticket }
import ./network { Conditions, Hours, Network }
import ./node { Move, Node, Outbox }
import ./surprise { Surprise, Surprises }
import ./transit { Transit }

part forecasting, rehearsing, replacing, wearing

const hours_per_year = 365 * hours_per_day

pub type CrashesPerYear = Int where 0 <= it <= hours_per_year

pub data Faults { network: Conditions, crashes_per_year: CrashesPerYear, max_downtime: Hours }

pub type Happening =
  | acted(node.Event)
  | crashed
  | restarted
  | wore_out
  | lost(GroupId)                     // every copy is on a drive that has worn out
  | replaced(calendar.Booking, Wear)  // with the wear of the drive that was taken out
  | surprised(Surprise)

// Only a surprise has no drive.
pub data Entry { hour: Hour, drive: DriveId?, happening: Happening }

// What the simulation knows about a node, and the node doesn't. A failure counts as wearing out.
data Machine { down_until: Hour? = none, worn_out_on: Day? = none }

spec fn Machine.is_stopped(self) -> Bool { @down_until is not none or @worn_out_on is not none }

pub type Simulation {
  pub readonly fleet: Fleet,
  faults: Faults,
  surprises: Surprises,
  pub readonly nodes: List<Node>,
  machines: List<Machine>,
  pub readonly network: Network<Envelope>,
  rng: Rng,
  are_nodes_active: Bool = true,
  now: Hour = 0,
  pub readonly log: List<Entry> = [],
  pub readonly exposed_days: Int = 0,  // for all groups together
}
  claim @machines.size == @nodes.size
  claim every id, each in @nodes { each.id == id }

  // A node that has crashed or worn out has no proposal, and no chunk that it hadn't synced.
  claim every id, machine in @machines {
    if machine.is_stopped() { @nodes[id].has_only_saved_state() }
  }

// A node is marked as worn out exactly when its drive's endurance is used up.
spec fn Simulation.has_noticed_wear(self) -> Bool {
  every id, machine in @machines {
    (machine.worn_out_on is not none) == @nodes[id].drive.is_used_up()
  }
}

spec fn Simulation.has_working_copy(self, group: GroupId) -> Bool {
  any id, machine in @machines {
    machine.worn_out_on is none and @nodes[id].drive.has_whole(group)
  }
}

spec fn Simulation.is_kept_or_logged(self, group: GroupId) -> Bool {
  @has_working_copy(group) or any entry in @log { entry.happening == :lost(group) }
}

// Each step of a run keeps these two rules.
spec fn hides_no_wear(before: Simulation, after: Simulation) -> Bool {
  not before.has_noticed_wear() or after.has_noticed_wear()
}

spec fn hides_no_loss(before: Simulation, after: Simulation) -> Bool {
  every group: GroupId {
    if before.is_kept_or_logged(group) { after.is_kept_or_logged(group) }
  }
}

pub fn Simulation.new(
  take fleet: Fleet,
  faults: Faults,
  seed: Int,
  take surprises: Surprises = Map(),
) -> Simulation {
  claim if every specs in fleet.drives { specs.written < specs.endurance } {
    result.has_noticed_wear()
  }

  readings = forecast.first_readings(fleet)
  nodes =
    List.filled_by(readings.size, id => Node(fleet, id, readings, random.stream(seed, id + 2)))
  Simulation {
    fleet,
    faults,
    surprises,
    machines: List.filled(nodes.size, Machine {}),
    nodes,
    network: Network<Envelope>.new(faults.network, random.stream(seed, 0)),
    rng: random.stream(seed, 1),
  }
}

// The same fleet with nodes that do nothing, for comparison.
pub fn Simulation.without_moves(
  take fleet: Fleet,
  faults: Faults,
  take surprises: Surprises = Map(),
) -> Simulation {
  Simulation { ..Simulation(fleet, faults, 0, surprises), are_nodes_active: false }
}

pub fn Simulation.today(self) -> Day { day_of(@now) }

pub fn Simulation.run(edit self, days: Days) {
  claim hides_no_wear(old self, self)
  claim hides_no_loss(old self, self)

  for _ in 0..days * hours_per_day {
    @begin_hour()
    while @deliver_one() {}
    @end_hour()
  }
}

fn Simulation.begin_hour(edit self) {
  claim if @now % hours_per_day == 0 {
    has_loads_of(old @fleet, @fleet, @surprises.get(@now / hours_per_day) else [])
  } else {
    @fleet == old @fleet
  }

  claim hides_no_wear(old self, self)
  claim hides_no_loss(old self, self)

  if hour_of_day(@now) == 0 { @begin_day() }
  if not @are_nodes_active { return }

  for id in 0..@nodes.size {
    @crash_or_restart(id)
    if not @is_running(id) { continue }
    var out = Outbox {}
    @nodes[id].tick(@fleet, @now, edit out)
    @dispatch(id, out)
  }
}

fn Simulation.begin_day(edit self) {
  spec due = (old @surprises).get(old @now / hours_per_day) else []
  claim has_loads_of(old @fleet, @fleet, due)
  claim if any surprise in due { surprise is :load_changes(_, _) } {
    every each in @nodes { each.has_no_answers_before(@now / hours_per_day) }
  }

  claim if due.has(:visit_missed) { fitted(@log) == fitted(old @log) }
  claim hides_no_wear(old self, self)
  claim hides_no_loss(old self, self)

  surprises = @surprises_on(@today())
  if surprises.any(surprise => surprise is :load_changes(_, _)) { @change_loads(surprises) }
  if surprises.has(:visit_missed) {
    @record(none, :surprised(:visit_missed))
  } else if calendar.is_visit_hour(@fleet.crew, @now) {
    @receive_crew()
  }
}

// Returns false once there's nothing more to deliver in this hour.
fn Simulation.deliver_one(edit self) -> Bool {
  claim @fleet == old @fleet
  claim hides_no_wear(old self, self)
  claim hides_no_loss(old self, self)

  // A node that has stopped hears nothing.
  claim every id, machine in old @machines {
    if machine.is_stopped() { identical(@nodes[id], old @nodes[id]) }
  }

  Envelope { from, to, message } = @network.receive() else return false
  if @is_running(to) {
    var out = Outbox {}
    @nodes[to].receive(@fleet, from, message, @now, edit out)
    @dispatch(to, out)
    @notice_wear(to)
  }

  true
}

fn Simulation.end_hour(edit self) {
  claim @fleet == old @fleet
  claim hides_no_wear(old self, self)
  claim hides_no_loss(old self, self)

  if hour_of_day(@now) == hours_per_day - 1 {
    @write_days_data()
    for id in @failures_today() { @fail_drive(id) }
    @exposed_days += @exposed_groups()
  }

  @now += 1
  @network.next_hour()
}

fn Simulation.is_running(self, id: DriveId) -> Bool { @machines[id] == Machine {} }

fn Simulation.record(edit self, drive: DriveId?, take happening: Happening) {
  @log.push(Entry { hour: @now, drive, happening })
}

fn Simulation.crash_or_restart(edit self, id: DriveId) {
  if @machines[id].down_until == @now {
    @machines[id].down_until = none
    @record(id, :restarted)
  } else if @is_running(id) and @rng.below(hours_per_year) < @faults.crashes_per_year {
    @nodes[id].crash()
    @machines[id].down_until = @now + @rng.between(1, @faults.max_downtime)
    @record(id, :crashed)
  }
}

fn Simulation.dispatch(edit self, id: DriveId, take out: Outbox) {
  // The run doesn't go on after a discard that leaves a group short of copies.
  claim every event in (old out).events {
    if event is :discarded(group) {
      group < @fleet.groups.size
        and @nodes.count(each => each.drive.has_whole(group))
          >= @fleet.groups[group].first_holders.size
    }
  }

  claim hides_no_loss(old self, self)
  claim (old @log).is_prefix_of(@log)
  claim every event in (old out).events {
    if event is :discarded(group) { @is_kept_or_logged(group) }
  }

  for envelope in take out.sent { @network.send(envelope) }
  for event in take out.events {
    @record(id, :acted(event))
    if event is :discarded(group) {
      @check_copies(group)
      @notice_loss(id, group)
    }
  }
}

fn Simulation.check_copies(self, group: GroupId) {
  if @nodes.count(each => each.drive.has_whole(group)) < @fleet.groups[group].copies() {
    panic("a move left a group with too few copies")
  }
}
