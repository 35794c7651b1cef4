// These tests hold forecasts to what then really happens.
import ./auditor { plain_wear_out }
import ./node
import ./runs { approvals_in, losses_in, shortfall_of }
import ./samples { Gap, calm, even_fleet }
import ./separation

test "the forecast takes an approved move as finished, even before the partner hears of it" {
  var simulation = Simulation(even_fleet(), calm, 1)
  simulation.begin_hour()
  while simulation.nodes[0].move() is none { expect simulation.deliver_one() }
  expect simulation.nodes[2].move() is none
  unheard = simulation.outlook()
  while simulation.deliver_one() {}
  expect simulation.nodes[2].move() is not none
  expect simulation.outlook() == unheard and shortfall_of(simulation) == 0
}

fn Simulation.risky_groups(self) -> List<GroupId> {
  outlook = @outlook()
  separation.risky_groups(outlook.holders(), outlook.wear_outs, @fleet.separation_days)
}

test "with no faults, a move ends as its approval and every forecast on the way said" (seed: u32) {
  set_time_limit(120s)
  var simulation = Simulation(samples.slow_fleet(seed), calm, seed)
  was_risky = simulation.risky_groups()
  while approvals_in(simulation).is_empty() and simulation.today() < 3 { simulation.run_hours(1) }
  var forecasts = List<List<Day?>>()
  while simulation.nodes.any(each => each.move() is not none) {
    if approvals_in(simulation).size > 1 { return }
    forecasts.push(simulation.outlook().wear_outs)
    simulation.run_hours(1)
  }

  [approval] = approvals_in(simulation) else return
  expect shortfall_of(simulation) == approval.shortfall_after
  expect simulation.risky_groups().all(id => was_risky.has(id))
  for dates in forecasts { expect dates == simulation.outlook().wear_outs }
}

// Really runs the rest of a node's move, while its partner gets a new drive every hour. Returns the
// day on which the node's drive wears out, and whether that cuts off the copy that it's sending.
fn finish_move(take run: Simulation, id: DriveId, move: node.Move) -> (Day?, Bool) {
  run.fleet.crew.first_visit_day = 36_500
  while run.nodes[id].move() == move {
    run.nodes[move.partner].fit_new_drive()
    run.machines[move.partner].worn_out_on = none
    was_copied = run.nodes[move.partner].has_stored(move.ticket)
    run.begin_hour()
    while run.deliver_one() {}
    if run.machines[id].worn_out_on is some(day) { return (day, not was_copied) }

    run.end_hour()
    if run.machines[id].worn_out_on is some(day) {
      return (day, not run.nodes[move.partner].has_stored(move.ticket))
    }
  }

  held = run.nodes[id].drive
  whole = held.replicas.filter(replica => replica.is_whole())
  rate = whole.sum(replica => run.fleet.groups[replica.group].daily_writes)
  (plain_wear_out(run.today(), held.left(), rate), false)
}

// Returns how many of the forecasts were for a drive that wears out before its group is copied.
fn expect_true_forecasts(seed: u32) -> ignorable Int {
  var run = rushed_run(seed, calm), cut_off = 0
  run.run_hours(25)
  for _ in 0..4 {
    outlook = run.outlook()
    for each in run.nodes {
      move = each.move() else continue
      (wears_out, is_cut_off) = finish_move(run, each.id, move)
      expect outlook.wear_outs[each.id] == wears_out
      expect outlook.holders()[move.gives].has(each.id) == is_cut_off
      expect outlook.holders()[move.gives].has(move.partner) != is_cut_off
      if is_cut_off { cut_off += 1 }
    }

    run.run_hours(31)
  }

  cut_off
}

test "a move that nothing holds up gives each drive its real date, and each group its real drives" (
  seed: u32,
) {
  set_time_limit(120s)
  expect_true_forecasts(seed)
}

test "some of those moves are cut off" {
  expect List.filled_by(100, seed => expect_true_forecasts(u32(seed))).count(cut => cut > 0) >= 10
}

fn Simulation.fitted_and_booked(self) -> List<calendar.Booking> {
  @log.filter_map(entry => if entry.happening is :replaced(it, _) { some(it) } else { none })
    + @bookings()
}

test "a margin never changes the day on which a drive is forecast to wear out" (
  seed: u32,
  margin_days: Gap,
  days: Gap,
) {
  var mixed = samples.cramped_fleet(seed)
  forecasts = Simulation.without_moves(mixed, calm).outlook().wear_outs
  mixed.crew.margin_days = each(margin_days, 36_500)
  var simulation = Simulation.without_moves(mixed, calm)
  simulation.run(days)

  // A node's first booking is for the drive that it started with.
  bookings = simulation.fitted_and_booked()
  for id, day in forecasts {
    expect bookings.first_where(booking => booking.drive == id)?.wears_out == day
  }
}

// Runs the fleet with its first exchange alone. Returns false if there's no such run.
fn expect_no_more_losses(seed: u32) -> ignorable Bool {
  var moved = Simulation(samples.backlogged_fleet(seed), calm, seed)
  while approvals_in(moved).is_empty() and moved.today() < 1 { moved.run_hours(1) }
  while moved.nodes.any(each => each.move() is not none) { moved.run_hours(1) }
  if approvals_in(moved).size != 1 { return false }

  moved.are_nodes_active = false
  var unmoved = Simulation.without_moves(moved.fleet, calm)
  moved.run(200)
  unmoved.run(200)
  expect losses_in(moved) <= losses_in(unmoved)
  true
}

test "with no faults, an exchange never leads to more losses than staying put" (seed: u32) {
  expect_no_more_losses(seed)
}

test "a backlogged fleet still makes the exchanges that cost it no data" {
  expect List.filled_by(200, seed => expect_no_more_losses(u32(seed))).count(ran => ran) >= 40
}
