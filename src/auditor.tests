// Checks the rules in NOTES.md against the real drives. It keeps its own record of where each group
// belongs, and its own plain forecast, and calls none of the code that makes the decisions.
import ./exchange
import ./fleet { Day, DriveId, GroupId, Hour }
import ./node { Node }
import ./simulation { Simulation, hour_of, worn_out_on }

pub type Auditor {
  homes: List<List<DriveId>>,
  copying: List<Copying> = [],
  entries_seen: Size = 0,
  pub readonly approvals: Int = 0,
  failed_at: Map<DriveId, Hour> = Map(),  // when each drive that's waiting for the crew failed
}

data Copying { group: GroupId, from: DriveId, to: DriveId }

pub fn Auditor.new(world: Simulation) -> Auditor {
  Auditor { homes: world.fleet.groups.map(data => data.first_holders) }
}

// Call this after each message.
pub fn Auditor.check(edit self, world: Simulation) {
  for entry in world.log[@entries_seen..] {
    if entry.happening is :acted(:approved(approval)) { @check_approval(world, approval) }
    if entry.happening is :surprised(:drive_fails(id)) {
      _ = @failed_at.get_or_insert(id, entry.hour)
    }

    if entry.happening is :replaced(booking, _) { @failed_at.swap_remove(booking.drive) }
    if entry.happening is :acted(:stored(id)) {
      @copying.retain(each => each.group != id or each.to != entry.drive)
    }
  }

  @entries_seen = world.log.size
  for id, each in world.nodes {
    held = each.drive.replicas.sum(replica => world.fleet.groups[replica.group].size)
    expect held <= world.fleet.drives[id].capacity
  }

  for id, data in world.fleet.groups {
    holders = world.nodes.count(each => {
      each.drive.replicas.any(replica => replica.group == id and replica.filled == data.size)
    })

    expect holders >= data.first_holders.size
  }
}

fn Auditor.check_approval(edit self, world: Simulation, approval: exchange.Approval) {
  var planned = world.nodes.map(each => each.drive.left()), expected = copy planned
  before = plain_shortfalls(world, @homes, planned)
  lives_before = plain_lives(world, @homes)

  a = approval.exchange.proposer
  b = approval.exchange.partner
  groups = world.fleet.groups
  days = max(groups[a.gives].size, groups[b.gives].size).ceil_div(24 * world.fleet.hourly_copy)
  for (from, to) in [(a, b), (b, a)] {
    expect @homes[from.gives].has(from.drive) and not @homes[from.gives].has(to.drive)
    @homes[from.gives].retain(id => id != from.drive)
    @homes[from.gives].push(to.drive)
    @copying.push(Copying { group: from.gives, from: from.drive, to: to.drive })
    planned[to.drive] -= groups[from.gives].size + days * groups[to.gives].daily_writes
    expected[to.drive] -= groups[from.gives].size
      + plain_doubled_writes(world, to.gives, copied: 0, next_chunk: hour_of(world) + 1)
  }

  @approvals += 1
  for id, days_after in plain_lives(world, @homes) { expect days_after >= lives_before[id] }
  if @had_bad_luck(world, approval) { return }

  for left in [planned, expected] {
    after = plain_shortfalls(world, @homes, left)
    for id, was in before { expect was > 0 or after[id] == 0 }
    expect after.sum() < before.sum()
  }

  gain = before.sum() - plain_shortfalls(world, @homes, expected).sum()
  expect gain == approval.shortfall_before - approval.shortfall_after
}

// Whether a drive that shares a group with either side failed while the proposal was open. Nobody
// is told, so the approval can't allow for it.
fn Auditor.had_bad_luck(self, world: Simulation, approval: exchange.Approval) -> Bool {
  exchange.Exchange { proposer, partner } = approval.exchange
  ticket = world.nodes[proposer.drive].engaged_in() else panic("the proposer is moving")
  @failed_at.any((id, hour) => {
    hour >= ticket.opened and @homes.any(drives => {
      drives.has(id) and (drives.has(proposer.drive) or drives.has(partner.drive))
    })
  })
}

// The calendar and the risky groups are made from this forecast, so it has to match the drives.
pub fn Auditor.check_forecast(self, world: Simulation) {
  outlook = world.outlook()
  var holders = copy @homes
  for id, forecast in outlook.wear_outs {
    (wears_out, unfinished) = @follow(world, id)
    expect forecast == wears_out
    if unfinished is some(it) {
      holders[it.group].retain(drive => drive != it.to)
      holders[it.group].push(id)
    }
  }

  expect outlook.holders() == holders.map(drives => drives.sorted())

  // New drives are forecast with every move finished.
  every_days = world.fleet.crew.every_days
  expect outlook.settled.lifespans(world.fleet).map(days => min(days else every_days, every_days))
    == plain_lives(world, @homes)
}

// Follows a drive an hour at a time, as if nothing held up its move. Returns the day on which it
// wears out, and the copy that it's still sending then, if any.
fn Auditor.follow(self, world: Simulation, id: DriveId) -> (Day?, Copying?) {
  groups = world.fleet.groups
  sending = @copying.first_where(it => it.from == id)
  to_copy = @copying.map(it => groups[it.group].size - copied_so_far(world.nodes[it.to], it.group))
  var to_send = @copying.find_where(it => it.from == id).map(at => to_copy[at]) else 0
  var to_get = @copying.find_where(it => it.to == id).map(at => to_copy[at]) else 0
  if worn_out_on(world, id) is some(day) { return (day, sending) }

  rate = plain_daily_writes(world, @homes, id)
  var left = world.nodes[id].drive.left(), hour = hour_of(world)
  while to_send > 0 or to_get > 0 {
    chunk = min(to_get, world.fleet.hourly_copy)
    to_get -= chunk
    left -= chunk
    if left > 0 { to_send = max(to_send - world.fleet.hourly_copy, 0) }
    if hour % 24 == 23 {
      left -= rate
      if to_send > 0 and sending is some(it) { left -= groups[it.group].daily_writes }
    }

    if left <= 0 {
      return (hour / 24, if to_send > 0 { sending } else { none })
    }

    hour += 1
  }

  (plain_wear_out(hour / 24, left, rate), none)
}

pub fn plain_wear_out(today: Day, left: Int, daily_writes: Int) -> Day? {
  if daily_writes == 0 { return none }
  var day = today, remaining = left - daily_writes
  while remaining > 0 {
    day += 1
    remaining -= daily_writes
  }

  day
}

fn plain_daily_writes(world: Simulation, homes: [List<DriveId>], id: DriveId) -> Int {
  var rate = 0
  for index, data in world.fleet.groups {
    if homes[index].has(id) { rate += data.daily_writes }
  }

  rate
}

fn plain_shortfalls(world: Simulation, homes: [List<DriveId>], left: [Int]) -> List<Int> {
  days = List.filled_by(left.size, id => {
    rate = plain_daily_writes(world, homes, id)
    worn_out_on(world, id) else plain_wear_out(world.today(), left[id], rate)
  })

  homes.map(drives => {
    var total = 0
    for a in drives {
      for b in drives {
        if a < b and days[a] is some(x) and days[b] is some(y) {
          total += max(world.fleet.separation_days - (x - y).abs(), 0).pow(2)
        }
      }
    }

    total
  })
}

// What a replica that's leaving takes from now until it has been copied, at a chunk an hour.
fn plain_doubled_writes(world: Simulation, id: GroupId, copied: Int, next_chunk: Hour) -> Int {
  leaving = world.fleet.groups[id]
  var hour = hour_of(world), done = copied, total = 0
  loop {
    if hour >= next_chunk { done += world.fleet.hourly_copy }
    if done >= leaving.size { return total }
    if hour % 24 == 23 { total += leaving.daily_writes }
    hour += 1
  }
}

// The days that a new drive would last in each node, up to the time between visits.
fn plain_lives(world: Simulation, homes: [List<DriveId>]) -> List<Int> {
  every_days = world.fleet.crew.every_days
  List.filled_by(world.nodes.size, id => {
    var left = world.fleet.drives[id].endurance
    for index, data in world.fleet.groups {
      if homes[index].has(id) { left -= data.size }
    }

    min(plain_wear_out(0, left, plain_daily_writes(world, homes, id)) else every_days, every_days)
  })
}

fn copied_so_far(holder: Node, id: GroupId) -> Int {
  holder.drive.replicas.first_where(replica => replica.group == id)?.filled else 0
}

pub fn plainly_exposed(world: Simulation) -> Int {
  var exposed = 0
  for id, data in world.fleet.groups {
    working =
      world.nodes.count(each => each.drive.left() > 0 and copied_so_far(each, id) == data.size)
    if data.first_holders.size > 1 and working <= 1 { exposed += 1 }
  }

  exposed
}

// For each drive, the endurance that's left plus the data that's on it. Storing a byte without
// counting it would raise this.
pub fn unspent(world: Simulation) -> List<Int> {
  world.nodes.map(each => each.drive.left() + each.drive.replicas.sum(replica => replica.filled))
}
