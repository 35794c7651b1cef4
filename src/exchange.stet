// Decides whether two drives may exchange replicas. A node can't start a move without the Approval
// that only this module makes.
import ./calendar
import ./fleet {
  Crew, Day, DriveId, Fleet, Group, GroupId, HourOfDay, Interval, Megabytes, day_of, hours_per_day,
}
import ./forecast { Gauge, Layout }
import ./separation { risky_groups, shortfall }
import ./survival { coming_losses }

// One drive's half of an exchange.
pub data Side { drive: DriveId, gives: GroupId }
pub data Exchange { proposer: Side, partner: Side }

// `shortfall_after` is what the move will leave if nothing holds it up.
pub type Approval {
  pub readonly exchange: Exchange,
  pub readonly shortfall_before: Int,
  pub readonly shortfall_after: Int,
}
  claim @shortfall_after < @shortfall_before

pub table Refusal | reason: Str {
  misplaced       | "the replicas aren't where they were reported"
  equally_busy    | "neither replica is busier than the other"
  no_room         | "a drive hasn't room for both replicas"
  too_worn        | "a drive would wear out during the move"
  no_gain         | "it wouldn't improve the separation"
  endangers_group | "it would make a safe group risky"
  overloads_crew  | "worn-out drives would wait longer for the crew"
  short_lived     | "a new drive wouldn't last from one visit to the next"
  loses_groups    | "more groups would be lost"
}

// The copies are made at the same time, so the larger one sets the length of the move.
fn days_to_copy(fleet: Fleet, exchange: Exchange) -> Int {
  largest =
    max(fleet.groups[exchange.proposer.gives].size, fleet.groups[exchange.partner.gives].size)
  largest.ceil_div(fleet.hourly_copy * hours_per_day)
}

// What a forecast charges a drive for its half of a move: the copy that arrives, and the writes to
// the replica that's leaving.
pub type Cost =
  | planned              // those writes go on for all the days that the move may take
  | expected(HourOfDay)  // they stop once it's copied, in a move that starts at this hour
  | copy_only
  | nothing

fn Cost.amount(self, fleet: Fleet, leaving: Group, arriving: Group, days: Int) -> Megabytes {
  match self {
    :planned => arriving.size + days * leaving.daily_writes
    :expected(hour) => {
      last_chunk = hour + leaving.size.ceil_div(fleet.hourly_copy)
      arriving.size + day_of(last_chunk) * leaving.daily_writes
    }
    :copy_only => arriving.size
    :nothing => 0
  }
}

fn gauge_after(
  fleet: Fleet,
  gauge: Gauge,
  today: Day,
  leaving: Group,
  arriving: Group,
  cost: Cost,
  days: Int,
) -> Gauge {
  Gauge {
    day: today,
    left: gauge.left_on(today) - cost.amount(fleet, leaving, arriving, days),
    daily_writes: gauge.daily_writes - leaving.daily_writes + arriving.daily_writes,
    room: gauge.room + leaving.size - arriving.size,
  }
}

// The gauges of the proposer and the partner, as they'd be if the exchange started today.
pub fn gauges_after(
  fleet: Fleet,
  layout: Layout,
  exchange: Exchange,
  today: Day,
  cost: Cost = :planned,
) -> (Gauge, Gauge) {
  given = fleet.groups[exchange.proposer.gives]
  taken = fleet.groups[exchange.partner.gives]
  days = days_to_copy(fleet, exchange)
  (
    gauge_after(fleet, layout.gauges[exchange.proposer.drive], today, given, taken, cost, days),
    gauge_after(fleet, layout.gauges[exchange.partner.drive], today, taken, given, cost, days),
  )
}

pub fn moved(holders: [DriveId], from: DriveId, to: DriveId) -> List<DriveId> {
  holders.map(drive => if drive == from { to } else { drive })
}

// The drives that would hold `group` after the exchange.
pub fn Exchange.holders_after(self, layout: Layout, group: GroupId) -> List<DriveId> {
  holders = layout.holders[group]
  if group == @proposer.gives { return moved(holders, @proposer.drive, @partner.drive) }
  if group == @partner.gives { return moved(holders, @partner.drive, @proposer.drive) }
  holders
}

// The drive has paid for the copy that arrives, and for the writes to the one that's leaving on
// each of `days`. From today it has the new replica's load and size.
spec fn is_charged(
  before: Gauge,
  after: Gauge,
  today: Day,
  leaving: Group,
  arriving: Group,
  days: Int,
) -> Bool {
  left_today = before.left - (today - before.day) * before.daily_writes
  after.day == today
    and after.left <= left_today - arriving.size
    and after.left == left_today - arriving.size - days * leaving.daily_writes
    and after.daily_writes == before.daily_writes - leaving.daily_writes + arriving.daily_writes
    and after.room == before.room + leaving.size - arriving.size
}

// Both replicas' writes go on for the whole days that the larger one takes.
spec fn is_charged_as_planned(
  fleet: Fleet,
  before: Layout,
  after: Layout,
  exchange: Exchange,
  today: Day,
) -> Bool {
  Exchange { proposer, partner } = exchange
  every (own, other) in [(proposer, partner), (partner, proposer)] {
    leaving = fleet.groups[own.gives]
    arriving = fleet.groups[other.gives]
    days = max(leaving.size, arriving.size).ceil_div(hours_per_day * fleet.hourly_copy)
    is_charged(before.gauges[own.drive], after.gauges[own.drive], today, leaving, arriving, days)
  }
}

// Where the exchange puts the copy of `group` that's now on `drive`.
spec fn destination(exchange: Exchange, group: Int, drive: DriveId) -> DriveId {
  Exchange { proposer, partner } = exchange
  if group == proposer.gives and drive == proposer.drive { return partner.drive }
  if group == partner.gives and drive == partner.drive { return proposer.drive }
  drive
}

// The two replicas have changed places. Every other copy and every other drive is as it was.
spec fn is_swapped(before: Layout, after: Layout, exchange: Exchange) -> Bool {
  after.holders.size == before.holders.size
    and after.gauges.size == before.gauges.size
    and (every group, drives in before.holders {
      after.holders[group].size == drives.size and every i, drive in drives {
        after.holders[group][i] == destination(exchange, group, drive)
      }
    })
    and every drive, gauge in before.gauges {
      drive == exchange.proposer.drive
        or drive == exchange.partner.drive
        or after.gauges[drive] == gauge
    }
}

pub fn layout_after(
  fleet: Fleet,
  layout: Layout,
  exchange: Exchange,
  today: Day,
  cost: Cost = :planned,
) -> Layout {
  claim if exchange.proposer.gives != exchange.partner.gives {
    is_swapped(layout, result, exchange)
  }

  claim if cost is :planned and exchange.proposer.drive != exchange.partner.drive {
    is_charged_as_planned(fleet, layout, result, exchange, today)
  }

  // At the expected cost, a replica's writes stop with its last chunk, and one is copied each hour.
  claim if cost is :expected(hour) and exchange.proposer.drive != exchange.partner.drive {
    every (own, other) in [
      (exchange.proposer, exchange.partner),
      (exchange.partner, exchange.proposer),
    ] {
      leaving = fleet.groups[own.gives]
      arriving = fleet.groups[other.gives]
      days = (hour + leaving.size.ceil_div(fleet.hourly_copy)) / hours_per_day
      is_charged(layout.gauges[own.drive], result.gauges[own.drive], today, leaving, arriving, days)
    }
  }

  // At no cost, each drive has just what it would have had today.
  claim if cost is :nothing {
    every side in [exchange.proposer, exchange.partner] {
      result.gauges[side.drive].left == layout.gauges[side.drive].left_on(today)
    }
  }

  Exchange { proposer, partner } = exchange
  var after = copy layout
  (proposer_gauge, partner_gauge) = gauges_after(fleet, layout, exchange, today, cost)
  after.gauges[proposer.drive] = proposer_gauge
  after.gauges[partner.drive] = partner_gauge
  after.holders[proposer.gives] = exchange.holders_after(layout, proposer.gives)
  after.holders[partner.gives] = exchange.holders_after(layout, partner.gives)
  after
}

// Why `giver` can't hand its replica to `receiver`, whatever that would gain.
fn handover_refusal(fleet: Fleet, layout: Layout, giver: Side, receiver: DriveId) -> Refusal? {
  holders = layout.holders[giver.gives]
  if not holders.has(giver.drive) or holders.has(receiver) { return :misplaced }
  if layout.gauges[receiver].room < fleet.groups[giver.gives].size { return :no_room }
  none
}

// The reasons to refuse that are quick to check.
pub fn Exchange.obstacle(self, fleet: Fleet, layout: Layout) -> Refusal? {
  if fleet.groups[@proposer.gives].daily_writes == fleet.groups[@partner.gives].daily_writes {
    return :equally_busy
  }

  handover_refusal(fleet, layout, @proposer, @partner.drive)
    else handover_refusal(fleet, layout, @partner, @proposer.drive)
}

fn endangers_a_group(before: Layout, after: Layout, wanted: Interval) -> Bool {
  was_risky = Set.of(risky_groups(before.holders, before.wear_outs(), wanted))
  risky_groups(after.holders, after.wear_outs(), wanted).any(group => not was_risky.has(group))
}

spec fn has_every_gauge(layout: Layout) -> Bool {
  every drives in layout.holders {
    every drive in drives { drive < layout.gauges.size }
  }
}

// Returns the shortfall afterward, and fails unless it's lower and every safe group stays safe.
fn check_gain(
  before: Layout,
  after: Layout,
  wanted: Interval,
  shortfall_before: Int,
) -> ignorable Int {
  claim if succeeds {
    result == shortfall(after, wanted) and result < shortfall_before
  }

  // risky_groups requires this, so approve's claims need it.
  claim if succeeds { has_every_gauge(before) and has_every_gauge(after) }

  claim if succeeds {
    every group in risky_groups(after.holders, after.wear_outs(), wanted) {
      risky_groups(before.holders, before.wear_outs(), wanted).has(group)
    }
  }

  shortfall_after = shortfall(after, wanted)
  if shortfall_after >= shortfall_before { fail Refusal.no_gain }
  if endangers_a_group(before, after, wanted) { fail Refusal.endangers_group }
  shortfall_after
}

fn wears_out_in_move(fleet: Fleet, exchange: Exchange, after: Gauge, today: Day) -> Bool {
  after.wear_out() is some(day) and day < today + days_to_copy(fleet, exchange)
}

// The crew comes at the start of a day, so any visit today is over by the time of an exchange.
fn calendar_start(today: Day) -> Day { today + 1 }

spec fn has_endurance_on(gauge: Gauge, day: Int) -> Bool {
  gauge.left > (day - gauge.day) * gauge.daily_writes
}

spec fn still_lasts(before: Gauge, after: Gauge, day: Int) -> Bool {
  not has_endurance_on(before, day) or has_endurance_on(after, day)
}

fn misses_next_visit(fleet: Fleet, before: Gauge, after: Gauge, today: Day) -> Bool {
  next_visit = calendar.next_visit(fleet.crew, calendar_start(today))
  before.left_on(next_visit) > 0 and after.left_on(next_visit) <= 0
}

// Up to the time between visits, a new drive in this node lasts as long as it did.
spec fn keeps_its_life(fleet: Fleet, drive: Int, before: Gauge, after: Gauge) -> Bool {
  specs = fleet.drives.get(drive) else return true
  every days in 1..=fleet.crew.every_days {
    if before.new_drive_lasts(specs, days) { after.new_drive_lasts(specs, days) }
  }
}

// Whether the node is left short-lived, and with a shorter life than it had.
fn cuts_life_short(fleet: Fleet, drive: DriveId, before: Gauge, after: Gauge) -> Bool {
  claim result == not keeps_its_life(fleet, drive, before, after)

  days = after.lifespan(fleet.drives[drive]) else return false
  if not fleet.crew.is_too_seldom_for(days) { return false }
  was = before.lifespan(fleet.drives[drive]) else return true
  prove not after.new_drive_lasts(fleet.drives[drive], days + 1)
  days < was
}

// Why the exchange is refused for what it does to one of its own two drives. That's far quicker to
// tell than what it does to the fleet, and no gain that's reported elsewhere can excuse it.
pub fn Exchange.harm_to_own_drives(self, fleet: Fleet, layout: Layout, today: Day) -> Refusal? {
  (proposer, partner) = gauges_after(fleet, layout, self, today)
  sides = [(@proposer.drive, proposer), (@partner.drive, partner)]
  for (_, after) in sides {
    if wears_out_in_move(fleet, self, after, today) { return :too_worn }
  }

  for (drive, after) in sides {
    if misses_next_visit(fleet, layout.gauges[drive], after, today) { return :overloads_crew }
  }

  for (drive, after) in sides {
    if cuts_life_short(fleet, drive, layout.gauges[drive], after) { return :short_lived }
  }

  none
}

// Fails if worn-out drives would wait longer for the crew, in all.
fn check_waiting(crew: Crew, before: Layout, after: Layout, today: Day) {
  late_before = calendar.days_late(crew, calendar_start(today), before.wear_outs())
  late_after = calendar.days_late(crew, calendar_start(today), after.wear_outs())
  if late_after > late_before { fail Refusal.overloads_crew }
}

// How many groups will be lost.
pub fn loss_count(fleet: Fleet, layout: Layout, today: Day) -> Int {
  claim if calendar.plan(
    fleet.crew,
    today + 1,
    layout.wear_outs(),
    layout.lifespans(fleet),
  ) returns bookings {
    if coming_losses(layout.holders, bookings, today) returns losses { result == losses.size }
  }

  wear_outs = layout.wear_outs()
  lifespans = layout.lifespans(fleet)
  start = calendar_start(today)
  late = calendar.late_bookings(fleet.crew, start, wear_outs, lifespans)
  proof if calendar.plan(fleet.crew, start, wear_outs, lifespans) returns bookings {
    survival.late_drives_decide(layout.holders, late, bookings, today)
  }

  coming_losses(layout.holders, late, today).size
}

// Fails if more groups will be lost at either cost.
fn check_losses(fleet: Fleet, before: Layout, planned: Layout, expected: Layout, today: Day) {
  claim if loss_count(fleet, before, today) returns was {
    fails == (loss_count(fleet, planned, today) > was or loss_count(fleet, expected, today) > was)
  }

  most = max(loss_count(fleet, planned, today), loss_count(fleet, expected, today))
  if most > 0 and most > loss_count(fleet, before, today) { fail Refusal.loses_groups }
}

// The giver has the replica. The receiver has no copy of it, has room for one, and isn't used up by
// the copying alone.
spec fn can_hand_over(
  fleet: Fleet,
  layout: Layout,
  giver: Side,
  receiver: DriveId,
  today: Day,
) -> Bool {
  size = fleet.groups[giver.gives].size
  gauge = layout.gauges[receiver]
  layout.holders[giver.gives].has(giver.drive)
    and not layout.holders[giver.gives].has(receiver)
    and size <= gauge.room
    and size < gauge.left - (today - gauge.day) * gauge.daily_writes
}

pub fn approve(
  fleet: Fleet,
  layout: Layout,
  exchange: Exchange,
  today: Day,
  hour: HourOfDay,
) -> Approval {
  spec a = exchange.proposer
  spec b = exchange.partner
  spec wanted = fleet.separation_days
  spec planned = layout_after(fleet, layout, exchange, today)
  spec expected = layout_after(fleet, layout, exchange, today, :expected(hour))

  // The approval is of this exchange, and gives its gain at the expected cost.
  claim if succeeds {
    result.exchange == exchange
      and result.shortfall_before == shortfall(layout, wanted)
      and result.shortfall_after == shortfall(expected, wanted)
  }

  claim if succeeds {
    can_hand_over(fleet, layout, a, b.drive, today)
      and can_hand_over(fleet, layout, b, a.drive, today)
  }

  // The forecast is of this exchange alone, and has charged both drives for it.
  claim if succeeds {
    is_swapped(layout, planned, exchange)
      and is_charged_as_planned(fleet, layout, planned, exchange, today)
  }

  // At each of the four costs, the separation improves and no safe group becomes risky.
  claim if succeeds {
    every cost in [Cost.planned, :expected(hour), :copy_only, :nothing] {
      future = layout_after(fleet, layout, exchange, today, cost)
      shortfall(future, wanted) < shortfall(layout, wanted)
        and every group in risky_groups(future.holders, future.wear_outs(), wanted) {
          risky_groups(layout.holders, layout.wear_outs(), wanted).has(group)
        }
    }
  }

  // Worn-out drives wait no longer for the crew, at the visits that are still to come.
  claim if succeeds {
    calendar.days_late(fleet.crew, today + 1, planned.wear_outs())
      <= calendar.days_late(fleet.crew, today + 1, layout.wear_outs())
  }

  // Neither drive is used up before the next visit if it would have lasted, and no node's new
  // drives are cut short of the time between visits.
  claim if succeeds {
    visit = calendar.next_visit(fleet.crew, today + 1)
    every side in [a, b] {
      still_lasts(layout.gauges[side.drive], planned.gauges[side.drive], visit)
    }
  }

  claim if succeeds {
    every drive, gauge in layout.gauges {
      keeps_its_life(fleet, drive, gauge, planned.gauges[drive])
    }
  }

  // No more groups will be lost, at the planned cost or at the expected one.
  claim if succeeds {
    loss_count(fleet, planned, today) <= loss_count(fleet, layout, today)
      and loss_count(fleet, expected, today) <= loss_count(fleet, layout, today)
  }

  if exchange.obstacle(fleet, layout) is some(refusal) { fail refusal }

  // A move that can't be finished has no gain to judge. Any other harm is reported after the gain.
  harm = exchange.harm_to_own_drives(fleet, layout, today)
  if harm == :too_worn { fail Refusal.too_worn }

  as_planned = layout_after(fleet, layout, exchange, today)
  shortfall_before = shortfall(layout, fleet.separation_days)
  check_gain(layout, as_planned, fleet.separation_days, shortfall_before)

  // Less wear isn't always better for separation, so the plan's spare days can hide a loss.
  as_expected = layout_after(fleet, layout, exchange, today, :expected(hour))
  shortfall_after = check_gain(layout, as_expected, fleet.separation_days, shortfall_before)

  // The gain has to come from the change in load. If the move's own wear were enough, nodes would
  // swap the same replicas back and forth, and burn their drives to push the dates apart.
  copy_only = layout_after(fleet, layout, exchange, today, :copy_only)
  check_gain(layout, copy_only, fleet.separation_days, shortfall_before)
  no_cost = layout_after(fleet, layout, exchange, today, :nothing)
  check_gain(layout, no_cost, fleet.separation_days, shortfall_before)

  check_waiting(fleet.crew, layout, as_planned, today)
  if harm is some(refusal) { fail refusal }

  // Less waiting in all can still leave a group with no drive that the crew reaches in time.
  check_losses(fleet, layout, as_planned, as_expected, today)

  Approval { exchange, shortfall_before, shortfall_after }
}
