// Looks for an exchange that's worth proposing. It only suggests: exchange.approve decides.
import random { Rng }
import ./exchange { Exchange, Side }
import ./fleet { Day, DriveId, Fleet, GroupId, HourOfDay, Interval }
import ./forecast { Layout, Reading }
import ./separation { group_shortfall, shortfall_around }

// These bound the work of one turn. In a large fleet, later turns sample other exchanges.
const candidates_per_turn = 400
const approvals_per_turn = 32

// The best exchange found for one of the drive's `movable` replicas with one of `partners`, of
// those that would be approved if these readings were current.
pub fn suggest(
  fleet: Fleet,
  readings: [Reading],
  drive: DriveId,
  movable: [GroupId],
  partners: [DriveId],
  today: Day,
  hour: HourOfDay,
  edit rng: Rng,
) -> Exchange? {
  layout = Layout(fleet, readings)
  wear_outs = layout.wear_outs()
  is_at_risk = readings[drive].groups.any(group => {
    group_shortfall(layout.holders[group], wear_outs, fleet.separation_days) > 0
  })

  if not is_at_risk { return none }

  is_safe = safe_groups(fleet, layout, wear_outs)
  var useful = List<(Int, Exchange)>()
  for candidate in candidates(readings, drive, movable, partners, edit rng) {
    if candidate.obstacle(fleet, layout) is not none { continue }
    gain = gain_of(fleet, readings, layout, wear_outs, is_safe, candidate, today) else continue
    if gain > 0 { useful.push((gain, candidate)) }
  }

  useful.sort_by(((gain, candidate)) => (-gain, upheaval(fleet, candidate)))
  for (_, candidate) in useful.first_items(approvals_per_turn) {
    _ = exchange.approve(fleet, layout, candidate, today, hour) catch _ { continue }
    return candidate
  }

  none
}

// Every pairing of one of `own` with a partner's replica, or a sample if there are many.
fn candidates(
  readings: [Reading],
  drive: DriveId,
  own: [GroupId],
  partners: [DriveId],
  edit rng: Rng,
) -> List<Exchange> {
  var others = List<Side>()
  for other in partners {
    for group in readings[other].groups { others.push(Side { drive: other, gives: group }) }
  }

  count = own.size * others.size
  List.filled_by(min(count, candidates_per_turn), i => {
    pick = if count > candidates_per_turn { rng.below(count) } else { i }
    Exchange {
      proposer: Side { drive, gives: own[pick % own.size] },
      partner: others[pick / own.size],
    }
  })
}

fn safe_groups(fleet: Fleet, layout: Layout, wear_outs: [Day?]) -> List<Bool> {
  layout.holders.map(holders => group_shortfall(holders, wear_outs, fleet.separation_days) == 0)
}

// How far the shortfall would drop, or none if a safe group would become risky. Only the groups on
// the two drives can change.
fn gain_of(
  fleet: Fleet,
  readings: [Reading],
  layout: Layout,
  wear_outs: [Day?],
  is_safe: [Bool],
  candidate: Exchange,
  today: Day,
) -> Int? {
  Exchange { proposer, partner } = candidate
  (proposer_gauge, partner_gauge) = exchange.gauges_after(fleet, layout, candidate, today)
  var later = copy wear_outs
  later[proposer.drive] = proposer_gauge.wear_out()
  later[partner.drive] = partner_gauge.wear_out()

  var affected = copy readings[proposer.drive].groups
  for group in readings[partner.drive].groups {
    if not layout.holders[group].has(proposer.drive) { affected.push(group) }
  }

  var gain = 0
  for group in affected {
    (before, after) = shortfalls(layout, candidate, group, wear_outs, later, fleet.separation_days)
    if is_safe[group] and after > 0 { return none }
    gain += before - after
  }

  gain
}

// The part of a group's shortfall that the exchange can change, before it and after it. This runs
// for every candidate, so it mustn't compare every pair of copies.
fn shortfalls(
  layout: Layout,
  candidate: Exchange,
  group: GroupId,
  wear_outs: [Day?],
  later: [Day?],
  wanted: Interval,
) -> (Int, Int) {
  a = candidate.proposer.drive
  b = candidate.partner.drive
  (
    shortfall_around(a, b, layout.holders[group], wear_outs, wanted),
    shortfall_around(a, b, holders_after(layout, candidate, group), later, wanted),
  )
}

fn holders_after(layout: Layout, candidate: Exchange, group: GroupId) -> List<DriveId> {
  Exchange { proposer, partner } = candidate
  holders = layout.holders[group]
  if group == proposer.gives {
    return exchange.moved(holders, proposer.drive, partner.drive)
  }

  if group == partner.gives {
    return exchange.moved(holders, partner.drive, proposer.drive)
  }

  holders
}

// Between equal gains, prefer less copying, and then the smaller change in write rates.
fn upheaval(fleet: Fleet, candidate: Exchange) -> (Int, Int) {
  given = fleet.groups[candidate.proposer.gives]
  taken = fleet.groups[candidate.partner.gives]
  (given.size + taken.size, (given.daily_writes - taken.daily_writes).abs())
}
