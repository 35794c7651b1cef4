// Looks for an exchange that's worth proposing. It only suggests: exchange.approve decides.
import random { Rng }
import ./exchange { Exchange, Refusal, Side }
import ./fleet { Day, DriveId, Fleet, GroupId, Hour, HourOfDay, Interval, day_of, hour_of_day }
import ./forecast { Layout, Reading }
import ./separation { group_shortfall, shortfall_around }

// These bound the work of one turn. In a large fleet, later turns try other exchanges.
const candidates_per_turn = 400
const fewest_approvals = 32

// A fleet with no more drives and groups together than this judges every candidate.
const small_fleet_size = 80

// An approval takes time in step with the fleet's size, so a larger fleet gets as many as would
// take a small fleet's time.
fn approvals_per_turn(fleet: Fleet) -> Int {
  size = fleet.drives.size + fleet.groups.size
  max(candidates_per_turn * small_fleet_size / size, fewest_approvals)
}

// What a node's search carries over from one turn to the next. `swept` is how far it has got in
// going through its exchanges in order.
pub data Search { rng: Rng, swept: Size = 0 }

// What a node may exchange: one of its drive's `movable` replicas, with one of `partners`.
pub data Choices { drive: DriveId, movable: List<GroupId>, partners: List<DriveId> }

// An exchange that would be approved if these readings were current. It's the best of those that
// were tried.
pub fn Search.suggest(
  edit self,
  fleet: Fleet,
  readings: [Reading],
  choices: Choices,
  now: Hour,
) -> Exchange? {
  layout = Layout(fleet, readings)
  if not is_at_risk(fleet, layout, readings[choices.drive].groups) { return none }

  judge = Judge(fleet, readings, layout, now)
  pairings = Pairings(readings, choices)
  sampled = pairings.sample(edit @rng).filter_map(candidate => judge.rate(candidate))
  if judge.best_of(sampled) is some(found) { return found }

  // The most promising may be refused every day, and a sample may keep missing the one that
  // wouldn't be. So unless that was all of them, the search also goes through them in order.
  has_tried_all =
    pairings.count() <= candidates_per_turn and sampled.size <= approvals_per_turn(fleet)
  if has_tried_all { none } else { judge.best_of(@sweep(judge, pairings)) }
}

fn is_at_risk(fleet: Fleet, layout: Layout, groups: [GroupId]) -> Bool {
  wear_outs = layout.wear_outs()
  groups.any(group => group_shortfall(layout.holders[group], wear_outs, fleet.separation_days) > 0)
}

// Rates the pairings in order, from where the last sweep stopped. It stops once it has as many as a
// turn can judge, so none is passed without being judged.
fn Search.sweep(edit self, judge: Judge, pairings: Pairings) -> List<Rated> {
  var next = List<Rated>()
  for _ in 0..min(pairings.count(), candidates_per_turn) {
    if next.size == approvals_per_turn(judge.fleet) { break }
    at = @swept % pairings.count()
    @swept = at + 1
    if judge.rate(pairings.get(at)) is some(rated) { next.push(rated) }
  }

  next
}

// Every pairing of one of a drive's `own` replicas with one of the `others`.
data Pairings { drive: DriveId, own: [GroupId], others: List<Side> }

fn Pairings.new(readings: [Reading], choices: Choices) -> Pairings {
  var others = List<Side>()
  for other in choices.partners {
    for group in readings[other].groups { others.push(Side { drive: other, gives: group }) }
  }

  Pairings { drive: choices.drive, own: choices.movable, others }
}

fn Pairings.count(self) -> Int { @own.size * @others.size }

fn Pairings.get(self, at: Int) -> Exchange {
  Exchange {
    proposer: Side { drive: @drive, gives: @own[at % @own.size] },
    partner: @others[at / @own.size],
  }
}

// All of them, or a random few if there are many.
fn Pairings.sample(self, edit rng: Rng) -> List<Exchange> {
  count = @count()
  List.filled_by(min(count, candidates_per_turn), i => {
    @get(if count > candidates_per_turn { rng.below(count) } else { i })
  })
}

// What one turn's candidates are judged by.
data Judge {
  fleet: read Fleet,
  readings: [Reading],
  layout: read Layout,
  wear_outs: List<Day?>,
  is_safe: List<Bool>,
  today: Day,
  hour: HourOfDay,
}

fn Judge.new(fleet: Fleet, readings: [Reading], layout: Layout, now: Hour) -> Judge {
  wear_outs = layout.wear_outs()
  is_safe =
    layout.holders.map(holders => group_shortfall(holders, wear_outs, fleet.separation_days) == 0)
  Judge { fleet, readings, layout, wear_outs, is_safe, today: day_of(now), hour: hour_of_day(now) }
}

// `gain` is how far the exchange would lower the shortfall.
data Rated { exchange: Exchange, gain: Int }

// The candidate with its gain, or none if it's quick to tell that it would be refused.
fn Judge.rate(self, candidate: Exchange) -> Rated? {
  if candidate.obstacle(@fleet, @layout) is not none { return none }
  if candidate.harm_to_own_drives(@fleet, @layout, @today) is not none { return none }
  gain = try @gain_of(candidate)
  if gain > 0 { Rated { exchange: candidate, gain } } else { none }
}

// The candidate with the most gain that would be approved, of as many as one turn can judge.
fn Judge.best_of(self, rated: [Rated]) -> Exchange? {
  ranked = rated.sorted_by(each => (-each.gain, upheaval(@fleet, each.exchange)))
  shortlist = ranked.first_items(approvals_per_turn(@fleet))
  for at, each in shortlist {
    refusal = @refusal(each.exchange) else return each.exchange
    if refusal is :loses_groups { return @first_without_losses(shortlist[at + 1..]) }
  }

  none
}

// The first that would be approved. Once one exchange would lose a group, the rest often would, so
// this asks that first. It takes one calendar to tell, where an approval takes three.
fn Judge.first_without_losses(self, shortlist: [Rated]) -> Exchange? {
  losses_now = exchange.loss_count(@fleet, @layout, @today)
  for each in shortlist {
    after = exchange.layout_after(@fleet, @layout, each.exchange, @today)
    if exchange.loss_count(@fleet, after, @today) > losses_now { continue }
    if @refusal(each.exchange) is none { return each.exchange }
  }

  none
}

fn Judge.refusal(self, candidate: Exchange) -> Refusal? {
  _ = exchange.approve(@fleet, @layout, candidate, @today, @hour) catch refusal { return refusal }
  none
}

// How far the shortfall would drop, or none if a safe group would become risky. Only the groups on
// the two drives can change.
fn Judge.gain_of(self, candidate: Exchange) -> Int? {
  Exchange { proposer, partner } = candidate
  (proposer_gauge, partner_gauge) = exchange.gauges_after(@fleet, @layout, candidate, @today)
  var later = copy @wear_outs
  later[proposer.drive] = proposer_gauge.wear_out()
  later[partner.drive] = partner_gauge.wear_out()

  var affected = copy @readings[proposer.drive].groups
  for group in @readings[partner.drive].groups {
    if not @layout.holders[group].has(proposer.drive) { affected.push(group) }
  }

  var gain = 0
  for group in affected {
    (before, after) =
      shortfalls(@layout, candidate, group, @wear_outs, later, @fleet.separation_days)
    if @is_safe[group] and after > 0 { return none }
    gain += before - after
  }

  gain
}

// The part of a group's shortfall that the exchange can change, before it and after it. This runs
// for every candidate, so it mustn't compare every pair of copies.
fn shortfalls(
  layout: Layout,
  candidate: Exchange,
  group: GroupId,
  wear_outs: [Day?],
  later: [Day?],
  wanted: Interval,
) -> (Int, Int) {
  a = candidate.proposer.drive
  b = candidate.partner.drive
  (
    shortfall_around(a, b, layout.holders[group], wear_outs, wanted),
    shortfall_around(a, b, candidate.holders_after(layout, group), later, wanted),
  )
}

// Between equal gains, prefer less copying, and then the smaller change in write rates.
fn upheaval(fleet: Fleet, candidate: Exchange) -> (Int, Int) {
  given = fleet.groups[candidate.proposer.gives]
  taken = fleet.groups[candidate.partner.gives]
  (given.size + taken.size, (given.daily_writes - taken.daily_writes).abs())
}
