import ./exchange { Side }
import ./samples { even_fleet }
import ./separation

test "a proposal is approved once the partner and the witnesses have answered" {
  var bench = proposed()
  held = bench.deliver_except(envelope => envelope.from == 3)
  expect bench.movers().is_empty()
  for envelope in held { bench.deliver(envelope) }
  bench.deliver_all()
  expect bench.movers() == [0, 2]
}

test "a proposal from a stale report is refused when the current one shows no gain" {
  var bench = Bench(even_fleet())
  for id in [1, 3] { bench.nodes[id].drive.write(20_000, false) }
  bench.tick(0, 0)
  bench.deliver_all()
  expect bench.out.events is [:proposed(_), :withdrew(:refused(:no_gain))]
  expect bench.is_quiet()
}

test "a proposer that can't account for every copy withdraws" {
  var bench = Bench(even_fleet())
  bench.nodes[0].readings[3].groups = []
  bench.tick(0, 0)
  bench.deliver_all()
  expect bench.out.events is [:proposed(_), :withdrew(:lost_track)]
}

test "when every node proposes at once, only the oldest proposal is approved" {
  var bench = Bench(even_fleet())
  for id in 0..4 { bench.tick(id, id) }
  bench.deliver_all()
  for now in 4..6 {
    for id in 0..4 { bench.tick(id, now) }
    bench.deliver_all()
  }

  expect bench.movers() == [0, 2]
  expect bench.out.events.count(event => event is :withdrew(:gave_way)) == 3
}

test "a silent witness makes the proposer give up, and free its partner" {
  var bench = proposed()
  for now in 1..=patience_hours {
    bench.deliver_except(envelope => envelope.to == 1)
    expect not bench.is_quiet()
    bench.tick(0, now)
  }

  bench.deliver_all()
  expect bench.out.events is [:proposed(_), :withdrew(:timed_out)]
  expect bench.is_quiet()
}

test "a proposal is given up after 48 hours" {
  var bench = proposed()
  bench.tick(0, 47)
  expect bench.out.events is [:proposed(_)]
  bench.tick(0, 48)
  expect bench.out.events is [:proposed(_), :withdrew(:timed_out)]
}

test "a partner keeps its promise through a crash, until it hears that the proposer forgot" {
  var bench = proposed()
  bench.deliver_except(envelope => envelope.to == 0)
  for id in [0, 2] { bench.nodes[id].crash() }
  expect bench.nodes[2].role is :promised(_)
  bench.tick(2, 1)
  bench.deliver_all()
  expect bench.is_quiet()
}

test "a partner that missed the approval gets it by inquiring" {
  var bench = proposed()
  bench.deliver_except(envelope => envelope.message is :approved(_, _))
  bench.nodes[0].crash()
  expect bench.movers() == [0]
  bench.tick(2, 1)
  bench.deliver_all()
  expect bench.movers() == [0, 2]
}

test "a late answer to an earlier proposal doesn't count for a new one" {
  var bench = proposed()
  stale = bench.deliver_except(envelope => envelope.from == 3)
  bench.nodes[0].crash()
  bench.tick(2, 1)
  bench.deliver_all()

  bench.tick(0, 24)
  bench.deliver_except(envelope => envelope.from == 3)
  for envelope in stale { bench.deliver(envelope) }
  expect stale.size == 1 and bench.movers().is_empty()

  bench.tick(0, 25)
  bench.deliver_all()
  expect bench.movers() == [0, 2]
}

test "answers from before the crew's visit don't count after it" {
  var bench = Bench(even_fleet())
  for edit each in bench.nodes { each.take_writes(20_000, false) }
  bench.nodes[0].readings = bench.nodes.map(each => each.reading(9))
  bench.tick(0, 9 * 24)
  held = bench.deliver_except(envelope => envelope.from == 3)

  // Node 1 has answered, and node 3's answer is on its way. New drives leave nothing to gain.
  for id in [1, 3] { bench.nodes[id].fit_new_drive() }
  bench.tick(0, 10 * 24)
  for envelope in held { bench.deliver(envelope) }
  bench.deliver_all()
  expect bench.out.events is [:proposed(_), :withdrew(:refused(:no_gain))]
}

test "a proposer whose drive has been replaced judges the exchange by the new one" {
  var bench = Bench(even_fleet())
  for edit each in bench.nodes { each.take_writes(20_000, false) }
  bench.nodes[1].readings = bench.nodes.map(each => each.reading(9))
  bench.tick(1, 9 * 24 + 1)
  bench.deliver_except(envelope => envelope.from == 0)

  // The crew comes before node 1's hour to report. It fits a drive in each mirrored pair.
  for id in [1, 3] { bench.nodes[id].fit_new_drive() }
  bench.tick(1, 10 * 24)
  bench.deliver_all()
  expect bench.out.events is [:proposed(_), :withdrew(:refused(:no_gain))]
}

test "answers from before a load change don't count after it" {
  var bench = proposed()
  held = bench.deliver_except(envelope => envelope.from == 3)
  expect held.size == 1

  // Nodes 1 and 2 have answered, and node 3's answer is on its way. Each has to answer again.
  silent: DriveId = each(1, 2, 3)
  bench.change_load(1, 0, 301)
  bench.tick(0, 24)
  bench.out.sent.append(held)
  bench.deliver_except(envelope => envelope.to == silent)
  expect bench.movers().is_empty()

  bench.tick(0, 25)
  bench.deliver_all()
  expect bench.movers() == [0, 2]
}

test "a proposal is judged at the rates in force, and not those that suggested it" {
  var bench = proposed()
  bench.deliver_except(envelope => envelope.from == 3)
  bench.change_load(1, 1, 100)
  bench.tick(0, 24)
  bench.deliver_all()
  expect bench.out.events is [:proposed(_), :withdrew(:refused(:equally_busy))]
}

// Gives the node its daily turn to search, again and again, with nothing changing in between.
fn offer_within(turns: Int, take fleet: Fleet, id: DriveId) -> Exchange? {
  var bench = Bench(fleet)
  for _ in 0..turns {
    bench.tick(id, id % 24)
    if bench.out.events is [:proposed(offered)] { return offered }
  }

  none
}

type Decoys = Int where 0 <= it <= 600

test "refused exchanges, however many and whatever the reason, don't hide a good one" (
  seed: u32,
  flaw: samples.Flaw,
  count: Decoys,
) {
  set_time_limit(120s)
  var rng = random.new(seed), ids: List<DriveId> = [0, 1, 2, 3, 4, 5, 6, 7]
  rng.shuffle(edit ids)

  // A small fleet finds it at once, and a large one at 32 exchanges a day or better.
  turns = if count <= 60 { 1 } else { (2 * count + 6).ceil_div(32) }
  expect offer_within(turns, samples.decoy_fleet(ids, flaw, count), ids[0])?.partner.gives == 2
}

test "the search in order skips none of a node's replicas, wherever the busy one is listed" {
  // Each exchange of the busy group is next to one of an idle group, which can gain nothing.
  ids: List<DriveId> = [0, 1, 2, 3, 4, 5, 6, 7]
  var crowded = samples.decoy_fleet(ids, :behind_in_queue, 300)
  crowded.groups.insert(each(0, 1), samples.group(1, 0, [0, 1]))
  offered = offer_within(20, crowded, 0) else panic("there's a good exchange")
  expect crowded.groups[offered.partner.gives].first_holders == [4, 5]
}

test "a node that's at risk makes an offer exactly when some exchange would be approved" (
  seed: u32,
) {
  set_time_limit(120s)
  var rng = random.stream(seed, 1), mixed = samples.backlogged_fleet(seed)
  ids: List<DriveId> = List.filled_by(mixed.drives.size, id => id)
  mixed.groups.grow_by(rng.below(60), samples.group(1, 0, rng.sample(ids, 2)))
  layout = Layout(mixed, forecast.first_readings(mixed))
  wear_outs = layout.wear_outs()
  is_at_risk = mixed.first_groups(0).any(id => {
    separation.group_shortfall(layout.holders[id], wear_outs, mixed.separation_days) > 0
  })

  var is_possible = false
  for gives in mixed.first_groups(0) {
    for drive in ids[1..] {
      for gets in mixed.first_groups(drive) {
        trade = Exchange {
          proposer: Side { drive: 0, gives },
          partner: Side { drive, gives: gets },
        }

        _ = exchange.approve(mixed, layout, trade, 0, 0) catch _ { continue }
        is_possible = true
      }
    }
  }

  // No node has more than 8,000 exchanges to choose from.
  turns = if is_possible { 250 } else { 1 }
  expect (offer_within(turns, mixed, 0) is not none) == (is_at_risk and is_possible)
}
