import ./forecast { first_readings }
import ./samples { even_fleet, fleet_of, group, random_fleet }

fn every_choice(fleet: Fleet, drive: DriveId) -> Choices {
  Choices {
    drive,
    movable: fleet.first_groups(drive),
    partners: List.filled_by(fleet.drives.size - 1, id => if id < drive { id } else { id + 1 }),
  }
}

fn suggestion(fleet: Fleet, drive: DriveId) -> Exchange? {
  var search = Search { rng: random.new(1) }
  search.suggest(fleet, first_readings(fleet), every_choice(fleet, drive), 0)
}

// Four exchanges would clear the shortfall at the same cost, and the first one found is chosen.
test "an evenly worn drive offers a quiet replica for a busy one" {
  expect suggestion(even_fleet(), 0)
    == Exchange { proposer: Side { drive: 0, gives: 2 }, partner: Side { drive: 2, gives: 1 } }
}

test "nothing is suggested if the copies are apart already, or have nowhere to go" {
  var apart = even_fleet()
  apart.drives[0].written = 4000
  expect suggestion(apart, 0) is none
  expect suggestion(fleet_of(2, [group(10, 300, [0, 1]), group(10, 100, [0, 1])]), 0) is none
}

test "a fleet with too many exchanges to list is sampled" {
  groups = List.filled_by(80, id => group(10, id / 2 * 5, [id % 2 * 2, id % 2 * 2 + 1]))
  expect suggestion(fleet_of(4, groups), 0) is not none
}

test "a small fleet judges every candidate, and a larger one fewer" {
  counts = [80, 81, 500, 1000, 2000].map(size => approvals_per_turn(fleet_of(size, [])))
  expect counts == [400, 395, 64, 32, 32]
}

test "each sweep goes on from the last, and skips no exchange" {
  groups = List.filled_by(80, id => group(10, id / 2 * 5, [id % 2 * 2, id % 2 * 2 + 1]))
  crowded = fleet_of(4, groups)
  readings = first_readings(crowded)
  layout = Layout(crowded, readings)
  judge = Judge(crowded, readings, layout, 0)
  pairings = Pairings(readings, every_choice(crowded, 0))
  useful = List.filled_by(pairings.count(), at => pairings.get(at)).filter_map(it => judge.rate(it))
  expect useful.size > candidates_per_turn

  var search = Search { rng: random.new(1) }, swept = List<Rated>()
  while swept.size < 2 * useful.size { swept.append(search.sweep(judge, pairings)) }
  expect swept.first_items(2 * useful.size) == useful + useful
}

test "the quick estimate of a gain agrees with the whole fleet's shortfall" (seed: u32) {
  mixed = random_fleet(seed)
  readings = first_readings(mixed)
  layout = Layout(mixed, readings)
  judge = Judge(mixed, readings, layout, 5 * 24)
  var rng = random.new(seed)
  for candidate in Pairings(readings, every_choice(mixed, 0)).sample(edit rng) {
    if candidate.obstacle(mixed, layout) is not none { continue }
    after = exchange.layout_after(mixed, layout, candidate, 5)
    gain = judge.gain_of(candidate)
    was_risky = separation.risky_groups(layout.holders, layout.wear_outs(), 60)
    if separation.risky_groups(after.holders, after.wear_outs(), 60).all(id => was_risky.has(id)) {
      expect gain == separation.shortfall(layout, 60) - separation.shortfall(after, 60)
    } else {
      expect gain is none
    }
  }
}

test "a group that's only a day short of its separation is helped" {
  var near = even_fleet()
  near.drives[0].written = 3600  // Drive 0 wears out nine days before drive 1.
  near.drives[3].written = 50_000
  expect suggestion(near, 0) is not none
}
