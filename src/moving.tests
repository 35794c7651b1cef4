// Node 0 sends group 2 to node 2 in five chunks, and gets group 1 in three.
fn approved() -> Bench {
  var bench = proposed()
  bench.deliver_all()
  bench
}

test "an exchange moves both replicas, and each drive pays for the one that it gets" {
  var bench = approved()
  for now in 4..9 {
    expect not bench.is_quiet()
    bench.tick_all(now)
    bench.deliver_all()
  }

  expect bench.is_quiet()
  expect bench.holders(1) == [0, 3] and bench.holders(2) == [1, 2]
  expect bench.nodes.map(node => node.drive.wear.copied) == [100, 0, 200, 0]
  expect bench.nodes[3].readings[0].groups == [0, 1]
}

test "a node keeps its copy for as long as no receipt arrives" {
  var bench = approved()
  for now in 4..200 {
    bench.tick_all(now)
    bench.deliver_except(envelope => envelope.to == 0 and envelope.message is :stored(_))
  }

  expect bench.holders(2) == [0, 1, 2]
  bench.tick(0, 200)
  bench.deliver_all()
  expect bench.holders(2) == [1, 2]
}

test "a crash in the middle of a copy costs one chunk" {
  var bench = approved()
  for now in 4..10 {
    if now == 6 { bench.nodes[2].crash() }
    bench.tick_all(now)
    bench.deliver_all()
  }

  expect bench.is_quiet() and bench.nodes[2].drive.wear.copied == 200 + 40
}

test "a repeated receipt discards nothing more" {
  var bench = approved(), receipts = List<Envelope>()
  for now in 4..7 {
    bench.tick_all(now)
    receipts.append(bench.deliver_except(envelope => envelope.message is :stored(_)))
  }

  for envelope in receipts + receipts { bench.deliver(envelope) }
  expect bench.nodes[2].move() is not none
  expect bench.out.events.count(event => event is :discarded(_)) == 1
}

test "replaying every message of a finished exchange changes nothing" {
  var bench = proposed(), history = List<Envelope>()
  for now in 4..10 {
    bench.deliver_except(envelope => {
      history.push(envelope)
      false
    })

    bench.tick_all(now)
  }

  drives = bench.nodes.map(node => node.drive)
  bench.out.sent = history
  bench.deliver_all()
  expect bench.is_quiet() and bench.nodes.map(node => node.drive) == drives
}

test "an approved move goes on after a load change, even if the partner hasn't heard of it" {
  var bench = proposed()
  bench.deliver_except(envelope => envelope.message is :approved(_, _))
  bench.change_load(1, 1, 100)
  for now in 28..35 {
    bench.tick_all(now)
    bench.deliver_all()
  }

  expect bench.holders(1) == [0, 3] and bench.holders(2) == [1, 2]
}

test "a node doesn't offer a replica that has just arrived" {
  var bench = approved()
  for now in 4..9 {
    bench.tick_all(now)
    bench.deliver_all()
  }

  expect bench.nodes[0].settled_groups(29) == [0]
  expect bench.nodes[0].settled_groups(30) == [0, 1]
}

test "a replica settles from the day that it arrives" {
  var bench = approved()
  for now in 100..105 {
    bench.tick_all(now)
    bench.deliver_all()
  }

  expect bench.nodes[0].settled_groups(33) == [0]
  expect bench.nodes[0].settled_groups(34) == [0, 1]
}
