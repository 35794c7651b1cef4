const perfect = Conditions { lost: 0, repeated: 0, late: 0, max_delay: 5 }

// Sends the numbers below 200, and returns those that arrive in each of the next seven hours.
fn arrivals(conditions: Conditions, seed: u32) -> List<List<Int>> {
  var network = Network<Int>.new(conditions, random.new(seed))
  for number in 0..200 { network.send(number) }

  List.filled_by(7, _ => {
    var arrived = List<Int>()
    while network.receive() is some(number) { arrived.push(number) }
    network.next_hour()
    arrived
  })
}

test "a perfect network delivers everything once, at once, in any order" (seed: u32) {
  hours = arrivals(perfect, seed)
  expect hours[0].sorted() == List.filled_by(200, number => number)
  expect not hours[0].is_sorted()
  expect hours.sum(arrived => arrived.size) == 200
}

test "messages are lost or repeated" {
  expect arrivals(Conditions { ..perfect, lost: 100 }, 1)[0].is_empty()
  expect arrivals(Conditions { ..perfect, repeated: 100 }, 1)[0].size == 400
  expect 70 < arrivals(Conditions { ..perfect, lost: 50 }, 1)[0].size < 130
}

test "late messages arrive within the longest delay" {
  hours = arrivals(Conditions { ..perfect, late: 100 }, 1)
  expect hours.map(arrived => not arrived.is_empty())
    == [false, true, true, true, true, true, false]
  expect hours.sum(arrived => arrived.size) == 200
}
