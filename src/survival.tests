// Each drive's id is its position, and each pair is the day that it wears out and its visit.
fn booked(days: [(Day, Day)]) -> List<Booking> {
  List.filled_by(days.size, drive => Booking {
    drive,
    wears_out: days[drive].0,
    visit: days[drive].1,
  })
}

test "a group is lost when its last drive wears out, unless the crew comes for any by then" {
  expect coming_losses([[0, 1]], booked([(5, 21), (20, 40)]), 0) == [(20, 0)]
  expect coming_losses([[0, 1]], booked([(5, 20), (20, 40)]), 0) == []
  expect coming_losses([[0, 1]], booked([(5, 40), (20, 20)]), 0) == []
}

test "a group isn't lost if one of its drives isn't booked, or if none is known" {
  expect coming_losses([[0, 1], [1, 0], []], booked([(5, 40)]), 0) == []
}

test "a loss is still to come on its own day, and not on the next" {
  expect coming_losses([[0, 1]], booked([(5, 40), (20, 40)]), 20) == [(20, 0)]
  expect coming_losses([[0, 1]], booked([(5, 40), (20, 40)]), 21) == []
}

test "losses are soonest first, and then in the file's order" {
  expect coming_losses([[1], [0], [0, 1]], booked([(5, 40), (20, 40)]), 0)
    == [(5, 1), (20, 0), (20, 2)]
}
