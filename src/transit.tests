// Each side has five chunks to go, so the last ones are copied at 02:00 on day 8.
const evening = Transit {
  today: 7,
  hour: 22,
  left: 1000,
  daily_writes: 0,
  leaving_writes: 100,
  to_send: 50,
  to_receive: 50,
  hourly_copy: 10,
}

test "a drive that wears out during its move is dated by the write that uses it up" {
  expect Transit { ..evening, left: 120 }.wear_out() == 7
  expect Transit { ..evening, left: each(121, 150) }.wear_out() == 8
  expect Transit { ..evening, left: 151 }.wear_out() is none
}

test "a copy is cut off if its drive wears out by the hour of its last chunk" {
  expect Transit { ..evening, left: each(0, 120, 150) }.is_cut_off()
  expect not Transit { ..evening, left: 151 }.is_cut_off()
  expect not Transit { ..evening, left: 150, to_receive: 60, to_send: 40 }.is_cut_off()
  expect not Transit { ..evening, left: 0, to_send: 0 }.is_cut_off()
}

test "the slowest move can be overtaken by the heaviest writes" {
  rushed = Transit {
    ..evening,
    left: 1_000_000_000_000,
    daily_writes: 1_000_000_000_000,
    leaving_writes: 1_000_000_000,
    to_send: 1_000_000_000,
    hourly_copy: 1,
  }

  expect rushed.wear_out() == 7 and rushed.is_cut_off()
}
