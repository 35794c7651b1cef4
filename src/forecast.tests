import ./samples

type Small = Int where 0 <= it <= 60

test "the forecast is the day on which daily writes reach the endurance" (
  left: Small,
  rate: Small,
) {
  gauge = Gauge { day: 7, left: left + 1, daily_writes: rate + 1, room: 0 }
  var day = 7, written = gauge.daily_writes
  while written < gauge.left {
    day += 1
    written += gauge.daily_writes
  }

  expect gauge.wear_out() == day
  expect gauge.left_on(day) > 0 and gauge.left_on(day + 1) <= 0
}

test "an idle drive never wears out, unless it already has" {
  expect Gauge { day: 3, left: 1, daily_writes: 0, room: 0 }.wear_out() is none
  expect Gauge { day: 3, left: 0, daily_writes: 0, room: 0 }.wear_out() == 3
}

test "even use wears out every drive on the same day" {
  even = samples.even_fleet()
  layout = Layout.new(even, first_readings(even))
  expect layout.gauges[0] == Gauge { day: 0, left: 100_000, daily_writes: 400, room: 700 }
  expect layout.holders[1] == [2, 3]
  expect layout.wear_outs().all(day => day == 249)
}

test "a new drive's life is what's left once it has been filled" {
  // Each drive holds 300 MB and takes 400 a day, so the fill costs it a day here.
  var even = samples.even_fleet()
  even.drives[0].endurance = 100_300
  even.drives[1].endurance = 100_301
  expect Layout.new(even, first_readings(even)).lifespans(even)[..2] == [249, 250]
}

test "an idle node is short-lived only if filling a new drive would use it up" {
  var idle = samples.fleet_of(2, [samples.group(10, 0, [0, 1])])
  idle.drives[0].endurance = 11
  idle.drives[1].endurance = 10
  expect Layout.new(idle, first_readings(idle)).short_lived(idle) == [(0, 1)]
}
