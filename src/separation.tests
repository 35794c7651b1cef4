import ./forecast
import ./samples

test pair_shortfall {
  5, 5, 10                 => 100
  5, 8, 10                 => 49
  8, 5, 10                 => 49
  5, 14, 10                => 1
  5, 15, 10                => 0
  5, none, 10              => 0
  none, none, 10           => 0
  0, 1_000_000_000_000, 10 => 0
}

const days: List<Day?> = [100, 103, 113, none, none]

test "every pair of a group's copies counts once" {
  expect group_shortfall([2, 0, 1], days, 14) == 11 * 11 + 4 * 4 + 1 * 1
  expect group_shortfall([0], days, 14) == 0
}

test "the fleet's shortfall adds up its groups" {
  even = samples.even_fleet()
  expect shortfall(Layout(even, forecast.first_readings(even)), 10) == 4 * 100
}

test "a group is risky if two copies are close, or it has only one" {
  holders: List<List<DriveId>> = [[1, 2], [2, 0, 1], [3, 4], [0, 3], [3]]
  expect risky_groups(holders, days, 10) == [1, 4]
  expect risky_groups(holders, days, 11) == [0, 1, 4]
}

test "the closest gap ignores order and idle drives" {
  expect closest_gap([1, 3, 2, 0], days) == 3
  expect closest_gap([0, 3], days) is none
}
