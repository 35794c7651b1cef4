import ./fleet { Days }
import ./samples { fleet_of, group }

fn first_percent(fleet: Fleet) -> Int {
  percent(fleet, Layout(fleet, forecast.first_readings(fleet)))
}

// The load if new drives wear out this many days after they're fitted, and the crew comes every
// ten.
fn percent_with(lifespans: [Int], margin_days: Days = 0) -> Int {
  var steady = fleet_of(lifespans.size, List.filled_by(lifespans.size, id => group(7, 1, [id])))
  for id, days in lifespans { steady.drives[id].endurance = 7 + days + 1 }
  steady.crew.margin_days = margin_days
  first_percent(steady)
}

test "a visit on the day that a new drive wears out is in time" {
  expect percent_with([29]) == 50
  expect percent_with([30]) == 33
}

test "a visit has to give a new drive its margin, and exactly that is enough" {
  expect percent_with([33], margin_days: 4) == 50
  expect percent_with([34], margin_days: 4) == 33
}

test "a node needs no more than one drive at each visit" {
  expect percent_with([each(-1, 0, 9, 19)]) == 100
  expect percent_with([1000], margin_days: each(981, 1000, 36_500)) == 100
}

test "the load is rounded once and exactly, and a half goes up" {
  expect percent_with([30, 30]) == 67
  expect percent_with([80]) == 13
  expect percent_with(List.filled(11, 2000)) == 6  // Floats add up to just under 5.5.
  expect percent_with([2010, 1_000_000_000_000]) == 0
}

test "an idle node needs no drive, even if filling one would use it up" {
  var idle = fleet_of(2, [group(10, 0, [0])])
  idle.drives[0].endurance = each(10, 100_000)
  expect first_percent(idle) == 0
}
