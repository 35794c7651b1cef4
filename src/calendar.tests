import ./fleet { Days }
import ./samples { Few, Soon }

const weekly = Crew { first_visit_day: 3, every_days: 7, drives_per_visit: 2 }
const single = Crew { first_visit_day: 0, every_days: 10, drives_per_visit: 1 }

fn with_margin(margin_days: Days, drives_per_visit: DrivesPerVisit = 1) -> Crew {
  Crew { ..single, drives_per_visit, margin_days }
}

// The calendar as pairs of a drive and its visit. A new drive lasts for 1,000 days, unless
// `lifespans` has an entry for its node.
fn visits(
  crew: Crew,
  wear_outs: [Day?],
  lifespans: [Int?] = [],
  today: Day = 0,
) -> List<(DriveId, Day)> {
  var all = copy lifespans
  all.grow_to(wear_outs.size, 1000)
  plan(crew, today, wear_outs, all).map(booking => (booking.drive, booking.visit))
}

test "a drive gets the last visit before it wears out, and an idle one gets none" {
  expect visits(weekly, [30, none, 10, 9]) == [(3, 3), (2, 10), (0, 24)]
  expect visits(weekly, []).is_empty()
  expect visits(weekly, [1_000_000_000_000]) == [(0, 999_999_999_995)]
}

test "drives are brought forward when a visit is full" {
  expect visits(weekly, [20, 20, 20, 20, 20]) == [(0, 3), (1, 10), (2, 10), (3, 17), (4, 17)]
}

test "drives are late when there aren't enough visits left" {
  expect visits(weekly, [12, 12, 12, 2], today: 4) == [(3, 10), (0, 10), (1, 17), (2, 17)]
  expect days_late(weekly, 4, [12, 12, 12, 2]) == 8 + 5 + 5
}

test "the crew can keep the calendar, and no order of work has fewer late days" (
  first_visit_day: Soon,
  every_days: Few,
  drives_per_visit: Few,
  today: Soon,
  days: List<Soon>,
  margin: Soon,
) {
  crew = Crew { first_visit_day, every_days, drives_per_visit, margin_days: each(0, margin) }
  wear_outs: List<Day?> = days.map(day => some(Int(day)))
  bookings = plan(crew, today, wear_outs, List.filled(days.size, some(1000)))
  expect bookings.map(booking => booking.drive).sorted() == List.filled_by(days.size, id => id)
  for booking in bookings {
    expect booking.wears_out == days[booking.drive]
    expect booking.visit >= max(today, first_visit_day)
    expect (booking.visit - first_visit_day) % every_days == 0
    expect bookings.count(other => other.visit == booking.visit) <= drives_per_visit
  }

  // The best that a crew can do is to fill every visit with the most urgent drives.
  var waiting = days.sorted().reversed(), visit: Int = first_visit_day, least_late = 0
  while not waiting.is_empty() {
    if visit >= today {
      for _ in 0..drives_per_visit { least_late += max(visit - (waiting.pop() else break), 0) }
    }

    visit += every_days
  }

  expect days_late(crew, today, wear_outs) == least_late
}

test "the oldest drive is brought forward, even if a newer one wears out first" {
  expect visits(single, [41, 42], [1000, 1000]) == [(0, 30), (1, 40)]
  expect visits(single, [41, 42], [100, 1000]) == [(1, 30), (0, 40)]
}

test "a node that needs no more drives is the one that's brought forward" {
  expect visits(single, [25, 25], [1000, none]) == [(1, 10), (0, 20)]
}

test "places are kept for a busy drive's successors" {
  // They're due on days 30 and 50.
  expect visits(single, [10, 50, 50], [20, 1000, 1000]) == [(0, 10), (1, 20), (2, 40)]
}

test "a drive is shown as late if successors will take the places ahead of it" {
  expect visits(single, [0, 25], [1000, 1000]) == [(0, 0), (1, 20)]
  expect visits(single, [0, 25], [each(0, 10), 1000]) == [(0, 0), (1, 30)]
}

test "places are kept for ten years, and no longer" {
  // Drive 0's successors are due on days 30, 50 and so on, so the other gets the visit before.
  expect visits(single, [10, 3650], [20, 10_000]) == [(0, 10), (1, 3640)]
  expect visits(single, [10, 3670], [20, 10_000]) == [(0, 10), (1, 3670)]
}

test "a successor isn't fitted at a visit that's over" {
  // Drive 0 is replaced on day 10, so its successor is due on day 40, and not on day 30.
  expect visits(single, [5, each(30, 40)], [30, 1000], today: 1) == [(0, 10), (1, 30)]
}

test "exactly the margin is enough, and a day less isn't" {
  expect visits(with_margin(5), [45], [1000]) == [(0, 40)]
  expect visits(with_margin(5), [44], [1000]) == [(0, 30)]
}

test "the oldest drive is brought forward, unless the other would lose its margin" {
  expect visits(with_margin(5), [45, 46], [100, 1000]) == [(1, 30), (0, 40)]
  expect visits(with_margin(5), [44, 46], [100, 1000]) == [(0, 30), (1, 40)]
}

test "the margin doesn't make a drive with a short life count as older" {
  // Both are due on day 20. Drive 0 was new on day 31, and drive 1 on day 29.
  expect visits(with_margin(20), [41, 49], [10, 20]) == [(1, 10), (0, 20)]
}

test "drives that are too near their end take the soonest places, in order of wearing out" {
  margin = each(50, 36_500)
  expect visits(with_margin(margin, drives_per_visit: 2), [42, 41, 40], [1000, 1000, 100])
    == [(2, 0), (1, 0), (0, 10)]
}

test "the places that are kept for successors have the margin" {
  // They wear out on days 35 and 55, so they're due on days 30 and 50.
  expect visits(with_margin(5), [15, 55, 55], [25, 1000, 1000]) == [(0, 10), (1, 20), (2, 40)]

  // With a day less, each needs the very next visit.
  expect visits(with_margin(5), [15, 55], [24, 1000]) == [(1, 0), (0, 10)]
}

test "a node whose drives never have the margin gets one place at each visit" {
  lifespan = each(-1, 0, 20, 109)
  expect visits(with_margin(100, drives_per_visit: 2), [20, 90], [lifespan, 1000])
    == [(0, 0), (1, 0)]
  expect visits(with_margin(100, drives_per_visit: 2), [20, 150, 150], [lifespan, 1000, 1000])
    == [(0, 0), (1, 40), (2, 50)]
}

test "places are kept for ten years of visits, whatever the margin" {
  expect visits(with_margin(500), [510, 4150], [520, 10_000]) == [(0, 10), (1, 3640)]
  expect visits(with_margin(500), [510, 4170], [520, 10_000]) == [(0, 10), (1, 3670)]
}

// A new drive lasts until the next visit with its margin, and for `spare_days` more.
data Sample { wears_out: Soon, spare_days: Soon }

test "a margin books drives as if they all wore out that much sooner, and keeps their dates" (
  every_days: Few,
  drives_per_visit: Few,
  margin_days: Soon,
  today: Soon,
  drives: List<Sample>,
) {
  plain = Crew { first_visit_day: 2, every_days, drives_per_visit }
  sooner = plan(
    plain,
    today,
    drives.map(drive => some(drive.wears_out - margin_days)),
    drives.map(drive => some(every_days + drive.spare_days)),
  )

  bookings = plan(
    Crew { ..plain, margin_days },
    today,
    drives.map(drive => some(Int(drive.wears_out))),
    drives.map(drive => some(every_days + drive.spare_days + margin_days)),
  )

  expect bookings
    == sooner.map(booking => Booking { ..booking, wears_out: drives[booking.drive].wears_out })
}
