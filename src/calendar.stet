// Books each drive into one of the crew's visits.
import ./fleet { Crew, Day, DriveId, DrivesPerVisit, Hour, day_of, hours_per_day, start_of }

pub data Booking { drive: DriveId, wears_out: Day, visit: Day }

// The crew comes before a day's writes, so a visit on the day that a drive wears out is in time.
pub fn Booking.days_late(self) -> Int { max(@visit - @wears_out, 0) }

// The last day on which replacing a drive gives it the crew's margin.
fn deadline(crew: Crew, wears_out: Day) -> Day { wears_out - crew.margin_days }

spec fn is_visit_day(crew: Crew, day: Int) -> Bool {
  day >= crew.first_visit_day and (day - crew.first_visit_day) % crew.every_days == 0
}

spec fn has_margin(crew: Crew, booking: Booking) -> Bool {
  booking.wears_out - booking.visit >= crew.margin_days
}

spec fn is_too_near(crew: Crew, today: Day, booking: Booking) -> Bool {
  booking.wears_out - next_visit(crew, today) < crew.margin_days
}

// Each visit before this booking's is filled by drives that wear out no later.
spec fn is_fitted_soonest(crew: Crew, today: Day, bookings: [Booking], at: Int) -> Bool {
  bookings.get(at) is some(booking)
    and booking.visit == next_visit(crew, today) + at / crew.drives_per_visit * crew.every_days
    and every ahead in 0..at { bookings[ahead].wears_out <= booking.wears_out }
}

pub spec fn books_no_drive_twice(bookings: [Booking]) -> Bool {
  every a in bookings {
    every b in bookings { a.drive != b.drive or a == b }
  }
}

// The calendar from `today` on, in order of visits. It has each drive that will wear out.
// `lifespans` says for how many days a new drive would last in each node.
pub fn plan(crew: Crew, today: Day, wear_outs: [Day?], lifespans: [Int?]) -> List<Booking> {
  // Each drive that will wear out is booked exactly once, with its own forecast, and no other is.
  claim every drive, wear_out in wear_outs {
    result.count(booking => booking.drive == drive) == if wear_out is none { 0 } else { 1 }
  }

  claim every booking in result {
    booking.drive < wear_outs.size and wear_outs[booking.drive] == booking.wears_out
  }

  // The crew comes on each of those days, none of them is past, and none has too many drives.
  claim every booking in result { is_visit_day(crew, booking.visit) and booking.visit >= today }
  claim every day: Day {
    result.count(booking => booking.visit == day) <= crew.drives_per_visit
  }

  claim is_in_visit_order(result)
  claim books_no_drive_twice(result)

  // A drive is short of its margin, or late, only if it has that very visit in a queue of these
  // drives and their successors.
  claim if queue(crew, today, lives(crew, today, wear_outs, lifespans).wear_outs) returns queued {
    every booking in result { has_margin(crew, booking) or queued.has(booking) }
  }

  // Drives that are too near their end for the margin take the very first places, in order of
  // wearing out. No other drive, and no successor, is ahead of them.
  claim every i, booking in result {
    if is_too_near(crew, today, booking) { is_fitted_soonest(crew, today, result, i) }
  }

  // A drive that's late in that queue is just as late here.
  claim if queue(crew, today, lives(crew, today, wear_outs, lifespans).wear_outs) returns queued {
    every booking in queued {
      if booking.drive < wear_outs.size and booking.visit > booking.wears_out {
        result.has(booking)
      }
    }
  }

  all = lives(crew, today, wear_outs, lifespans)
  var bookings = queue(crew, today, all.wear_outs)
  spec in_queue = bookings
  fit_oldest_first(crew, edit bookings, all.starts)
  prove every drive, wear_out in wear_outs {
    all.wear_outs[drive] == wear_out
      and bookings.count(booking => booking.drive == drive) == if wear_out is none { 0 } else { 1 }
  }

  prove every booking in bookings {
    booking.drive < all.wear_outs.size and all.wear_outs[booking.drive] == booking.wears_out
  }

  prove every i, booking in bookings {
    if is_too_near(crew, today, booking) { booking == in_queue[i] }
  }

  prove every i, booking in bookings {
    if is_too_near(crew, today, booking) {
      every j in 0..=i {
        bookings[j] == in_queue[j] and bookings[j].drive < wear_outs.size
      }
    }
  }

  prove every i, booking in bookings {
    if is_too_near(crew, today, booking) { is_fitted_soonest(crew, today, bookings, i) }
  }

  proof filter_keeps_front(crew, today, bookings, wear_outs.size)
  bookings.filter(booking => booking.drive < wear_outs.size)
}

// Leaving out the successors moves no drive that's too near its end, since none is ahead of it.
proof fn filter_keeps_front(crew: Crew, today: Day, bookings: [Booking], in_service: Int) {
  require every i, booking in bookings {
    if is_too_near(crew, today, booking) {
      every j in 0..i { bookings[j].drive < in_service }
    }
  }

  spec kept = bookings.filter(booking => booking.drive < in_service)
  claim every i, booking in kept {
    if is_too_near(crew, today, booking) {
      every j in 0..=i { kept[j] == bookings[j] }
    }
  }

  if bookings.size > 0 {
    filter_keeps_front(crew, today, bookings[..bookings.size - 1], in_service)
  }
}

// The part of the calendar that's late. It skips `fit_oldest_first`, which is slow and moves no
// late drive, because nodes ask for this whenever they judge an exchange.
pub fn late_bookings(
  crew: Crew,
  today: Day,
  wear_outs: [Day?],
  lifespans: [Int?],
) -> List<Booking> {
  claim if plan(crew, today, wear_outs, lifespans) returns bookings {
    is_late_part(result, bookings)
  }

  claim books_no_drive_twice(result)

  all = lives(crew, today, wear_outs, lifespans)
  queue(crew, today, all.wear_outs).filter(booking => {
    booking.drive < wear_outs.size and booking.visit > booking.wears_out
  })
}

pub spec fn is_late_part(late: [Booking], bookings: [Booking]) -> Bool {
  (every booking in late { bookings.has(booking) })
    and every booking in bookings { booking.visit <= booking.wears_out or late.has(booking) }
}

spec fn is_in_visit_order(bookings: [Booking]) -> Bool {
  every i, later in bookings {
    every j in 0..i { bookings[j].visit <= later.visit }
  }
}

// This bounds the work when one drive is hardly written to, and others are replaced often.
const days_ahead = 3650

// When each drive was new and when it will wear out, going by its node's present writes.
data Lives { starts: List<Day>, wear_outs: List<Day?> }

// How long before wearing out a drive counts as having been new. However short its life, it stays
// in its node from one visit to the next. The margin makes no drive older, so it plays no part.
fn days_in_service(crew: Crew, lifespan: Int) -> Int { max(lifespan, crew.every_days) }

// However soon its drives are due, a node only gets one at each visit. So a successor counts as
// lasting until the visit after its own, and for the margin beyond that.
fn successor_lifespan(crew: Crew, lifespan: Int) -> Int {
  max(lifespan, crew.every_days + crew.margin_days)
}

// The drives in service, followed by the successors that will need a visit as soon as the last of
// them does. Each successor is taken to be fitted just in time for the margin.
fn lives(crew: Crew, today: Day, wear_outs: [Day?], lifespans: [Int?]) -> Lives {
  claim wear_outs.is_prefix_of(result.wear_outs)

  // No successor is due at the crew's next visit, so none can take it from a drive that is.
  claim every i in wear_outs.size..result.wear_outs.size {
    result.wear_outs[i] is some(day)
      and day - crew.margin_days >= next_visit(crew, today) + crew.every_days
  }

  // No successor is fitted before the crew next comes.
  claim every i in wear_outs.size..result.starts.size {
    result.starts[i] >= next_visit(crew, today)
  }

  last_wear_out = wear_outs.filter_map(day => day).max() else today
  last_due = min(deadline(crew, last_wear_out), today + days_ahead)
  horizon = last_visit_by(crew, last_due) + crew.every_days
  var all = Lives { starts: List.filled(wear_outs.size, today), wear_outs: copy wear_outs }
  for drive, wear_out in wear_outs {
    day = wear_out else continue

    // A node that will be idle needs no more drives, so nothing is better to bring forward.
    lifespan = lifespans[drive] else {
      all.starts[drive] = Int.min_value()
      continue
    }

    all.starts[drive] = day - days_in_service(crew, lifespan)
    days = successor_lifespan(crew, lifespan)
    var fitted = max(last_visit_by(crew, deadline(crew, day)), next_visit(crew, today))
    while deadline(crew, fitted + days) < horizon {
      all.starts.push(fitted)
      all.wear_outs.push(fitted + days)
      fitted = last_visit_by(crew, deadline(crew, fitted + days))
    }
  }

  all
}

// No two are equal, so the calendar isn't shuffled from one visit to the next.
fn newness(booking: Booking, starts: [Day]) -> (Day, DriveId) {
  (starts[booking.drive], booking.drive)
}

// Of the drives that could wait for a visit, gives it to the newest, and brings the others forward.
// Replacing a drive only puts off its node's next need by the drive's age, so a busy drive that
// was brought forward would soon be back in the same queue.
fn fit_oldest_first(crew: Crew, edit bookings: List<Booking>, starts: [Day]) {
  proved require is_in_visit_order(bookings)

  // The visits stay as they were, and a drive is only moved to one that gives it its margin.
  claim bookings.size == old bookings.size
  claim every i, booking in bookings {
    booking.visit == (old bookings)[i].visit
      and (has_margin(crew, booking) or booking == (old bookings)[i])
  }

  claim every i, was in old bookings { has_margin(crew, was) or bookings[i] == was }

  // Drives only change places, and each keeps its own forecast.
  claim every drive: DriveId {
    bookings.count(booking => booking.drive == drive)
      == (old bookings).count(booking => booking.drive == drive)
  }

  claim every booking in bookings {
    any was in old bookings {
      was.drive == booking.drive and was.wears_out == booking.wears_out
    }
  }

  for place in reverse 0..bookings.size {
    visit = bookings[place].visit
    var newest = place
    for other in reverse 0..=place {
      if deadline(crew, bookings[other].wears_out) < visit { break }
      if newness(bookings[other], starts) > newness(bookings[newest], starts) { newest = other }
    }

    displaced = bookings[place]
    bookings[place] = Booking { ..bookings[newest], visit }
    bookings[newest] = Booking { ..displaced, visit: bookings[newest].visit }
  }
}

// Books the drives in order of wearing out, which leaves the fewest late days.
fn queue(crew: Crew, today: Day, wear_outs: [Day?]) -> List<Booking> {
  // Each drive that will wear out is booked exactly once, with its own forecast, and no other is.
  claim every drive, wear_out in wear_outs {
    result.count(booking => booking.drive == drive) == if wear_out is none { 0 } else { 1 }
  }

  claim every booking in result {
    booking.drive < wear_outs.size and wear_outs[booking.drive] == booking.wears_out
  }

  // The crew comes on each of those days, none of them is past, and none has too many drives.
  claim every booking in result { is_visit_day(crew, booking.visit) and booking.visit >= today }
  claim every day: Day {
    result.count(booking => booking.visit == day) <= crew.drives_per_visit
  }

  // No drive is fitted after one that wears out later.
  claim every i, later in result {
    every j in 0..i {
      result[j].wears_out <= later.wears_out and result[j].visit <= later.visit
    }
  }

  // A drive is short of its margin only if those ahead of it fill every earlier visit.
  claim every i, booking in result {
    has_margin(crew, booking)
      or booking.visit == next_visit(crew, today) + i / crew.drives_per_visit * crew.every_days
  }

  due = by_wear_out(wear_outs)
  visits = book_visits(crew, next_visit(crew, today), due.map(((day, _)) => deadline(crew, day)))
  bookings = List.filled_by(due.size, i => Booking {
    drive: due[i].1,
    wears_out: due[i].0,
    visit: visits[i],
  })

  prove every day: Day {
    bookings.count(booking => booking.visit == day) <= crew.drives_per_visit
  } by {
    no_day_is_overbooked(bookings, crew.drives_per_visit, day)
  }

  bookings
}

// The drives that will wear out, soonest first.
fn by_wear_out(wear_outs: [Day?]) -> List<(Day, DriveId)> {
  claim every drive, wear_out in wear_outs {
    result.count(each => each.1 == drive) == if wear_out is none { 0 } else { 1 }
  }

  claim every each in result { each.1 < wear_outs.size and wear_outs[each.1] == each.0 }
  claim every i, later in result {
    every j in 0..i { result[j].0 <= later.0 }
  }

  var due = List<(Day, DriveId)>()
  for drive, wear_out in wear_outs {
    // Each drive so far is listed once if it wears out. Sorting doesn't change a count.
    invariant every id, forecast in wear_outs {
      due.count(each => each.1 == id) == if id >= drive or forecast is none { 0 } else { 1 }
    }

    if wear_out is some(day) { due.push((day, drive)) }
  }

  due.sort_by_int(((day, _)) => day)
  due
}

// The bookings for a day are all among the `limit` that start with its first one.
proof fn no_day_is_overbooked(bookings: [Booking], limit: DrivesPerVisit, day: Day) {
  require every i, later in bookings {
    every j in 0..i { bookings[j].visit <= later.visit }
  }

  require every i in limit..bookings.size { bookings[i - limit].visit < bookings[i].visit }
  claim bookings.count(booking => booking.visit == day) <= limit

  if bookings.find_where(booking => booking.visit == day) is some(first) {
    end = min(first + limit, bookings.size)
    prove bookings[..first].count(booking => booking.visit == day) == 0
    prove bookings[end..].count(booking => booking.visit == day) == 0
  }
}

// The total of the days that worn-out drives would wait for the crew, leaving out successors.
pub fn days_late(crew: Crew, today: Day, wear_outs: [Day?]) -> Int {
  claim if queue(crew, today, wear_outs) returns bookings {
    result == bookings.sum(booking => if booking.visit > booking.wears_out {
      booking.visit - booking.wears_out
    } else {
      0
    })
  }

  queue(crew, today, wear_outs).sum(booking => booking.days_late())
}

pub fn next_visit(crew: Crew, today: Day) -> Day {
  claim is_visit_day(crew, result) and result >= today
  claim result == crew.first_visit_day or result - crew.every_days < today

  if today <= crew.first_visit_day { return crew.first_visit_day }
  crew.first_visit_day + (today - crew.first_visit_day).round_up(crew.every_days)
}

// This is before the crew's first visit if `day` is.
fn last_visit_by(crew: Crew, day: Day) -> Day {
  day - (day - crew.first_visit_day).floor_mod(crew.every_days)
}

pub fn is_visit_hour(crew: Crew, now: Hour) -> Bool {
  claim result == (now % hours_per_day == 0 and is_visit_day(crew, now / hours_per_day))

  now == start_of(next_visit(crew, day_of(now)))
}

// The visit that reaches the drive at this place in the queue, if every visit before it is full.
fn soonest_visit(crew: Crew, first_visit: Day, place: Size) -> Day {
  first_visit + place / crew.drives_per_visit * crew.every_days
}

// Gives each of the sorted deadlines the last visit that's in time and has room. Working back from
// the last one brings earlier drives forward to make room for those behind them.
fn book_visits(crew: Crew, first_visit: Day, deadlines: [Day]) -> List<Day> {
  claim result.size == deadlines.size
  claim every visit in result { visit >= first_visit }
  claim every visit in result { (visit - first_visit) % crew.every_days == 0 }

  // Visits are in order, and no more than `drives_per_visit` drives in a row share one.
  claim every i in 1..result.size { result[i - 1] <= result[i] }
  claim every i in crew.drives_per_visit..result.size {
    result[i - crew.drives_per_visit] + crew.every_days <= result[i]
  }

  // A drive misses its deadline only if the drives ahead of it fill every earlier visit.
  claim every i, visit in result {
    visit <= deadlines[i] or visit == first_visit + i / crew.drives_per_visit * crew.every_days
  }

  var visits = List.filled(deadlines.size, first_visit)
  for i in reverse 0..deadlines.size {
    var latest = deadlines[i] - (deadlines[i] - first_visit).floor_mod(crew.every_days)
    if visits.get(i + 1) is some(next) { latest = min(latest, next) }
    if visits.get(i + crew.drives_per_visit) is some(full) {
      latest = min(latest, full - crew.every_days)
    }

    visits[i] = max(latest, soonest_visit(crew, first_visit, i))
  }

  visits
}
