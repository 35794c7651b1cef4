// Which groups a calendar will lose, because all their drives wear out before the crew comes.
import ./calendar { Booking }
import ./fleet { Day, DriveId, GroupId }

// Each of these drives is booked, wears out by `day`, and has its visit after it. One lasts until
// that very day.
pub spec fn is_lost_on(day: Day, drives: [DriveId], bookings: [Booking]) -> Bool {
  (every drive in drives {
    any booking in bookings {
      booking.drive == drive and booking.wears_out <= day < booking.visit
    }
  })
    and any last in bookings {
      drives.has(last.drive) and last.wears_out == day < last.visit
    }
}

spec fn will_be_lost(drives: [DriveId], bookings: [Booking], today: Day) -> Bool {
  any last in bookings {
    last.wears_out >= today and is_lost_on(last.wears_out, drives, bookings)
  }
}

// The groups that will be lost, with their dates: soonest first, and then in the file's order. A
// drive wears out at the end of a day, so a loss that's dated `today` is still to come.
pub fn coming_losses(
  holders: [List<DriveId>],
  bookings: [Booking],
  today: Day,
) -> List<(Day, GroupId)> {
  proved require calendar.books_no_drive_twice(bookings)

  claim every day: Day {
    every group: GroupId {
      result.has((day, group))
        == (group < holders.size and day >= today and is_lost_on(day, holders[group], bookings))
    }
  }

  claim result.size == holders.count(drives => will_be_lost(drives, bookings, today))
  claim result.is_sorted()

  booked = Map.of(bookings, booking => (booking.drive, booking))
  prove is_index_of(bookings, booked)

  var losses = List<(Day, GroupId)>()
  for at, drives in holders {
    // The losses are right for the groups so far.
    invariant every day: Day {
      every group: GroupId {
        losses.has((day, group))
          == (group < at and day >= today and is_lost_on(day, holders[group], bookings))
      }
    }

    invariant losses.size == holders[..at].count(each => will_be_lost(each, bookings, today))

    found = day_of_loss(drives, booked)
    prove every day: Day { (found == day) == is_lost_on(day, drives, bookings) }
    prove will_be_lost(drives, bookings, today) == (found is some(day) and day >= today)
    if found is some(day) and day >= today { losses.push((day, at)) }
  }

  losses.sort()
  losses
}

// Only late drives can lose a group.
pub proof fn late_drives_decide(
  holders: [List<DriveId>],
  late: [Booking],
  bookings: [Booking],
  today: Day,
) {
  require calendar.is_late_part(late, bookings)
  require calendar.books_no_drive_twice(late), calendar.books_no_drive_twice(bookings)
  claim coming_losses(holders, late, today).size == coming_losses(holders, bookings, today).size

  prove every drives in holders {
    will_be_lost(drives, late, today) == will_be_lost(drives, bookings, today)
  }
}

spec fn is_index_of(bookings: [Booking], booked: Map<DriveId, Booking>) -> Bool {
  (every booking in bookings { booked.get(booking.drive) == booking })
    and every drive, booking in booked { booking.drive == drive and bookings.has(booking) }
}

fn day_of_loss(drives: [DriveId], booked: Map<DriveId, Booking>) -> Day? {
  claim every day: Day {
    (result == day)
      == ((every drive in drives {
        booked.get(drive) is some(booking) and booking.wears_out <= day < booking.visit
      }) and any drive in drives { booked.get(drive)?.wears_out == day })
  }

  // A node with stale reports may know of no drive that holds the group.
  Booking { wears_out, visit, .. } = try booked.get(try drives.first())
  var last_wear_out = wears_out, first_visit = visit
  for at, drive in drives {
    // Those are the latest wear-out and the earliest visit of the drives so far.
    invariant every done in drives[..at] {
      booked.get(done) is some(each)
        and each.wears_out <= last_wear_out
        and each.visit >= first_visit
    }

    invariant any one in drives { booked.get(one)?.wears_out == last_wear_out }
    invariant any one in drives { booked.get(one)?.visit == first_visit }

    booking = try booked.get(drive)
    last_wear_out = max(last_wear_out, booking.wears_out)
    first_visit = min(first_visit, booking.visit)
  }

  if last_wear_out < first_visit { last_wear_out } else { none }
}
