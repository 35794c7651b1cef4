// Which groups a calendar will lose, because all their drives wear out before the crew comes.
import ./calendar { Booking }
import ./fleet { Day, DriveId, GroupId }

// The groups that will be lost, with their dates: soonest first, and then in the file's order. A
// drive wears out at the end of a day, so a loss that's dated `today` is still to come.
pub fn coming_losses(
  holders: [List<DriveId>],
  bookings: [Booking],
  today: Day,
) -> List<(Day, GroupId)> {
  booked = Map.of(bookings, booking => (booking.drive, booking))
  var losses = List<(Day, GroupId)>()
  for group, drives in holders {
    if day_of_loss(drives, booked) is some(day) and day >= today { losses.push((day, group)) }
  }

  losses.sort()
  losses
}

fn day_of_loss(drives: [DriveId], booked: Map<DriveId, Booking>) -> Day? {
  // A node with stale reports may know of no drive that holds the group.
  Booking { wears_out, visit, .. } = try booked.get(try drives.first())
  var last_wear_out = wears_out, first_visit = visit
  for drive in drives {
    booking = try booked.get(drive)
    last_wear_out = max(last_wear_out, booking.wears_out)
    first_visit = min(first_visit, booking.visit)
  }

  if last_wear_out < first_visit { last_wear_out } else { none }
}
