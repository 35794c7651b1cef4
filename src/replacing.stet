// The crew's visits, and the drives that they take out.
part of simulation

// The bookings that the crew has carried out.
spec fn fitted(log: [Entry]) -> [calendar.Booking] {
  log.filter_map(entry => if entry.happening is :replaced(booking, _) {
    some(booking)
  } else {
    none
  })
}

// The crew reads the drives themselves, and fits those that the calendar gives to this visit.
fn Simulation.receive_crew(edit self) {
  // It carries out all of today's bookings, and no other.
  claim if (old self).bookings() returns bookings {
    fitted(@log) == fitted(old @log) + bookings.filter(booking => booking.visit == @today())
  }

  claim every id, each in @nodes {
    if (old @nodes)[id].has_no_answers_before(@now / hours_per_day) {
      each.has_no_answers_before(@now / hours_per_day)
    }
  }

  claim hides_no_wear(old self, self)
  claim hides_no_loss(old self, self)

  today = @today()
  bookings = @bookings()
  for at, booking in bookings {
    invariant fitted(@log) == fitted(old @log) + bookings[..at].filter(each => each.visit == today)

    if booking.visit != today {
      prove bookings[at..].filter(each => each.visit == today).size == 0
      break
    }

    id = booking.drive
    @record(id, :replaced(booking, @nodes[id].drive.wear))
    @nodes[id].fit_new_drive()
    @machines[id].worn_out_on = none
    @notice_wear(id)
  }
}

// The wear of the drive that this entry takes out of the node, if it takes one out.
pub spec fn Entry.retired_from(self, id: DriveId) -> Wear? {
  if @drive == id and @happening is :replaced(_, wear) { wear } else { none }
}

// The wear of each drive that the node has had during the run.
pub fn Simulation.wear_of(self, id: DriveId) -> List<Wear> {
  claim result == @log.filter_map(entry => entry.retired_from(id)) + [@nodes[id].drive.wear]

  var wear = List<Wear>()
  for entry in @log {
    if entry.drive == id and entry.happening is :replaced(_, retired) { wear.push(retired) }
  }

  wear + [@nodes[id].drive.wear]
}
