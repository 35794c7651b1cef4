// Books each drive into one of the crew's visits.
import ./fleet { Crew, Day, DriveId, Hour }

pub data Booking { drive: DriveId, wears_out: Day, visit: Day }

// The crew comes before a day's writes, so a visit on the day that a drive wears out is in time.
pub fn Booking.days_late(self) -> Int { max(@visit - @wears_out, 0) }

// The calendar from `today` on, in order of wearing out. It has each drive that will wear out.
pub fn plan(crew: Crew, today: Day, wear_outs: [Day?]) -> List<Booking> {
  var due = List<(Day, DriveId)>()
  for drive, wear_out in wear_outs {
    if wear_out is some(day) { due.push((day, drive)) }
  }

  due.sort()
  visits = book_visits(crew, next_visit(crew, today), due.map(((day, _)) => day))
  List.filled_by(due.size, i => Booking { drive: due[i].1, wears_out: due[i].0, visit: visits[i] })
}

// The total of the days that worn-out drives would wait for the crew.
pub fn days_late(crew: Crew, today: Day, wear_outs: [Day?]) -> Int {
  plan(crew, today, wear_outs).sum(booking => booking.days_late())
}

pub fn next_visit(crew: Crew, today: Day) -> Day {
  if today <= crew.first_visit_day { return crew.first_visit_day }
  crew.first_visit_day + (today - crew.first_visit_day).round_up(crew.every_days)
}

pub fn is_visit_hour(crew: Crew, now: Hour) -> Bool { now == next_visit(crew, now / 24) * 24 }

// The visit that reaches the drive at this place in the queue, if every visit before it is full.
fn soonest_visit(crew: Crew, first_visit: Day, place: Size) -> Day {
  first_visit + place / crew.drives_per_visit * crew.every_days
}

// Gives each of the sorted deadlines the last visit that's in time and has room. Working back from
// the last one brings earlier drives forward to make room for those behind them.
fn book_visits(crew: Crew, first_visit: Day, deadlines: [Day]) -> List<Day> {
  claim result.size == deadlines.size
  claim every visit in result { visit >= first_visit }

  // Visits are in order, and no more than `drives_per_visit` drives in a row share one.
  claim every i in 1..result.size { result[i - 1] <= result[i] }
  claim every i in crew.drives_per_visit..result.size {
    result[i - crew.drives_per_visit] + crew.every_days <= result[i]
  }

  // A drive is late only if the drives ahead of it fill every earlier visit.
  claim every i, visit in result {
    visit <= deadlines[i] or visit == first_visit + i / crew.drives_per_visit * crew.every_days
  }

  var visits = List.filled(deadlines.size, first_visit)
  for i in reverse 0..deadlines.size {
    var latest = deadlines[i] - (deadlines[i] - first_visit).floor_mod(crew.every_days)
    if visits.get(i + 1) is some(next) { latest = min(latest, next) }
    if visits.get(i + crew.drives_per_visit) is some(full) {
      latest = min(latest, full - crew.every_days)
    }

    visits[i] = max(latest, soonest_visit(crew, first_visit, i))
  }

  visits
}
