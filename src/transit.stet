// When a drive that's in the middle of a move will wear out, if nothing holds the move up. A chunk
// is copied each way in this hour and each one after, and the clients' writes land at a day's end.
import ./fleet { Day, HourOfDay, Megabytes, day_of, hours_per_day }
import ./forecast { Gauge }

pub data Transit {
  today: Day,
  hour: HourOfDay,
  left: Megabytes,            // the drive's endurance
  daily_writes: Megabytes,    // to the replicas that it will have after the move
  leaving_writes: Megabytes,  // to the one that's leaving, on each day until that's copied
  to_send: Megabytes,
  to_receive: Megabytes,
  hourly_copy: Megabytes,
}
  where daily_writes >= 0
    and leaving_writes >= 0
    and to_send >= 0
    and to_receive >= 0
    and hourly_copy > 0

// What the drive has been charged after this many more rounds of copying and ends of days.
spec fn Transit.written(self, hours: Int, days: Int) -> Int {
  days * @daily_writes
    + min(days, @days_sending()) * @leaving_writes
    + min(hours * @hourly_copy, @to_receive)
}

spec fn Transit.lasts_through(self, day: Int) -> Bool {
  days = day - @today + 1
  @written(days * hours_per_day - @hour, days) < @left
}

fn Transit.hours_sending(self) -> Int {
  claim result >= 0 and (result - 1) * @hourly_copy < @to_send <= result * @hourly_copy

  @to_send.ceil_div(@hourly_copy)
}

// How many days end before the hour of the last chunk that's sent.
fn Transit.days_sending(self) -> Int {
  claim result >= 0
  claim if @to_send == 0 {
    result == 0
  } else {
    result * hours_per_day < @hour + @hours_sending() <= (result + 1) * hours_per_day
  }

  if @to_send == 0 { 0 } else { day_of(@hour + @hours_sending() - 1) }
}

// The day on which the drive is used up, or none if it never is.
pub fn Transit.wear_out(self) -> Day? {
  claim if result is some(last) { last >= @today }
  claim every day: Day {
    if day >= @today { @lasts_through(day) == (day < (result else day + 1)) }
  }

  // Each of the move's two costs is paid at a steady rate until it's all paid. So charging one all
  // at once, or forever, can only give too early a date, and one of the four ways is exact.
  doubled = @days_sending() * @leaving_writes
  daily_copy = hours_per_day * @hourly_copy
  hours_gone = @hour * @hourly_copy
  both_at_once = try @used_up_on(doubled + @to_receive, 0)
  sending_on = try @used_up_on(@to_receive, @leaving_writes)
  receiving_on = try @used_up_on(doubled - hours_gone, daily_copy)
  both_on = try @used_up_on(-hours_gone, @leaving_writes + daily_copy)
  max(max(both_at_once, sending_on), max(receiving_on, both_on))
}

// Whether the drive wears out, or already has, before the replica that's leaving is wholly copied.
// If a chunk wears it out in the hour of the last one that it's to send, either may come first.
pub fn Transit.is_cut_off(self) -> Bool {
  claim result == (@to_send > 0 and @written(@hours_sending(), @days_sending()) >= @left)

  received = min(@hours_sending() * @hourly_copy, @to_receive)
  if @to_send == 0 { return false }
  if received >= @left { return true }
  @used_up_on(received, @leaving_writes) is some(day) and day < @today + @days_sending()
}

// The drive's last day if the move cost it `at_once` now, and `each_day` from now on.
fn Transit.used_up_on(self, at_once: Megabytes, each_day: Megabytes) -> Day? {
  require each_day >= 0
  claim if result is some(last) { last >= @today }
  claim every day: Day {
    if day >= @today {
      (at_once + (day - @today + 1) * (@daily_writes + each_day) < @left)
        == (day < (result else day + 1))
    }
  }

  daily_writes = @daily_writes + each_day
  Gauge { day: @today, left: @left - at_once, daily_writes, room: 0 }.wear_out()
}
