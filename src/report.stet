// What the command prints at the end of a run.
import decimal
import unicode
import ./calendar { Booking }
import ./crew_load
import ./fleet { Crew, Day, DriveId, Fleet, GroupId, Megabytes, day_of }
import ./separation
import ./simulation { Simulation }
import ./surprise { Surprise }
import ./survival

// `fitted` is the replacements during the run, and `booked` is the next one for each drive.
data Outcome {
  fitted: List<Booking>,
  booked: List<Booking>,
  risky: List<GroupId>,
  lost: List<(Day, GroupId)>,
  will_be_lost: List<(Day, GroupId)>,
  short_lived: List<(Int, DriveId)>,
  exposed_days: Int,
  load_percent: Int,
}

fn Outcome.new(run: Simulation) -> Outcome {
  // No loss that was logged is left out.
  claim every entry in run.log {
    if entry.happening is :lost(group) {
      any loss in result.lost { loss.1 == group }
    }
  }

  // The coming losses are those of the calendar that's printed.
  claim result.will_be_lost
    == survival.coming_losses(run.outlook().holders(), result.booked, run.today())
  claim result.short_lived == run.outlook().settled.short_lived(run.fleet)

  outlook = run.outlook()
  holders = outlook.holders()
  booked = run.bookings()
  var outcome = Outcome {
    fitted: [],
    booked,
    risky: separation.risky_groups(holders, outlook.wear_outs, run.fleet.separation_days),
    lost: [],
    will_be_lost: survival.coming_losses(holders, booked, run.today()),
    short_lived: outlook.settled.short_lived(run.fleet),
    exposed_days: run.exposed_days,
    load_percent: crew_load.percent(run.fleet, outlook.settled),
  }

  for entry in run.log {
    if entry.happening is :replaced(booking, _) { outcome.fitted.push(booking) }
    if entry.happening is :lost(group) { outcome.lost.push((day_of(entry.hour), group)) }
  }

  outcome
}

pub fn text(run: Simulation, without_moves: Simulation) -> Text {
  outcome = Outcome(run)
  var sections: List<Text> = [heading(run), comparison(Outcome(without_moves), outcome)]
  past = run.surprises_so_far()
  if not past.is_empty() { sections.push(surprises(run.fleet, past)) }
  if not outcome.lost.is_empty() {
    sections.push(losses(run.fleet, "Lost groups: every copy wore out", outcome.lost))
  }

  if not outcome.will_be_lost.is_empty() {
    title = "Groups that will be lost: every copy wears out before the crew comes"
    sections.push(losses(run.fleet, title, outcome.will_be_lost))
  }

  sections.push(replacements(run.fleet, outcome))
  if not outcome.short_lived.is_empty() {
    sections.push(short_lived_nodes(run.fleet, outcome.short_lived))
  }

  sections.extend([risks(run, outcome), extra_wear(run), faults(run)])
  sections.join("\n")
}

fn heading(run: Simulation) -> Text {
  "{run.fleet.drives.size.with_noun("drive")} and {run.fleet.groups.size.with_noun("group")}, "
    + "after {run.today().with_noun("day")} from {run.fleet.start}.\n"
}

fn comparison(before: Outcome, after: Outcome) -> Text {
  var rows: List<List<Text>> = [["", "Without moves", "With moves"]]
  for measure in Measure.all {
    rows.push([measure.label, measure.cell(before), measure.cell(after)])
  }

  unicode.format_table(rows, [:left, :right, :right])
}

table Measure  | label: Str {
  risky        | "Risky groups"
  lost         | "Groups lost"
  will_be_lost | "Groups that will be lost"
  fitted       | "Drives replaced so far"
  late         | "Late replacements"
  exposed      | "Days groups were exposed"
  early        | "Days of drive life unused"
  load         | "Crew's load"
}

fn Measure.of(self, outcome: Outcome) -> Int {
  bookings = outcome.fitted + outcome.booked
  match self {
    :risky => outcome.risky.size
    :lost => Set.of(outcome.lost.map(((_, group)) => group)).size
    :will_be_lost => outcome.will_be_lost.size
    :fitted => outcome.fitted.size
    :late => bookings.count(booking => booking.days_late() > 0)
    :exposed => outcome.exposed_days
    :early => bookings.sum(booking => max(booking.wears_out - booking.visit, 0))
    :load => outcome.load_percent
  }
}

fn Measure.cell(self, outcome: Outcome) -> Text {
  @of(outcome).with_commas() + if self is :load { "%" } else { "" }
}

fn surprises(fleet: Fleet, dated: [(Day, Surprise)]) -> Text {
  var rows: List<List<Text>> = [["Date", "Surprise"]]
  for (day, surprise) in dated {
    rows.push([date(fleet, day), describe_surprise(fleet, surprise)])
  }

  "Surprises so far\n" + unicode.format_table(rows, [])
}

pub fn describe_surprise(fleet: Fleet, surprise: Surprise) -> Text {
  match surprise {
    :load_changes(id, writes) => "{fleet.groups[id].name} takes {gigabytes(writes)} GB a day"
    :drive_fails(id) => "{fleet.drives[id].name} fails"
    :visit_missed => "the crew doesn't come"
  }
}

fn losses(fleet: Fleet, title: Str, dated: [(Day, GroupId)]) -> Text {
  var rows: List<List<Text>> = [["Date", "Group"]]
  for (day, group) in dated { rows.push([date(fleet, day), fleet.groups[group].name]) }
  "{title}\n" + unicode.format_table(rows, [])
}

fn replacements(fleet: Fleet, outcome: Outcome) -> Text {
  var rows: List<List<Text>> = [["Visit", "Drive", "Wears out", "Margin"]]
  for booking in outcome.fitted { rows.push(booking_row(fleet, booking) + ["done"]) }
  for booking in outcome.booked { rows.push(booking_row(fleet, booking)) }

  booked = Set.of(outcome.booked.map(booking => booking.drive))
  for id, drive in fleet.drives {
    if not booked.has(id) { rows.push(["none", drive.name, "never"]) }
  }

  calendar_title(fleet.crew) + unicode.format_table(rows, [:left, :left, :left, :right])
}

fn calendar_title(crew: Crew) -> Text {
  var terms = "{crew.drives_per_visit.with_noun("drive")} every {crew.every_days.with_noun("day")}"
  if crew.margin_days > 0 {
    terms.add(", with a margin of {crew.margin_days.with_noun("day")}")
  }

  "Replacement calendar: up to {terms}\n"
}

fn booking_row(fleet: Fleet, booking: Booking) -> List<Text> {
  margin = if booking.days_late() > 0 {
    "{booking.days_late().with_noun("day")} LATE"
  } else {
    (booking.wears_out - booking.visit).with_noun("day")
  }

  [
    date(fleet, booking.visit),
    fleet.drives[booking.drive].name,
    date(fleet, booking.wears_out),
    margin,
  ]
}

fn short_lived_nodes(fleet: Fleet, lives: [(Int, DriveId)]) -> Text {
  var rows: List<List<Text>> = [["Drive", "Lasts"]]
  for (days, id) in lives { rows.push([fleet.drives[id].name, days.with_noun("day")]) }
  "Short-lived nodes: a new drive wears out before the next visit\n"
    + unicode.format_table(rows, [:left, :right])
}

fn risks(run: Simulation, outcome: Outcome) -> Text {
  title = "Risky groups: copies that wear out less than {run.fleet.separation_days.with_noun("day")} apart\n"
  if outcome.risky.is_empty() { return title + "None.\n" }

  outlook = run.outlook()
  wear_outs = outlook.wear_outs
  holders = outlook.holders()
  var rows: List<List<Text>> = [["Group", "Closest", "Copies"]]

  // The worst come first, and nothing is worse than a single copy.
  risky = outcome.risky.sorted_by(id => separation.closest_gap(holders[id], wear_outs) else -1)
  for group in risky {
    drives = holders[group].sorted_by(id => wear_outs[id] else Int.max_value())
    gap = separation.closest_gap(drives, wear_outs).map(days => days.with_noun("day"))
      else "one copy"
    copies = drives.map(id => dated_drive(run.fleet, id, wear_outs[id]))
    rows.push([run.fleet.groups[group].name, gap, copies.join(", ")])
  }

  title + unicode.format_table(rows, [:left, :right])
}

fn dated_drive(fleet: Fleet, id: DriveId, wear_out: Day?) -> Text {
  "{fleet.drives[id].name} {wear_out.map(day => date(fleet, day)) else "never"}"
}

// What moving has written to a node's drives.
data Extra { copied: Megabytes, doubled: Megabytes }

fn Extra.new(run: Simulation, id: DriveId) -> Extra {
  // Every drive that the node has had counts, and not just the one that's in it now.
  spec retired = run.log.filter_map(entry => entry.retired_from(id))
  claim result.copied == retired.sum(wear => wear.copied) + run.nodes[id].drive.wear.copied
  claim result.doubled == retired.sum(wear => wear.doubled) + run.nodes[id].drive.wear.doubled

  drives = run.wear_of(id)
  Extra { copied: drives.sum(wear => wear.copied), doubled: drives.sum(wear => wear.doubled) }
}

fn extra_wear(run: Simulation) -> Text {
  var rows: List<List<Text>> = [["Drive", "Copied GB", "Doubled GB", "Extra GB", "Of endurance"]]
  var all_copied = 0, all_doubled = 0, all_endurance = 0.0
  for id, drive in run.fleet.drives {
    Extra { copied, doubled } = Extra(run, id)
    if copied + doubled > 0 {
      rows.push(wear_row(drive.name, copied, doubled, F64(drive.endurance)))
    }

    all_copied += copied
    all_doubled += doubled
    all_endurance += F64(drive.endurance)
  }

  rows.push(wear_row("All drives", all_copied, all_doubled, all_endurance))
  approved = run.log.count(entry => entry.happening is :acted(:approved(_)))
  unfinished = Set.of(run.nodes.filter_map(each => each.move()?.ticket)).size
  note = if unfinished > 0 { ", {unfinished} still under way" } else { "" }
  "Extra wear from moving: {approved.with_noun("exchange")}{note}\n"
    + unicode.format_table(rows, [:left, :right, :right, :right, :right])
}

fn wear_row(name: Str, copied: Megabytes, doubled: Megabytes, endurance: F64) -> List<Text> {
  percent = 100.0 * F64(copied + doubled) / endurance
  [
    name,
    gigabytes(copied),
    gigabytes(doubled),
    gigabytes(copied + doubled),
    "{percent.to_fixed(3)}%",
  ]
}

fn faults(run: Simulation) -> Text {
  crashes = run.log.count(entry => entry.happening is :crashed)
  withdrawn = run.log.count(entry => entry.happening is :acted(:withdrew(_)))
  traffic = run.network.traffic
  "{crashes.with_noun("crash", "crashes")}, and {withdrawn.with_noun("proposal")} withdrawn.\n"
    + "{traffic.sent.with_noun("message")}: {traffic.lost.with_commas()} lost, "
    + "{traffic.repeated.with_commas()} repeated and {traffic.late.with_commas()} late.\n"
}

fn gigabytes(amount: Megabytes) -> Text {
  decimal.text(amount, 3).without_trailing_zeros().with_commas()
}

// A drive that's hardly written to can outlast the year 9999.
pub fn date(fleet: Fleet, day: Day) -> Text {
  if fleet.start.plus_days(day) is some(known) { "{known}" } else { "day {day.with_commas()}" }
}
