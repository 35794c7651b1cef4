import random
import time
import ./drive { Wear }
import ./samples { Few, Gap, Soon, calm, even_fleet, rough, fast_wearing_fleet }
import ./simulation { Entry }
import ./surprise { Surprises }
import ./timeline

// The words of each row in the section of the report that has this title, without its headings.
fn printed_rows(run: Simulation, title: Str) -> List<List<Text>> {
  printed = text(run, run)
  section = printed.split_text("\n\n").first_where(part => part.starts_with(title)) else return []
  section.lines().map(line => line.words().map(word => "{word}")).split_off(2)
}

// What the table at the top of the report gives for the run with moves.
fn printed_measure(run: Simulation, label: Str) -> Text {
  line = text(run, run).lines().first_where(each => each.starts_with("{label}  ")) else return ""
  "{line.words().last() else ""}"
}

fn day_printed(fleet: Fleet, printed: Str) -> Day {
  parsed = time.Date.parse(printed) else panic("that's a date")
  parsed.day_number() - fleet.start.day_number()
}

fn drive_of(entry: Entry) -> DriveId { entry.drive else panic("it isn't a surprise") }

test gigabytes {
  0         => "0"
  1         => "0.001"
  1_200_000 => "1,200"
  1_234_560 => "1,234.56"
}

test "the extra wear is what the drives were charged, even in the middle of a move" {
  var slow = even_fleet()
  slow.hourly_copy = 1
  var run = Simulation(slow, calm, 1)
  run.run(2)

  // Each side has copied for 47 hours, and its new replica has taken two days' writes.
  expect extra_wear(run) == """
    Extra wear from moving: 1 exchange, 1 still under way
    Drive       Copied GB  Doubled GB  Extra GB  Of endurance
    d0              0.047         0.6     0.647        0.647%
    d2              0.047         0.2     0.247        0.247%
    All drives      0.094         0.8     0.894        0.224%

    """
}

// Runs a day at a time, and adds up what each day's moving wrote to each node's drive.
fn watch_moving_wear(edit run: Simulation, days: Int) -> List<Wear> {
  var totals = List.filled(run.nodes.size, Wear {})
  for _ in 0..days {
    var morning = run.nodes.map(each => each.drive.wear)
    seen = run.log.size
    run.run(1)
    for entry in run.log[seen..] {
      if entry.happening is :replaced(_, _) { morning[drive_of(entry)] = Wear {} }
    }

    for id, each in run.nodes {
      totals[id].copied += each.drive.wear.copied - morning[id].copied
      totals[id].doubled += each.drive.wear.doubled - morning[id].doubled
    }
  }

  totals
}

fn wear_words(copied: Megabytes, doubled: Megabytes, endurance: Megabytes) -> List<Text> {
  share = 100.0 * F64(copied + doubled) / F64(endurance)
  [gigabytes(copied), gigabytes(doubled), gigabytes(copied + doubled), "{share.to_fixed(3)}%"]
}

fn expect_all_moving_wear(seed: u32) -> ignorable Simulation {
  var run = Simulation(fast_wearing_fleet(seed), rough, seed)
  totals = watch_moving_wear(edit run, 70)

  var expected = List<List<Text>>()
  for id, total in totals {
    if total != Wear {} {
      expected.push(["d{id}"] + wear_words(total.copied, total.doubled, 8000))
    }
  }

  copied = totals.sum(total => total.copied)
  doubled = totals.sum(total => total.doubled)
  expected.push(["All", "drives"] + wear_words(copied, doubled, 8000 * totals.size))
  expect printed_rows(run, "Extra wear") == expected
  run
}

test "the extra wear is all that moving wrote, in any fleet" (seed: u32) {
  set_time_limit(120s)
  expect_all_moving_wear(seed)
}

test "the extra wear includes moves to drives that were replaced since" {
  run = expect_all_moving_wear(1)
  moved_twice = run.nodes.any(each => {
    run.log.count(entry => {
      entry.drive == each.id
        and entry.happening is :replaced(_, wear)
        and wear.copied > 0
        and wear.doubled > 0
    }) >= 2
  })

  expect moved_twice
}

// Checks the printed calendar, and returns the names of the drives that it gives to today's visit.
fn check_printed_calendar(run: Simulation) -> List<Text> {
  crew = run.fleet.crew
  rows = printed_rows(run, "Replacement calendar")
  done = rows.filter(row => row.last() == "done")
  expect done.map(row => (day_printed(run.fleet, row[0]), row[1])) == replaced_since(run, 0)

  upcoming = rows[done.size..]
  expect upcoming.map(row => row[1]).sorted() == run.fleet.drives.map(drive => drive.name)
  wear_outs = run.outlook().wear_outs
  for id, drive in run.fleet.drives {
    row = upcoming.first_where(each => each[1] == drive.name) else panic("each drive has a row")
    if wear_outs[id] is some(day) {
      expect day_printed(run.fleet, row[2]) == day and day_printed(run.fleet, row[0]) >= run.today()
    } else {
      expect row == ["none", drive.name, "never"]
    }
  }

  for row in rows.filter(each => each[0] != "none") {
    visit = day_printed(run.fleet, row[0])
    margin = day_printed(run.fleet, row[2]) - visit
    expect visit >= crew.first_visit_day and (visit - crew.first_visit_day) % crew.every_days == 0
    expect rows.count(other => other[0] == row[0]) <= crew.drives_per_visit
    expect row[3] == margin.abs().with_commas() and row.has("LATE") == (margin < 0)
  }

  upcoming.filter(row => row[0] == date(run.fleet, run.today())).map(row => row[1])
}

fn replaced_since(run: Simulation, day: Day) -> List<(Day, Text)> {
  run.log
    .filter(entry => entry.hour >= day * 24 and entry.happening is :replaced(_, _))
    .map(entry => (entry.hour / 24, run.fleet.drives[drive_of(entry)].name))
}

test "each morning's printed calendar has every drive once, and the crew follows it" (
  seed: u32,
  first_visit_day: Soon,
  drives_per_visit: Few,
) {
  set_time_limit(120s)
  var mixed = fast_wearing_fleet(seed)
  mixed.crew = Crew { ..mixed.crew, first_visit_day, drives_per_visit }
  var run = Simulation(mixed, rough, seed)
  for day in 0..40 {
    promised = check_printed_calendar(run)
    run.run(1)
    expect replaced_since(run, day).map(((_, name)) => name) == promised
  }
}

test "a drive that's one day late is counted as late, and one that's just in time isn't" {
  var tight = samples.fleet_of(1, [samples.group(10, 4000, [0])])  // It wears out on day 24.
  tight.crew.first_visit_day = 24
  expect Measure.late.of(Outcome(Simulation(tight, rough, 1))) == 0
  tight.crew.first_visit_day = 25
  expect Measure.late.of(Outcome(Simulation(tight, rough, 1))) == 1
}

test "the worst groups are listed first, with their copies in order of wearing out" {
  var mixed = samples.fleet_of(4, [
    samples.group(1, 0, [0, 1, 2]),
    samples.group(1, 1000, [1, 2]),
    samples.group(1, 0, [3]),
  ])
  mixed.drives[2].written = 3000
  run = Simulation(mixed, calm, 1)
  expect risks(run, Outcome(run)) == """
    Risky groups: copies that wear out less than 10 days apart
    Group   Closest  Copies
    group  one copy  d3 never
    group    3 days  d2 2027-04-07, d1 2027-04-10, d0 never
    group    3 days  d2 2027-04-07, d1 2027-04-10

    """
}

// The names of the groups that have one copy, or two that wear out too close together.
fn plainly_risky(run: Simulation) -> List<Text> {
  outlook = run.outlook()
  var names = List<Text>()
  for id, drives in outlook.holders() {
    days = drives.filter_map(drive => outlook.wear_outs[drive]).sorted()
    var is_risky = drives.size == 1
    for i in 1..days.size {
      if days[i] - days[i - 1] < run.fleet.separation_days { is_risky = true }
    }

    if is_risky { names.push(run.fleet.groups[id].name) }
  }

  names
}

// The date and the name for each loss in the log.
fn logged_losses(run: Simulation) -> List<List<Text>> {
  var rows = List<List<Text>>()
  for entry in run.log {
    if entry.happening is :lost(id) {
      rows.push([date(run.fleet, entry.hour / 24), run.fleet.groups[id].name])
    }
  }

  rows
}

test "every risky group and every loss is printed, and no other" (
  seed: u32,
  first_visit_day: Soon,
) {
  set_time_limit(120s)
  var mixed = fast_wearing_fleet(seed)
  mixed.crew = Crew { first_visit_day, every_days: 6, drives_per_visit: 1 }
  mixed.groups.push(samples.group(1, 0, [0]))
  var run = Simulation(mixed, rough, seed)
  for _ in 0..10 {
    run.run(5)
    expect printed_rows(run, "Risky groups:").map(row => row[0]).sorted() == plainly_risky(run)
    expect printed_rows(run, "Lost groups") == logged_losses(run)
  }
}

// Follows the printed calendar a day at a time, until the crew reaches one of these drives. Returns
// the day on which the last of them wears out, if that comes first.
fn day_of_loss(run: Simulation, calendar_rows: [List<Text>], drives: [DriveId]) -> Day? {
  names = drives.map(id => run.fleet.drives[id].name)
  rows = calendar_rows.filter(row => names.has(row[1]) and row.last() != "done")
  if rows.any(row => row[0] == "none") { return none }

  var working = rows.count(row => day_printed(run.fleet, row[2]) >= run.today()), day = run.today()
  while working > 0 and not rows.any(row => row[0] == date(run.fleet, day)) {
    working -= rows.count(row => row[2] == date(run.fleet, day))
    if working == 0 { return day }
    day += 1
  }

  none
}

fn check_coming_losses(run: Simulation) {
  calendar_rows = printed_rows(run, "Replacement calendar")
  var expected = List<List<Text>>()
  for id, drives in run.outlook().holders() {
    day = day_of_loss(run, calendar_rows, drives) else continue
    expected.push([date(run.fleet, day), run.fleet.groups[id].name])
  }

  expect printed_rows(run, "Groups that will be lost:") == expected.sorted()
  expect printed_measure(run, "Groups that will be lost") == "{expected.size}"
}

test "every group that the printed calendar will lose is listed, and no other" (
  seed: u32,
  every_days: Gap,
) {
  set_time_limit(120s)
  var run = Simulation(samples.neglected_fleet(seed, every_days), rough, seed)
  for _ in 0..10 {
    check_coming_losses(run)
    run.run(4)
  }
}

test "if nothing moves, a day's losses are just those that the morning's report gave it" (
  seed: u32,
  every_days: Gap,
) {
  set_time_limit(120s)
  var run = Simulation.without_moves(samples.neglected_fleet(seed, every_days), rough)
  var foretold = List<List<Text>>()
  for day in 0..40 {
    warnings = printed_rows(run, "Groups that will be lost:")
    foretold.append(warnings.filter(row => row[0] == date(run.fleet, day)))
    run.run(1)
  }

  expect foretold == logged_losses(run).sorted()
}

test "a move that nothing holds up hides no loss from the morning's report" (seed: u32) {
  set_time_limit(120s)
  mixed = samples.aging_slow_fleet(seed)
  var run = Simulation(mixed, calm, seed, samples.sudden_rush(seed, mixed))
  run.run(2)
  for day in 2..14 {
    warnings = printed_rows(run, "Groups that will be lost:")
    movers = run.nodes.filter(each => each.move() is not none).map(each => each.id)
    known = logged_losses(run).size
    run.run(1)

    // A drive that stops before the day's last hour holds up its partner.
    is_held_up = run.log.any(entry => {
      entry.happening is :wore_out and movers.has(drive_of(entry)) and entry.hour < day * 24 + 23
    })

    if is_held_up { return }
    for loss in logged_losses(run)[known..] { expect warnings.has(loss) }
  }
}

test "a group that's lost twice is listed twice, and counted once" {
  var doomed = samples.fleet_of(1, [samples.group(10, 30_000, [0])])
  doomed.crew.first_visit_day = 10
  var run = Simulation(doomed, rough, 1)
  run.run(15)
  expect printed_rows(run, "Lost groups") == [["2027-01-04", "group"], ["2027-01-14", "group"]]
  expect Measure.lost.of(Outcome(run)) == 1
}

// Up to eight nodes, some idle, whose new drives are in time for no more than six visits ahead.
fn steady_fleet(seed: u32, crew: Crew) -> Fleet {
  var rng = random.new(seed)
  groups =
    List.filled_by(rng.between(1, 8), id => samples.group(rng.between(1, 30), rng.below(5), [id]))
  var steady = Fleet { ..samples.fleet_of(groups.size, groups), crew }
  for id, held in groups {
    steady.drives[id].endurance = held.size + rng.below(7 * crew.every_days) * held.daily_writes + 1
    steady.drives[id].written = held.size  // The first drive has been filled too.
  }

  steady
}

test "the crew's load is the drives that it would fit if it could, as a share of its places" (
  seed: u32,
  every_days: Few,
  drives_per_visit: Few,
  margin: Soon,
) {
  // Once each node has had a new drive, its turns repeat exactly in any 60 visits.
  ample = Crew { first_visit_day: 0, every_days, drives_per_visit: 8, margin_days: each(0, margin) }
  var run = Simulation.without_moves(steady_fleet(seed, ample), rough)
  run.run(70 * every_days)
  needed = replaced_since(run, 10 * every_days).size
  percent = (F64(100 * needed) / F64(60 * drives_per_visit)).round()

  limited = Simulation(steady_fleet(seed, Crew { ..ample, drives_per_visit }), rough, seed)
  expect printed_measure(limited, "Crew's load") == "{percent}%"
}

// How many days a new drive lasts in this node, if it wears out within `days` of being fitted.
fn life_of_new_drive(run: Simulation, id: DriveId, days: Int) -> Int? {
  held = run.nodes[id].drive.replicas.map(replica => replica.group)
  var trial = drive.Drive(run.fleet, run.fleet.drives[id], held).replacement()
  for day in 0..days {
    for group in held { trial.write(run.fleet.groups[group].daily_writes, false) }
    if trial.is_worn_out() { return day }
  }

  none
}

test "every node whose new drive would wear out before the next visit is listed, and no other" (
  seed: u32,
  every_days: Gap,
  margin_days: Soon,
) {
  set_time_limit(120s)
  var mixed = samples.neglected_fleet(seed, every_days)
  mixed.crew.margin_days = margin_days
  var run = Simulation(mixed, rough, seed, samples.random_surprises(seed, mixed, 40))
  for _ in 0..10 {
    if run.nodes.all(each => each.move() is none) {
      var expected = List<List<Text>>()
      for days in 0..every_days {
        for id, specs in mixed.drives {
          if life_of_new_drive(run, id, every_days) != days { continue }
          expected.push([specs.name, "{days}", if days == 1 { "day" } else { "days" }])
        }
      }

      expect printed_rows(run, "Short-lived nodes:") == expected
    }

    run.run(4)
  }
}

test "the report stays true with a margin, and the crew follows its calendar" (
  seed: u32,
  every_days: Gap,
  margin_days: Gap,
  has_moves: Bool,
) {
  set_time_limit(120s)
  var mixed = samples.neglected_fleet(seed, every_days)
  mixed.crew.margin_days = margin_days
  var run = if has_moves {
    Simulation(mixed, rough, seed)
  } else {
    Simulation.without_moves(mixed, rough)
  }

  for day in 0..30 {
    promised = check_printed_calendar(run)
    check_coming_losses(run)
    run.run(1)
    expect replaced_since(run, day).map(((_, name)) => name) == promised
  }
}

test "the report stays true through surprises" (seed: u32, every_days: Gap) {
  set_time_limit(120s)
  mixed = samples.neglected_fleet(seed, every_days)
  var run = Simulation(mixed, rough, seed, samples.random_surprises(seed, mixed, 40))
  for _ in 0..10 {
    run.run(4)
    _ = check_printed_calendar(run)
    check_coming_losses(run)
    expect printed_rows(run, "Risky groups:").map(row => row[0]).sorted() == plainly_risky(run)
    expect printed_rows(run, "Lost groups") == logged_losses(run)

    // The list has just the surprises that the log says have happened.
    logged = run.log.filter_map(entry => {
      :surprised(surprise) = entry.happening else return none
      "{date(run.fleet, entry.hour / 24)} {describe_surprise(run.fleet, surprise)}"
    })

    expect printed_rows(run, "Surprises so far").map(row => row.join(" ")).sorted()
      == logged.sorted()
  }
}

fn log_and_report(fleet: Fleet, surprises: Surprises, days: Soon, seed: u32) -> Text {
  var run = Simulation(fleet, rough, seed, surprises)
  var without_moves = Simulation.without_moves(fleet, rough, surprises)
  run.run(days)
  without_moves.run(days)
  timeline.text(run) + text(run, without_moves)
}

test "nothing foresees a surprise" (seed: u32, days: Soon) {
  set_time_limit(120s)
  mixed = samples.fast_wearing_fleet(seed)
  all = samples.random_surprises(seed, mixed, 60)
  expect log_and_report(mixed, all, days, seed)
    == log_and_report(mixed, all.filter((day, _) => day < days), days, seed)
}

test "the order of a day's surprises only changes how they're listed" (seed: u32) {
  set_time_limit(120s)
  mixed = samples.fast_wearing_fleet(seed)
  given = samples.random_surprises(seed, mixed, 30)
  var reversed = copy given
  for _, edit today in reversed { today.reverse() }
  expect log_and_report(mixed, given, 30, seed).lines().sorted()
    == log_and_report(mixed, reversed, 30, seed).lines().sorted()
}
