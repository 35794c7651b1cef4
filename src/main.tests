// These tests run the real main on a simulated machine.
import server/scenarios { CommandResult, run_command }

const fleets = embed "../test/fleets/"
const examples = embed "../examples/"
const readme: [u8] = embed "../README.md"
const reports = embed "../test/expected/"

const no_faults = "--lost 0 --repeated 0 --late 0 --crashes 0"

fn with_tool(scene: fn()) { scenarios.run(main, autostart: false, scene) }

fn find_file(folder: [(Str, [u8])], name: Str) -> Text? {
  (_, contents) = try folder.first_where(((file, _)) => file == name)
  contents.utf8_lossy()
}

fn fleet_source(name: Str) -> Text {
  find_file(examples, "{name}.json") else find_file(fleets, "{name}.json") else panic("it's there")
}

fn expected(name: Str) -> Text { find_file(reports, "{name}.txt") else panic("it's there") }

// Runs the command on one of the fleets in examples or test/fleets.
fn run_fleet(name: Str, options: Str = "") -> CommandResult {
  scenarios.write_file("fleet.json", fleet_source(name))
  run_command("fleet.json {options}")
}

// The fleet's report is the one with its name in test/expected.
fn expect_report(name: Str, options: Str = "", suffix: Str = "") {
  with_tool(() => {
    expect run_fleet(name, options) == CommandResult { stdout: expected(name + suffix) }
  })
}

// The examples

fn is_shown_in_readme(text: Str) -> Bool {
  block = text.lines().map(line => if line.is_empty() { "" } else { "    {line}" })
  readme.utf8_lossy().contains(block.join("\n"))
}

test "README.md's first run has the fleet and the report that it shows" with scenarios {
  expect_report("small")
  expect is_shown_in_readme(fleet_source("small")) and is_shown_in_readme(expected("small"))
}

test "an evenly worn fleet is staggered" with scenarios { expect_report("even") }

test "an evenly worn fleet is staggered with no faults too" with scenarios {
  expect_report("even", "--days 90 {no_faults}", suffix: ".calm")
}

test "with no days to run, the report is the forecast as things stand" with scenarios {
  with_tool(() => {
    // Each drive has 450,000 GB left and takes 370 a day, so it wears out on day 1,216.
    printed = run_fleet("even", "--days 0").stdout
    expect printed.contains(
      "orders-1     0 days  ssd-1 2030-06-01, ssd-2 2030-06-01, ssd-3 2030-06-01"
    )
    expect printed.contains("Extra wear from moving: 0 exchanges\n")
  })
}

test "lost groups, late drives, single copies and idle drives are reported" with scenarios {
  expect_report("overdue", "--days 30")
}

test "the example with surprises has each kind in its report" with scenarios {
  expect_report("surprises")
}

// Options and the log

test "the log comes before the same report" with scenarios {
  with_tool(() => {
    expect run_fleet("even", "--log").stdout == expected("even.log") + "\n" + expected("even")
    expect run_fleet("overdue", "--days 30 --log").stdout.starts_with("""
      2027-02-10 23:00  old-1  wears out
      2027-02-13 23:00  old-2  wears out
      2027-02-13 23:00  old-2  had the last working copy of ledger
      2027-02-21 00:00  old-1  is replaced
      """)
  })
}

test "each option reaches the simulation, and no two are mixed up" with scenarios {
  parsed = fleet_file.parse(fleet_source("even")).fleet
  network = Conditions { lost: 11, repeated: 23, late: 37, max_delay: 5 }
  faults = Faults { network, crashes_per_year: 150, max_downtime: 7 }
  var run = Simulation(parsed, faults, 42), without_moves = Simulation.without_moves(parsed, faults)
  run.run(20)
  without_moves.run(20)

  with_tool(() => {
    options = "--days 20 --seed 42 --lost 11 --repeated 23 --late 37 --max-delay 5 --crashes 150 --max-downtime 7"
    expect run_fleet("even", "--log {options}")
      == CommandResult { stdout: timeline.text(run) + "\n" + report.text(run, without_moves) }
  })
}

// The numbers of messages that were sent, lost, repeated and late, from the report's last line.
fn traffic(options: Str) -> List<Int> {
  lines = run_fleet("overdue", "--days 5 --crashes 0 {options}").stdout.lines()
  lines[lines.size - 1].words().filter_map(word => word.to_int())
}

test "a fault at 100 percent strikes every message, and at 0 none" with scenarios {
  with_tool(() => {
    // Each of four nodes reports to the other three on each of five days.
    expect traffic("--lost 0 --repeated 0 --late 0") == [60, 0, 0, 0]
    expect traffic("--lost 100 --repeated 0 --late 0") == [60, 60, 0, 0]
    expect traffic("--lost 0 --repeated 100 --late 0") == [60, 0, 60, 0]
    expect traffic("--lost 0 --repeated 0 --late 100") == [60, 0, 0, 60]
  })
}

// The hours of the first day in which this happened to the drive old-1.
fn hours_when(happening: Str, options: Str) -> List<Text> {
  run_fleet("overdue", "--days 1 --log {options}").stdout.lines().filter_map(line => {
    if line.words().list() is [_, hour, "old-1", word] and word == happening {
      some("{hour}")
    } else {
      none
    }
  })
}

test "a node that always crashes is down for no longer than --max-downtime" with scenarios {
  with_tool(() => {
    expect hours_when("restarts", "--crashes 8760 --max-downtime 1")
      == List.filled_by(12, i => "{(2 * i + 1).zero_pad(2)}:00")
    expect hours_when("crashes", "--crashes 8760 --max-downtime 1000000") == ["00:00"]
  })
}

// Files that are refused

test "a missing or invalid fleet, or an option out of range, ends with code 2" with scenarios {
  with_tool(() => {
    expect run_command("x")
      == CommandResult { exit_code: 2, stderr: "stagger: \"x\": no such file or folder\n" }
    scenarios.write_file("empty.json", "\{}")
    expect run_command("empty.json")
      == CommandResult { exit_code: 2, stderr: "stagger: \"start\": is needed\n" }
    expect run_fleet("even", "--lost 101").exit_code == 2
  })
}

test "a group with two copies on one drive is refused by name" with scenarios {
  with_tool(() => {
    expect run_fleet("doubled-copy")
      == CommandResult { exit_code: 2, stderr: "stagger: group orders has two copies on a\n" }
  })
}

test "a negative margin is refused by name" with scenarios {
  with_tool(() => {
    refused = run_fleet("margin-negative")
    expect refused.exit_code == 2 and refused.stdout == ""
    expect refused.stderr.contains("margin_days")
  })
}

test "a missed visit that wasn't due is refused, even if the run ends before it" with scenarios {
  with_tool(() => {
    expect run_fleet("no-visit-due", "--days 0") == CommandResult {
      exit_code: 2,
      stderr: "stagger: a surprise on day 45 misses a visit, but none is due\n",
    }
  })
}

test "the failure of an unknown drive is refused by name" with scenarios {
  with_tool(() => {
    expect run_fleet("unknown-drive", "--days 0") == CommandResult {
      exit_code: 2,
      stderr: "stagger: a surprise on day 10 is for ssd-9, which isn't a drive\n",
    }
  })
}

// The calendar

test "places are kept for later drives more than nine years ahead" with scenarios {
  expect_report("distant-drive", "--days 0")
}

test "a late drive's successor is due from the crew's next visit, and no sooner" with scenarios {
  expect_report("late-first-drive", "--days 0")
}

test "filling a new drive shortens its life in the calendar" with scenarios {
  expect_report("large-fill", "--days 0")
}

test "a crew that can't keep up is shown as overloaded before any drive is late" with scenarios {
  expect_report("overworked-crew", "--days 0")
}

// The margin

test "each drive is booked with its margin, and the calendar's title gives it" with scenarios {
  expect_report("margin", "--days 0")
}

test "a margin of exactly one day is enough" with scenarios {
  expect_report("margin-exact", "--days 0")
}

test "a drive is brought forward if the visit with its margin is full" with scenarios {
  expect_report("margin-full-visit", "--days 0")
}

test "the margin doesn't change which drives are the oldest" with scenarios {
  expect_report("margin-and-age", "--days 0")
}

test "the crew fits a drive with its margin" with scenarios {
  expect_report("margin", "--days 45 {no_faults}", suffix: ".fitted")
}

test "a drive whose visit is missed is fitted at the very next one" with scenarios {
  expect_report("margin-missed-visit", "--days 70 {no_faults}")
}

test "the margin counts in the places for later drives, and in the crew's load" with scenarios {
  expect_report("margin-busy-drive", "--days 0")
}

test "a margin of 0 prints what no margin does" with scenarios {
  expect_report("margin-zero", "--days 0")
}

// Lost groups

test "a group whose copies all wear out before the crew comes is listed" with scenarios {
  expect_report("doomed-mirror", "--days 0")
}

test "coming losses are in order, and leave out what's lost or just in time" with scenarios {
  expect_report("several-losses", "--days 12 {no_faults}")
}

test "a group that's lost twice is in the log and the list both times" with scenarios {
  expect_report("lost-twice", "--days 35 --log {no_faults}")
}

// Short-lived nodes

test "nodes whose new drives can't last until the next visit are listed" with scenarios {
  expect_report("short-lived-nodes", "--days 0")
}

test "the short-lived nodes are those of the run with moves" with scenarios {
  expect_report("short-lived-after-move", "--days 1 {no_faults}")
}

test "an idle node can be short-lived, and a date after 9999 is a day's number" with scenarios {
  expect_report("barely-written", "--days 0")
}

// Which exchanges are made

test "an exchange that would lose safe data isn't offered" with scenarios {
  expect_report("harmful-exchange", "--days 1 {no_faults}")
}

test "data that's safe without moves isn't lost to a move" with scenarios {
  with_tool(() => {
    printed = run_fleet("harmful-exchange", "--days 120 {no_faults}").stdout
    expect printed.contains("Groups lost                            0           0\n")
  })
}

test "an offer is withdrawn if current reports show that it would lose data" with scenarios {
  with_tool(() => {
    // Node b makes its offer before it hears of the exchange between a and c, which averts a loss.
    printed = run_fleet("outdated-offer", "--days 3 --log {no_faults}").stdout
    expect printed.contains("2027-02-01 01:00  b  withdraws: more groups would be lost\n")
    expect printed.contains("Groups that will be lost               1           0\n")
    expect not printed.contains("Groups that will be lost:")
  })
}

test "a busy group isn't moved to nodes whose new drives can't last until a visit" with scenarios {
  expect_report("safe-without-moves", "--days 180 {no_faults}")
}

test "an exchange may leave a new drive exactly the time between visits" with scenarios {
  expect_report("life-of-one-visit", "--days 1 {no_faults}")
}

test "many exchanges that would be refused don't hide one that saves a group" with scenarios {
  expect_report("many-idle-groups", "--days 30 {no_faults}")
}

// Surprises

test "a surprise on the day after the run hasn't happened yet" with scenarios {
  expect_report("rising-load", "--days 5 {no_faults}", suffix: ".before")
}

test "a load that rises wears drives out before the crew comes" with scenarios {
  expect_report("rising-load", "--days 35 {no_faults}")
}

test "a load change holds on a copy that's moving" with scenarios {
  expect_report("load-during-move", "--days 10 {no_faults}")
}

test "a drive that fails counts as worn out, in the calendar and the losses" with scenarios {
  expect_report("sudden-failure", "--days 70 {no_faults}")
}

test "a missed visit leaves its drives for the next one" with scenarios {
  expect_report("missed-visit", "--days 52 {no_faults}")
}

test "surprises are listed in order, with those that changed nothing" with scenarios {
  expect_report("many-surprises", "--days 40 {no_faults}")
}

test "the log has a line for each surprise" with scenarios {
  with_tool(() => {
    expect run_fleet("sudden-failure", "--days 70 --log {no_faults}").stdout.starts_with("""
      2027-03-03 00:00     the crew doesn't come
      2027-03-12 23:00  a  wears out
      2027-03-18 23:00     b fails
      2027-03-18 23:00  b  had the last working copy of ledger
      2027-04-02 00:00  a  is replaced

      2 drives
      """)
  })
}

// Silent drives

test "a drive that fails while nothing is at risk starts no exchange" with scenarios {
  expect_report("unrelated-failure", "--days 1 {no_faults}")
}

test "a group is saved by the drives that share nothing with a failed one" with scenarios {
  expect_report("unrelated-failure", "--days 30 {no_faults}", suffix: ".saved")
}

test "a failed drive doesn't stop an exchange that doesn't need it" with scenarios {
  name = each("unrelated-failure", "unrelated-witness")
  with_tool(() => {
    // The load changes on day 1, so this is a week after it.
    printed = run_fleet(name, "--days 8 --log {no_faults}").stdout
    expect printed.contains("has a whole copy of orders")
    expect printed.contains("has a whole copy of videos")

    for options in [no_faults] + List.filled_by(20, i => "--seed {i + 1}") {
      expect run_fleet(name, "--days 30 {options}").stdout
        .contains("Groups lost                            1           0\n")
    }
  })
}

// The report during a move

test "a drive that will wear out during its move has that date, and keeps its group"
    with scenarios {
  expect_report("overtaken-move", "--days 2 {no_faults}")
}

test "a group that's half copied is listed on the morning of its loss" with scenarios {
  expect_report("overtaken-move", "--days 10 {no_faults}", suffix: ".last-morning")
}

test "a drive isn't late if the crew comes before it wears out during its move" with scenarios {
  expect_report("overtaken-move-weekly", "--days 2 {no_faults}")
}
