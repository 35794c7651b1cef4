// These tests run the real main on a simulated machine.
import server/scenarios { CommandResult, run_command }

const even: [u8] = embed "../examples/even.json"
const overdue: [u8] = embed "../examples/overdue.json"
const even_report: [u8] = embed "../test/expected/even.txt"
const even_log: [u8] = embed "../test/expected/even.log.txt"
const overdue_report: [u8] = embed "../test/expected/overdue.txt"

fn with_tool(scene: fn()) {
  scenarios.run(
    main,
    autostart: false,
    files: [("even.json", even), ("overdue.json", overdue), ("empty.json", "\{}")],
    scene,
  )
}

test "an evenly worn fleet is staggered" with scenarios {
  with_tool(() => {
    expect run_command("even.json") == CommandResult { stdout: even_report.utf8_lossy() }
  })
}

test "lost groups, late drives, single copies and idle drives are reported" with scenarios {
  with_tool(() => {
    expect run_command("overdue.json --days 30")
      == CommandResult { stdout: overdue_report.utf8_lossy() }
  })
}

test "the log comes before the same report" with scenarios {
  with_tool(() => {
    expect run_command("even.json --log").stdout
      == even_log.utf8_lossy() + "\n" + even_report.utf8_lossy()
    expect run_command("overdue.json --days 30 --log").stdout.starts_with("""
      2027-02-10 23:00  old-1  wears out
      2027-02-13 23:00  old-2  wears out
      2027-02-13 23:00  old-2  had the last working copy of ledger
      2027-02-21 00:00  old-1  is replaced
      """)
  })
}

test "with no days to run, the report is the forecast as things stand" with scenarios {
  with_tool(() => {
    // Each drive has 450,000 GB left and takes 370 a day, so it wears out on day 1,216.
    printed = run_command("even.json --days 0").stdout
    expect printed.contains(
      "orders-1     0 days  ssd-1 2030-06-01, ssd-2 2030-06-01, ssd-3 2030-06-01"
    )
    expect printed.contains("Extra wear from moving: 0 exchanges\n")
  })
}

test "a missing or invalid fleet, or an option out of range, ends with code 2" with scenarios {
  with_tool(() => {
    expect run_command("x")
      == CommandResult { exit_code: 2, stderr: "stagger: \"x\": no such file or folder\n" }
    expect run_command("empty.json")
      == CommandResult { exit_code: 2, stderr: "stagger: \"start\": is needed\n" }
    expect run_command("even.json --lost 101").exit_code == 2
  })
}
