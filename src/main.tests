// These tests run the real main on a simulated machine.
import server/scenarios { CommandResult, run_command }

const even: [u8] = embed "../examples/even.json"

fn with_tool(scene: fn()) {
  scenarios.run(main, autostart: false, files: [("even.json", even), ("empty.json", "\{}")], scene)
}

test "the example is read" with scenarios {
  with_tool(() => {
    expect run_command("even.json") == CommandResult { stdout: "6 drives, 8 groups\n" }
  })
}

test "a missing or invalid fleet ends with code 2" with scenarios {
  with_tool(() => {
    expect run_command("x")
      == CommandResult { exit_code: 2, stderr: "stagger: \"x\": no such file or folder\n" }
    expect run_command("empty.json")
      == CommandResult { exit_code: 2, stderr: "stagger: \"start\": is needed\n" }
  })
}
