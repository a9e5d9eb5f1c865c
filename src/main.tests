// These tests run the real main on a simulated machine.
import server/scenarios { CommandResult, run_command }

fn with_tool(scene: fn()) {
  scenarios.run(
    main,
    autostart: false,
    files: [
      ("pacific", "outline\n30 160\n30 -160\n60 -160\n60 160\n"),
      ("swapped", "outline\n160 30\n"),
    ],
    scene,
  )
}

test "outlines are read" with scenarios {
  with_tool(() => {
    expect run_command("pacific") == CommandResult { stdout: "1 ring\n" }
  })
}

fn refusal(message: Str) -> CommandResult {
  CommandResult { exit_code: 2, stderr: "fairmap: {message}\n" }
}

test "bad input is refused" with scenarios {
  with_tool(() => {
    expect run_command("x") == refusal("x: no such file or folder")
    expect run_command("swapped")
      == refusal("swapped: line 2: a latitude is from -90 to 90, and comes before its longitude")
  })
}
