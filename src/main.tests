// These tests run the real main on a simulated machine.
import server/scenarios { CommandResult, run_command }

fn with_tool(scene: fn()) {
  scenarios.run(
    main,
    autostart: false,
    files: [
      ("pacific", "outline\n35 150\n35 -150\n50 -150\n50 150\n"),
      ("flat", "outline\n-60 -180\n-60 180\n60 180\n60 -180\n"),
      ("swapped", "outline\n160 30\n"),
    ],
    scene,
  )
}

test "the winner depends on what matters more" with scenarios {
  set_time_limit(120s)
  with_tool(() => {
    expect run_command("pacific --favor area").stdout.contains("Fairest: Albers")
    expect run_command("pacific --favor shape").stdout.contains("Fairest: Lambert conformal")
  })
}

fn refusal(message: Str) -> CommandResult {
  CommandResult { exit_code: 2, stderr: "fairmap: {message}\n" }
}

test "bad input is refused" with scenarios {
  with_tool(() => {
    expect run_command("x --favor area") == refusal("x: no such file or folder")
    expect run_command("swapped --favor area")
      == refusal("swapped: line 2: a latitude is from -90 to 90, and comes before its longitude")
    expect run_command("flat --favor area")
      == refusal("flat: the outlines enclose no area (each edge goes the short way round)")
    expect run_command("pacific").exit_code == 2
    expect run_command("pacific --favor size").exit_code == 2
  })
}
