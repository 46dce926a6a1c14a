// These tests run the real main on a simulated machine. The scripts in test/ use real processes.
import server/scenarios { CommandResult, run_command }

const example: Str = embed "../example/old-service.table"

fn with_tables(scene: fn()) {
  gappy = example.replace("\nINT", "\n#INT").replace("reloading ->", "#")
  scenarios.run(
    main,
    autostart: false,
    files: [("good", example.bytes), ("gappy", gappy.bytes)],
    scene,
  )
}

test "check passes a complete table, and lists the gaps in another" with scenarios {
  with_tables(() => {
    expect run_command("check good") == CommandResult { stdout: "good: no gaps\n" }
    expect run_command("check gappy") == CommandResult {
      exit_code: 2,
      stderr: "sigtrans: gappy: INT needs a row\n"
        + "sigtrans: gappy: no phrase leads from reloading to ready\n",
    }

    expect run_command("check absent")
      == CommandResult { exit_code: 2, stderr: "sigtrans: \"absent\": no such file or folder\n" }
  })
}
