// These tests run the real main on a simulated machine.
import server/scenarios { CommandResult, run_command, start_command }

const photos: [u8] = embed "../examples/photos.json"
const photos_report: [u8] = embed "../examples/photos.txt"

fn with_tool(scene: fn()) {
  scenarios.run(main, autostart: false, files: [("photos.json", photos.utf8_lossy())], scene)
}

test "the example's report, from a file or standard input" with scenarios {
  with_tool(() => {
    expected = CommandResult { stdout: photos_report.utf8_lossy() }
    expect run_command("photos.json") == expected
    expect run_command("-", input: photos) == expected
  })
}

test "the verdict depends on the traffic that's asked about" with scenarios {
  with_tool(() => {
    expect run_command("photos.json -t 0.2").stdout.contains("At 0.2x the system is SAFE")
    expect run_command("photos.json --traffic 3").stdout.contains("At 3x the system is FAILING")
  })
}

test "a mistake in the description exits with 1" with scenarios {
  with_tool(() => {
    expect run_command("-", input: photos.replace("digest", "upload"))
      == CommandResult { exit_code: 1, stderr: "retrystorm: two jobs are named \"upload\"\n" }
  })
}

test "a wrong command line or a missing file exits with 2" with scenarios {
  with_tool(() => {
    expect run_command("x")
      == CommandResult { exit_code: 2, stderr: "retrystorm: \"x\": no such file or folder\n" }
    for arguments in ["", "photos.json -t 0", "photos.json -t nan", "photos.json -t inf"] {
      outcome = run_command(arguments)
      expect outcome.exit_code == 2 and outcome.stdout == ""
    }
  })
}

test "a reader that goes away ends the tool with 141" with scenarios {
  with_tool(() => {
    process = start_command("photos.json")
    process.close_output()
    expect process.wait_for_exit(1m) == 141
  })
}
