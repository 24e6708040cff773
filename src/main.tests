// These tests run the real main on a simulated machine.
import server/scenarios { CommandResult, run_command }
import ./samples

fn with_job(text: Str, scene: fn()) {
  scenarios.run(main, autostart: false, files: [("job", text)], scene)
}

const cuffs = "width 100\n" + samples.piece("cuff", "1 pair", 5, "0,0 40,0 40,40 0,40")

test "it prints the length to unroll, and where each piece lies" with scenarios {
  expected = """
    Unroll 50 mm of cloth 100 mm wide.

    piece       arrow's tail  arrow points
    cuff left   5,5           to the bolt
    cuff right  5,95          to the bolt

    """
  with_job(cuffs, () => {
    expect run_command("job") == CommandResult { stdout: expected }
  })
}

test "a piece that can't fit is exit code 1" with scenarios {
  stderr = "gown: cuff needs 50 mm across the grain, and the cloth is narrower\n"
  with_job(cuffs.replace("100", "49"), () => {
    expect run_command("job") == CommandResult { exit_code: 1, stderr }
  })
}

test "a mistake in the job or the command line is exit code 2" with scenarios {
  with_job(cuffs + "colour ivory", () => {
    expect run_command("job")
      == CommandResult { exit_code: 2, stderr: "gown: job:7: `colour` isn't a keyword\n" }
    expect run_command("x")
      == CommandResult { exit_code: 2, stderr: "gown: \"x\": no such file or folder\n" }
    expect run_command("job --grid 0").stderr.contains("--grid")
  })
}
