// How a job is read, and how a mistake in it is reported.
import server/scenarios { CommandResult, run_command }
import /src/main { cuffs, expect_layout, expect_mistake, with_job }
import /src/samples

test "a mistake in the job or the command line is exit code 2" with scenarios {
  with_job(cuffs + "colour ivory", () => {
    expect run_command("job out.svg")
      == CommandResult { exit_code: 2, stderr: "gown: job:7: `colour` isn't a keyword\n" }
    expect run_command("x out.svg")
      == CommandResult { exit_code: 2, stderr: "gown: \"x\": no such file or folder\n" }
    expect run_command("job out.svg --grid 0").stderr.contains("--grid")
  })
}

test "a flaw is avoided when the comment before it ends in a bare carriage return" with scenarios {
  with_job(cuffs + "# From the inspection sheet\rflaw 20,50 margin 30\r", () => {
    result = run_command("job out.svg")
    expect result.exit_code == 0 and result.stdout.starts_with("Unroll 100 mm")
  })
}

test "a flaw that's off a corner of the cloth is accepted if the box round it isn't"
    with scenarios {
  stdout = """
    Unroll 330 mm of cloth 130 mm wide.

    piece  arrow's tail  arrow points
    sash   35,65         to the bolt

    """
  expect_layout(
    samples.text("width 130; flaw -10,-10 margin 12", samples.sash("sash", "1")),
    stdout,
  )
}

test "a flaw at `1.200` is exit code 2, and isn't taken to be 1.2 mm along" with scenarios {
  sash = samples.rectangle("sash", "1", 15, 1500, 100, grain: "20,50 80,50")
  message =
    "job:2: `1.200` isn't a number of millimeters, up to 100000 and with at most two decimals"
  expect_mistake(samples.text("width 130; flaw 1.200,65 margin 20", sash), message)
}

test "`two-way` under one piece is exit code 2" with scenarios {
  tie = samples.sash("tie", "1").replace("piece tie", "piece tie; two-way")
  job = samples.text("width 130", samples.sash("sash", "1") + tie)
  expect_mistake(job, "job:8: `two-way` is about the whole cloth, and belongs above the pieces")
}

test "`reversible` after the last piece is exit code 2" with scenarios {
  job = samples.text("width 130; two-way", samples.sash("sash", "1") + "reversible")
  expect_mistake(job, "job:8: `reversible` is about the whole cloth, and belongs above the pieces")
}

test "a hem with a corner beyond it is exit code 2" with scenarios {
  outline = "0,0 200,0 520,1050 260,1060 0,1050"
  skirt = samples.piece("skirt", "1", 15, outline, grain: "100,900 300,900") + "hem 0,1050 520,1050"
  job = samples.text("width 1300; border bottom 80", skirt)
  expect_mistake(job, "job:8: the outline has a corner beyond the hem")
}

test "a wrong word or a second `arrow` line is exit code 2" with scenarios {
  (lines, message) = each(
    ("arrow left", "job:8: expected `arrow bolt` or `arrow cut-end`"),
    ("arrow bolt; arrow bolt", "job:9: `arrow` is given twice"),
  )
  expect_mistake(samples.text("width 420; two-way", samples.panel + lines), message)
}
