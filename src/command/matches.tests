// Matched points, and the rings that matches close.
import server/scenarios { CommandResult, read_file, run_command, write_file }
import /src/main { cuffs, expect_layout, expect_refusal, with_job }
import /src/samples

test "a bias seam that's matched at both ends isn't refused for its rounding" with scenarios {
  pieces = samples.rectangle("front", "1", 15, 200, 200, grain: "50,50 100,100")
    + "point top 200,0; point hem 200,200\n"
    + samples.rectangle("back", "1", 15, 200, 200, grain: "50,55 100,105")
    + "point top 0,0; point hem 0,200\n"
    + "match front.top back.top; match front.hem back.hem"
  job = samples.text("width 312.85; repeat-along 100", pieces)
  stdout = """
    Unroll 655 mm of cloth 312.85 mm wide.

    piece  arrow's tail   arrow points
    front  85.71,156.42   to the bolt
    back   430.67,159.96  to the bolt

    """
  expect_layout(job, stdout)
}

test "a match that closes a ring may miss by 0.1 mm each way, and no more" with scenarios {
  pieces = samples.rectangle("front", "1", 15, 200, 100, grain: "20,50 80,50")
    + "point top 0,100; point hem 200,100\n"
    + samples.rectangle("back", "1", 15, 240, 100, grain: "20,50 80,50")
    + "point top 0,0; point hem 200.1,0.1\n"
    + "match front.top back.top; match front.hem back.hem"
  job = samples.text("width 130; repeat-along 250; repeat-across 100", pieces)
  stdout = """
    Unroll 520 mm of cloth 130 mm wide.

    piece  arrow's tail  arrow points
    front  35,65         to the bolt
    back   285,65        to the bolt

    """
  stderr = "gown: front.hem can't match back.hem: they're bound to miss by 0.11 mm along the cloth"
    + " and 0 mm across\n"
  with_job(job, () => {
    expect run_command("job out.svg") == CommandResult { stdout }
    expect read_file("out.svg") is some(picture) and picture.count("#1d4ed8") == 4

    write_file("job", job.replace("200.1,0.1", "200.11,0"))
    expect run_command("job out.svg") == CommandResult { exit_code: 1, stderr }
  })
}

test "matches that can't all hold are exit code 1" with scenarios {
  seams = "point a 0,0\npoint b 40,0\nrepeat-along 25\nmatch cuff.a cuff.b"
  reason = "cuff.left.a can't match cuff.left.b: they're bound to miss by 10 mm along the cloth"
    + " and 0 mm across"
  expect_refusal(cuffs + seams, reason)
}

test "matches that leave a piece off the cloth are exit code 1" with scenarios {
  seams = "point a 0,0\nrepeat-across 500\nmatch cuff.left.a cuff.right.a"
  reason = "the cloth is too narrow for the matches that involve cuff"
  expect_refusal(cuffs.replace("100", "89.99") + seams, reason)
}
