// When a piece is cut mirrored, as a pair's right or as a single piece that's turned over.
import server/scenarios { run_command }
import /src/main { expect_layout, expect_refusal, with_job }
import /src/samples

test "a single piece isn't mirrored to miss a flaw on one-sided cloth" with scenarios {
  flawed = "width 40\nflaw 45,5 margin 3\n" + samples.flag("flag", "1")
  with_job(flawed, () => {
    printed = run_command("job out.svg").stdout
    expect printed.starts_with("Unroll 98 mm") and not printed.contains("turn over")
  })
}

test "a single piece is mirrored to miss a flaw on reversible cloth, and says so" with scenarios {
  with_job("width 40\nreversible\nflaw 45,5 margin 3\n" + samples.flag("flag", "1"), () => {
    printed = run_command("job out.svg").stdout
    expect printed.starts_with("Unroll 50 mm") and printed.contains("flag (turn over)")
  })
}

test "skirts that are cut crosswise both have their hems on the border" with scenarios {
  lines = "crosswise; point hem 0,1050; match skirt.left.hem skirt.right.hem"
  job = samples.text(
    "width 1080; repeat-along 300; repeat-across 2160",
    samples.long_skirt("skirt", "1 pair") + lines,
  )
  stdout = """
    Unroll 1230 mm of cloth 1080 mm wide.

    piece        arrow's tail  arrow points
    skirt left   115,915       to the bolt
    skirt right  915,915       to the bolt

    """
  expect_layout(job, stdout)
}

test "a single crosswise piece is turned over end for end" with scenarios {
  yoke = samples.piece("yoke", "1", 15, "0,0 300,100 0,100", grain: "50,80 150,80")
  job = samples.text("width 130; reversible; flaw 20,20", yoke + "crosswise")
  stdout = """
    Unroll 330 mm of cloth 130 mm wide.

    piece             arrow's tail  arrow points
    yoke (turn over)  165,95        to the bolt

    """
  expect_layout(job, stdout)
}

// Its matched points are 300 apart, and turning it over would take it clear of the flaw.
fn gore(repeat: Str) -> Text {
  samples.text(
    "width 130; reversible; repeat-along {repeat}; flaw 305,15 margin 10",
    samples.piece("gore", "1", 15, "0,0 300,0 0,100", grain: "20,20 80,20")
      + "point a 0,0; point b 300,0; match gore.a gore.b",
  )
}

test "a piece that meets itself exactly stays right side up" with scenarios {
  stdout = """
    Unroll 645 mm of cloth 130 mm wide.

    piece  arrow's tail  arrow points
    gore   350,35        to the bolt

    """
  expect_layout(gore("300"), stdout)
}

test "a piece that only nearly meets itself is turned over to miss a flaw" with scenarios {
  stdout = """
    Unroll 330 mm of cloth 130 mm wide.

    piece             arrow's tail  arrow points
    gore (turn over)  35,95         to the bolt

    """
  expect_layout(gore("300.1"), stdout)
}

// Turning it over would save cloth, but it's then measured from its arrow's other end.
fn gusset(repeat: Str) -> Text {
  samples.text(
    "width 98.42; reversible; repeat-along {repeat}; flaw 10,0 10,2 margin 4",
    samples.piece("gusset", "1", 1, "0,0 120,33 130,100 0,100", grain: "0,0 40,11")
      + "crosswise; point p 5,20; point q 83,87; match gusset.p gusset.q",
  )
}

test "a piece stays right side up if turning it over would break its own match" with scenarios {
  stdout = """
    Unroll 168 mm of cloth 98.42 mm wide.

    piece   arrow's tail  arrow points
    gusset  15,1          to the bolt

    """
  expect_layout(gusset("93.08"), stdout)
}

test "a piece is turned over if it then misses its own match by just 0.1 mm" with scenarios {
  stdout = """
    Unroll 154 mm of cloth 98.42 mm wide.

    piece               arrow's tail  arrow points
    gusset (turn over)  111.38,1      to the bolt

    """
  expect_layout(gusset("93.07"), stdout)
}

test "a piece that meets itself only when it's turned over is exit code 1" with scenarios {
  reason = "gusset.p can't match gusset.q: they're bound to miss by 0.11 mm along the cloth"
    + " and 0 mm across"
  expect_refusal(gusset("92.87"), reason)
}
