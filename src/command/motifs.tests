// Motifs, by themselves and along with hems and matches.
import server/scenarios
import /src/main { cuffs, expect_layout, expect_refusal }
import /src/samples

test "a motif's point falls at its place in the repeat, off the grid" with scenarios {
  front = samples.rectangle("front", "1", 15, 300, 200, grain: "20,50 80,50")
    + "point center 100,100; motif front.center 50.5,250.25"
  job = samples.text("width 500; two-way; reversible; repeat-along 200; repeat-across 300", front)
  stdout = """
    Unroll 466 mm of cloth 500 mm wide.

    piece  arrow's tail  arrow points
    front  170.5,200.25  to the bolt

    """
  expect_layout(job, stdout)
}

test "a pair has its hems on the scallops, a match and a motif" with scenarios {
  skirts = samples.long_skirt("skirt", "1 pair")
    + "crosswise; hem 0,1050 520,1050; point center 0,1050\n"
    + "match skirt.left.center skirt.right.center; motif skirt.left.center 100,any"
  job = samples.text("width 1065; border bottom 80; repeat-along 300", skirts)
  stdout = """
    Unroll 1315 mm of cloth 1065 mm wide.

    piece        arrow's tail  arrow points
    skirt left   200,915       to the bolt
    skirt right  1000,915      to the bolt

    """
  expect_layout(job, stdout)
}

test "a motif's point may be in the allowance that's past a hem" with scenarios {
  job = samples.text(
    "width 400; border bottom 20; repeat-along 100",
    samples.sash("cuff", "1") + "hem 0,100 300,100; point p 150,112; motif cuff.p 50,any",
  )
  stdout = """
    Unroll 415 mm of cloth 400 mm wide.

    piece  arrow's tail  arrow points
    cuff   120,350       to the bolt

    """
  expect_layout(job, stdout)
}

test "a motif on one hand leaves the other free to be turned" with scenarios {
  job = samples.text(
    "width 115; two-way; border bottom 20; repeat-along 1000",
    samples.sash("cuff", "1 pair") + "hem 0,100 300,100; point p 0,0; motif cuff.left.p 15,any",
  )
  stdout = """
    Unroll 660 mm of cloth 115 mm wide.

    piece       arrow's tail  arrow points
    cuff left   35,65         to the bolt
    cuff right  625,65        to the cut end

    """
  expect_layout(job, stdout)
}

test "two motifs on a single piece have to agree" with scenarios {
  motifs = "point a 0,0; point b 300,0; motif sash.a 50,any; motif sash.b 160,any"
  expect_refusal(
    samples.text("width 130; repeat-along 200", samples.sash("sash", "1") + motifs),
    "the motif at sash.b can't hold with those above it: it's bound to miss by 10 mm along the"
      + " cloth and 0 mm across",
  )
}

test "motifs that can't hold are exit code 1" with scenarios {
  job = cuffs + "point a 0,0\npoint b 40,0\nrepeat-along 25\nrepeat-across 200\n"
  reason = "the motif at cuff.right.b can't hold with those above it: it's bound to miss by"
    + " 0.01 mm along the cloth and 0 mm across"
  expect_refusal(job + "motif cuff.a 0,any\nmotif cuff.right.b 15.01,any", reason)
}

test "a motif that leaves its piece off the cloth is exit code 1" with scenarios {
  reason = "cuff can't lie with its motif at that place across the cloth"
  expect_refusal(cuffs + "point a 0,0\nrepeat-across 200\nmotif cuff.left.a any,4.99", reason)
}
