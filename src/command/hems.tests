// Borders, and the hems that lie on their scallops.
import server/scenarios
import /src/main { cuffs, expect_layout, expect_refusal }
import /src/samples

test "a piece with no hem touches the border and stays out of it" with scenarios {
  collar = samples.rectangle("collar", "1", 15, 300, 50, grain: "20,30 80,30") + "hem 0,0 300,0\n"
  job = samples.text("width 230; border top 100", collar + samples.sash("sash", "1"))
  stdout = """
    Unroll 330 mm of cloth 230 mm wide.

    piece   arrow's tail  arrow points
    collar  35,30         to the bolt
    sash    35,165        to the bolt

    """
  expect_layout(job, stdout)
}

test "a piece that can't stay out of a border is exit code 1" with scenarios {
  reason = "cuff needs 50 mm across the grain, and can't stay out of a border"
  expect_refusal(cuffs + "border {each("top", "bottom")} 50.01", reason)
}

test "a pair's hems take one border each, off the grid" with scenarios {
  job = samples.text("width 700.25; border top 50; border bottom 50", samples.hemmed_cuffs)
  stdout = """
    Unroll 330 mm of cloth 700.25 mm wide.

    piece       arrow's tail  arrow points
    cuff left   65,620.25     to the bolt
    cuff right  65,80         to the bolt

    """
  expect_layout(job, stdout)
}

test "a piece is turned to reach the border, and its hem goes past a flaw" with scenarios {
  cuff = samples.sash("cuff", "1", grain: "50,60 150,60") + "hem 0,100 300,100"
  job = samples.text("width 200; two-way; border top 40; flaw 100,10 margin 20", cuff)
  stdout = """
    Unroll 450 mm of cloth 200 mm wide.

    piece  arrow's tail  arrow points
    cuff   385,40        to the cut end

    """
  expect_layout(job, stdout)
}

test "a hem that can't reach the scallops is exit code 1" with scenarios {
  skirts = samples.long_skirt("skirt", "1 pair") + "hem 0,1050 520,1050"
  reason = "skirt right may not be turned or mirrored so that its hem faces a scalloped edge"
  expect_refusal(samples.text("width 1300; border bottom 80", skirts), reason)
}

test "hems and a match that can't all hold are exit code 1" with scenarios {
  cloth = "width 1300; border bottom 80; repeat-along 300; repeat-across 200"
  pieces = samples.long_skirt("skirt-front", "1")
    + "hem 0,1050 520,1050; point side 0,0\n"
    + samples.long_skirt("skirt-back", "1")
    + "hem 0,1050 520,1050; point side 0,30\n"
    + "match skirt-front.side skirt-back.side"
  reason = "the matches that involve skirt-front, skirt-back can't hold along with the cloth's"
    + " width and any borders, hems and motifs"
  expect_refusal(samples.text(cloth, pieces), reason)
}
