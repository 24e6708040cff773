// How `arrow` lines settle which way pieces point.
import server/scenarios
import /src/main { cuffs, expect_layout, expect_refusal }
import /src/samples

test "a piece points to the cut end if its `arrow` line says so" with scenarios {
  job = samples.text("width 420; two-way", samples.panel + "arrow cut-end")
  stdout = """
    Unroll 220 mm of cloth 420 mm wide.

    piece  arrow's tail  arrow points
    panel  160,310       to the cut end

    """
  expect_layout(job, stdout)
}

test "every copy points to the bolt, though a turn would save cloth" with scenarios {
  outline = "0,0 200,0 200,100 100,100 100,400 0,400"
  yokes = samples.piece("yoke", "2", 10, outline, grain: "20,50 80,50")
  job = samples.text("width 420; two-way", yokes + "arrow bolt")
  stdout = """
    Unroll 440 mm of cloth 420 mm wide.

    piece  arrow's tail  arrow points
    yoke   30,60         to the bolt
    yoke   250,60        to the bolt

    """
  expect_layout(job, stdout)
}

test "both hands of a pair point to the cut end, with a border each" with scenarios {
  cloth = "width 700; two-way; border top 50; border bottom 50"
  job = samples.text(cloth, samples.hemmed_cuffs + "arrow cut-end")
  stdout = """
    Unroll 330 mm of cloth 700 mm wide.

    piece       arrow's tail  arrow points
    cuff left   265,80        to the cut end
    cuff right  265,620       to the cut end

    """
  expect_layout(job, stdout)
}

test "both hands of a crosswise pair point to the cut end" with scenarios {
  sleeves = "piece sleeve; cut 1 pair; allowance 7.5; grain 20,100 120,100\n"
    + "outline 0,0 200,0 200,400 0,400; crosswise; arrow cut-end\n"
    + "point seam 0,0; match sleeve.left.seam sleeve.right.seam"
  job = samples.text("width 415; two-way; repeat-along 250", sleeves)
  stdout = """
    Unroll 515 mm of cloth 415 mm wide.

    piece         arrow's tail  arrow points
    sleeve left   487.5,307.5   to the cut end
    sleeve right  127.5,307.5   to the cut end

    """
  expect_layout(job, stdout)
}

test "a piece with an `arrow` line is still turned over to reach the border" with scenarios {
  panel = samples.panel + "hem 0,400 200,400; arrow bolt"
  job = samples.text("width 600; two-way; reversible; border top 40", panel)
  stdout = """
    Unroll 220 mm of cloth 600 mm wide.

    piece              arrow's tail  arrow points
    panel (turn over)  60,300        to the bolt

    """
  expect_layout(job, stdout)
}

test "an `arrow` line settles the piece that it's matched with" with scenarios {
  pieces = samples.rectangle("a", "1", 10, 100, 400, grain: "0,0 100,0")
    + "point p 0,0; arrow cut-end\n"
    + samples.rectangle("b", "1", 10, 250, 400, grain: "0,0 100,0")
    + "point q 0,0; match a.p b.q"
  job = samples.text("width 420; two-way; repeat-along 300", pieces)
  stdout = """
    Unroll 420 mm of cloth 420 mm wide.

    piece  arrow's tail  arrow points
    a      110,410       to the cut end
    b      410,410       to the cut end

    """
  expect_layout(job, stdout)
}

test "`arrow cut-end` against the nap or a motif is exit code 1" with scenarios {
  (job, cause) = each(
    (cuffs, "the cloth isn't `two-way`"),
    (
      "two-way\n" + cuffs + "repeat-along 25\npoint a 0,0\nmotif cuff.right.a 0,any\n",
      "it has a motif or is matched with a piece that has",
    ),
  )
  reason = "cuff can't point to the cut end, since {cause}"
  expect_refusal(job + "arrow cut-end", reason)
}

test "two single pieces that are matched can't have opposite `arrow` lines" with scenarios {
  pieces = (samples.sash("sash", "1") + "arrow bolt; point p 0,0\n")
    + (samples.sash("tie", "1") + "arrow cut-end; point p 0,0; match sash.p tie.p")
  expect_refusal(
    samples.text("width 130; two-way; repeat-along 100", pieces),
    "sash can't point to the bolt and tie to the cut end, since matched pieces point the same way",
  )
}

test "matched pieces with opposite `arrow` lines are exit code 1" with scenarios {
  tab = samples.flag("tab", "1") + "point a 0,0\narrow bolt\nmatch cuff.right.a tab.a"
  reason = "tab can't point to the bolt and cuff to the cut end, since matched pieces point"
    + " the same way"
  expect_refusal(
    "two-way\n" + cuffs + "repeat-along 25\npoint a 0,0\narrow cut-end\n" + tab,
    reason,
  )
}

test "an `arrow` line that turns a matched hem from the scallops is exit code 1" with scenarios {
  job = "width 100\ntwo-way\nborder top 9\nrepeat-along 25\nmatch skirt.a tab.a\n"
    + (samples.skirt("skirt", "1") + "point a 0,0\n")
    + (samples.flag("tab", "1") + "point a 0,0\narrow bolt")
  reason = "the matches that involve skirt, tab can't hold along with their `arrow` lines,"
    + " the cloth's width and any borders, hems and motifs"
  expect_refusal(job, reason)
}
