// These tests run the real main on a simulated machine.
import file_details
import server/scenarios { CommandResult, read_file, run_command, write_file }
import ./geometry { Edge, Point }
import ./millimeters
import ./samples

fn with_job(text: Str, scene: fn()) {
  scenarios.run(main, autostart: false, files: [("job", text)], scene)
}

fn expect_layout(job: Str, stdout: Str, options: Str = "") {
  with_job(job, () => {
    expect run_command("job out.svg {options}") == CommandResult { stdout }
  })
}

fn expect_refusal(job: Str, reason: Str) { expect_failure(job, 1, reason) }

fn expect_mistake(job: Str, message: Str) { expect_failure(job, 2, message) }

fn expect_failure(job: Str, exit_code: u8, message: Str) {
  with_job(job, () => {
    expect run_command("job out.svg") == CommandResult { exit_code, stderr: "gown: {message}\n" }
    expect read_file("out.svg") is none
  })
}

const cuffs = "width 100\n" + samples.rectangle("cuff", "1 pair", 5, 40, 40)

test "it saves a drawing, and prints the length and where each piece lies" with scenarios {
  expected = """
    Unroll 50 mm of cloth 100 mm wide.

    piece       arrow's tail  arrow points
    cuff left   5,5           to the bolt
    cuff right  5,95          to the bolt

    """
  with_job(cuffs, () => {
    expect run_command("job out.svg") == CommandResult { stdout: expected }
    expect read_file("out.svg") is some(picture) and picture.contains(">cuff right<")
  })
}

test "a piece that can't fit is exit code 1" with scenarios {
  reason = "cuff needs 50 mm across the grain, and the cloth is narrower"
  expect_refusal(cuffs.replace("100", "49"), reason)
}

test "matches that can't all hold are exit code 1" with scenarios {
  seams = "point a 0,0\npoint b 40,0\nrepeat-along 25\nmatch cuff.a cuff.b"
  reason = "cuff.left.a can't match cuff.left.b: they're bound to miss by 10 mm along the cloth"
    + " and 0 mm across"
  expect_refusal(cuffs + seams, reason)
}

test "a mistake in the job or the command line is exit code 2" with scenarios {
  with_job(cuffs + "colour ivory", () => {
    expect run_command("job out.svg")
      == CommandResult { exit_code: 2, stderr: "gown: job:7: `colour` isn't a keyword\n" }
    expect run_command("x out.svg")
      == CommandResult { exit_code: 2, stderr: "gown: \"x\": no such file or folder\n" }
    expect run_command("job out.svg --grid 0").stderr.contains("--grid")
  })
}

test "the drawing never replaces the job" with scenarios {
  with_job(cuffs, () => {
    expect run_command("job ./job")
      == CommandResult { exit_code: 2, stderr: "gown: the drawing would replace the job\n" }
    expect read_file("job") == cuffs
  })
}

test "a drawing that can't be saved is exit code 3" with scenarios {
  with_job(cuffs, () => {
    result = run_command("job nowhere/out.svg")
    expect result.exit_code == 3 and result.stdout == ""
  })
}

test "a single piece isn't mirrored to miss a flaw on one-sided cloth" with scenarios {
  flawed = "width 40\nflaw 45,5 margin 3\n" + samples.flag("flag", "1")
  with_job(flawed, () => {
    printed = run_command("job out.svg").stdout
    expect printed.starts_with("Unroll 98 mm") and not printed.contains("turn over")
  })
}

test "a single piece is mirrored to miss a flaw on reversible cloth, and says so" with scenarios {
  with_job("width 40\nreversible\nflaw 45,5 margin 3\n" + samples.flag("flag", "1"), () => {
    printed = run_command("job out.svg").stdout
    expect printed.starts_with("Unroll 50 mm") and printed.contains("flag (turn over)")
  })
}

test "an old drawing is replaced, but only if there's a layout" with scenarios {
  with_job(cuffs, () => {
    write_file("out.svg", "<svg>old")
    write_file("narrow", cuffs.replace("100", "49"))
    write_file("empty", "width 100")
    expect run_command("narrow out.svg").exit_code == 1
    expect run_command("empty out.svg")
      == CommandResult { exit_code: 2, stderr: "gown: empty: there's no `piece` to cut\n" }
    expect read_file("out.svg") == "<svg>old"

    expect run_command("job out.svg").exit_code == 0
    expect read_file("out.svg") is some(picture) and picture.starts_with("<svg xmlns")
  })
}

test "matches that leave a piece off the cloth are exit code 1" with scenarios {
  seams = "point a 0,0\nrepeat-across 500\nmatch cuff.left.a cuff.right.a"
  reason = "the cloth is too narrow for the matches that involve cuff"
  expect_refusal(cuffs.replace("100", "89.99") + seams, reason)
}

test "the length is rounded up to a whole millimeter, and pieces slide by the grid" with scenarios {
  strips = "width 10\n" + samples.piece("strip", "2", 1, "0,0 8.01,0 8.01,8 0,8")
  with_job(strips, () => {
    expect run_command("job out.svg").stdout.starts_with("Unroll 22 mm")
    expect run_command("job out.svg --grid 0.1").stdout.starts_with("Unroll 21 mm")
    expect run_command("job out.svg --grid 25").stdout.starts_with("Unroll 36 mm")
  })
}

test "--tries and --seed reach the search" with scenarios {
  large = samples.piece("large", "2", 1, "0,0 48,0 48,38 0,38")
  small = samples.piece("small", "4", 1, "0,0 48,0 48,28 0,28")
  with_job("width 100\n" + large + small, () => {
    expect run_command("job out.svg --tries 0").stdout.starts_with("Unroll 150 mm")
    printed = [1, 1, 2].map(seed => run_command("job out.svg --tries 200 --seed {seed}").stdout)
    expect printed[0].starts_with("Unroll 100 mm")
    expect printed[0] == printed[1] and printed[0] != printed[2]
  })
}

test "a flaw is avoided when the comment before it ends in a bare carriage return" with scenarios {
  with_job(cuffs + "# From the inspection sheet\rflaw 20,50 margin 30\r", () => {
    result = run_command("job out.svg")
    expect result.exit_code == 0 and result.stdout.starts_with("Unroll 100 mm")
  })
}

// This is what `gown *.txt` comes to in a folder with two jobs.
test "the drawing never replaces another job" with scenarios {
  stderr = "gown: sash.txt isn't a drawing, so it won't be replaced\n"
  sash = samples.text("width 130", samples.rectangle("sash", "1", 15, 300, 100))
  with_job(cuffs, () => {
    write_file("sash.txt", sash)
    expect run_command("job sash.txt") == CommandResult { exit_code: 2, stderr }
    expect read_file("sash.txt") == sash
  })
}

test "a file is replaced just if it's empty or a drawing, whatever its name" (
  rest: List<u8>,
  is_linked: Bool,
) with scenarios {
  contents = concat([each("", "<", "<sv", "<svg", "<SVG", " <svg"), rest])
  name = each("out.svg", "notes")
  file = if is_linked { "elsewhere" } else { name }
  with_job(cuffs, () => {
    write_file(file, contents)
    if is_linked {
      scenarios.main_host().run_function(() => file_details.make_symlink("elsewhere", "./{name}"))
    }

    result = run_command("job {name} --tries 0")
    if contents.is_empty() or contents.starts_with("<svg") {
      expect result.exit_code == 0
      expect read_file(file) is some(picture) and picture.contains(">cuff right<")
    } else {
      expect result.exit_code == 2 and result.stdout == "" and result.stderr.contains(name)
      expect scenarios.read_file_bytes(file) == contents
    }
  })
}

// This job has no layout, so a search would end in exit code 1.
test "a file that has to be kept is refused before the search" with scenarios {
  with_job(cuffs.replace("100", "49"), () => {
    write_file("notes", "ivory")
    expect run_command("job notes").exit_code == 2
  })
}

test "a file that can't be read is kept" with scenarios {
  contents = each("", "<svg>old", "ivory")
  with_job(cuffs, () => {
    write_file("out.svg", contents)
    scenarios.main_host().run_function(() => file_details.chmod("out.svg", 0o200))
    expect run_command("job out.svg")
      == CommandResult { exit_code: 2, stderr: "gown: \"out.svg\": access is denied\n" }
    expect read_file("out.svg") == contents
  })
}

test "a drawing whose name is too long is exit code 3" with scenarios {
  name = "x".repeat(300) + ".svg"
  stderr = "gown: \"{name}\": the path or the operation is invalid\n"
  with_job(cuffs, () => {
    expect run_command("job {name}") == CommandResult { exit_code: 3, stderr }
  })
}

test "a path that leads nowhere is exit code 3 as the drawing, and 2 as the job" with scenarios {
  long = "x".repeat(256)
  path = each(long, "{long}/a", "loop", "loop/a", "locked/a", "folder", "folder/a/b", "nowhere/a")
  with_job(cuffs, () => {
    write_file("folder/a", "")
    write_file("locked/a", "")
    scenarios.main_host().run_function(() => {
      file_details.make_symlink("back", "loop")
      file_details.make_symlink("loop", "back")
      file_details.chmod("locked", 0)
    })

    for (arguments, exit_code) in [("job {path}", 3), ("{path} out.svg", 2)] {
      result = run_command(arguments)
      expect result.exit_code == exit_code and result.stdout == "" and result.stderr.contains(path)
    }
  })
}

test "skirts that are cut crosswise both have their hems on the border" with scenarios {
  lines = "crosswise; point hem 0,1050; match skirt.left.hem skirt.right.hem"
  job = samples.text(
    "width 1080; repeat-along 300; repeat-across 2160",
    samples.long_skirt("skirt", "1 pair") + lines,
  )
  stdout = """
    Unroll 1230 mm of cloth 1080 mm wide.

    piece        arrow's tail  arrow points
    skirt left   115,915       to the bolt
    skirt right  915,915       to the bolt

    """
  expect_layout(job, stdout)
}

test "a single crosswise piece is turned over end for end" with scenarios {
  yoke = samples.piece("yoke", "1", 15, "0,0 300,100 0,100", grain: "50,80 150,80")
  job = samples.text("width 130; reversible; flaw 20,20", yoke + "crosswise")
  stdout = """
    Unroll 330 mm of cloth 130 mm wide.

    piece             arrow's tail  arrow points
    yoke (turn over)  165,95        to the bolt

    """
  expect_layout(job, stdout)
}

test "a bias seam that's matched at both ends isn't refused for its rounding" with scenarios {
  pieces = samples.rectangle("front", "1", 15, 200, 200, grain: "50,50 100,100")
    + "point top 200,0; point hem 200,200\n"
    + samples.rectangle("back", "1", 15, 200, 200, grain: "50,55 100,105")
    + "point top 0,0; point hem 0,200\n"
    + "match front.top back.top; match front.hem back.hem"
  job = samples.text("width 312.85; repeat-along 100", pieces)
  stdout = """
    Unroll 655 mm of cloth 312.85 mm wide.

    piece  arrow's tail   arrow points
    front  85.71,156.42   to the bolt
    back   430.67,159.96  to the bolt

    """
  expect_layout(job, stdout)
}

test "a match that closes a ring may miss by 0.1 mm each way, and no more" with scenarios {
  pieces = samples.rectangle("front", "1", 15, 200, 100, grain: "20,50 80,50")
    + "point top 0,100; point hem 200,100\n"
    + samples.rectangle("back", "1", 15, 240, 100, grain: "20,50 80,50")
    + "point top 0,0; point hem 200.1,0.1\n"
    + "match front.top back.top; match front.hem back.hem"
  job = samples.text("width 130; repeat-along 250; repeat-across 100", pieces)
  stdout = """
    Unroll 520 mm of cloth 130 mm wide.

    piece  arrow's tail  arrow points
    front  35,65         to the bolt
    back   285,65        to the bolt

    """
  stderr = "gown: front.hem can't match back.hem: they're bound to miss by 0.11 mm along the cloth"
    + " and 0 mm across\n"
  with_job(job, () => {
    expect run_command("job out.svg") == CommandResult { stdout }
    expect read_file("out.svg") is some(picture) and picture.count("#1d4ed8") == 4

    write_file("job", job.replace("200.1,0.1", "200.11,0"))
    expect run_command("job out.svg") == CommandResult { exit_code: 1, stderr }
  })
}

test "a piece that can't stay out of a border is exit code 1" with scenarios {
  reason = "cuff needs 50 mm across the grain, and can't stay out of a border"
  expect_refusal(cuffs + "border {each("top", "bottom")} 50.01", reason)
}

test "a pair's hems take one border each, off the grid" with scenarios {
  job = samples.text("width 700.25; border top 50; border bottom 50", samples.hemmed_cuffs)
  stdout = """
    Unroll 330 mm of cloth 700.25 mm wide.

    piece       arrow's tail  arrow points
    cuff left   65,620.25     to the bolt
    cuff right  65,80         to the bolt

    """
  expect_layout(job, stdout)
}

test "a piece is turned to reach the border, and its hem goes past a flaw" with scenarios {
  cuff = samples.sash("cuff", "1", grain: "50,60 150,60") + "hem 0,100 300,100"
  job = samples.text("width 200; two-way; border top 40; flaw 100,10 margin 20", cuff)
  stdout = """
    Unroll 450 mm of cloth 200 mm wide.

    piece  arrow's tail  arrow points
    cuff   385,40        to the cut end

    """
  expect_layout(job, stdout)
}

test "a piece with no hem touches the border and stays out of it" with scenarios {
  collar = samples.rectangle("collar", "1", 15, 300, 50, grain: "20,30 80,30") + "hem 0,0 300,0\n"
  job = samples.text("width 230; border top 100", collar + samples.sash("sash", "1"))
  stdout = """
    Unroll 330 mm of cloth 230 mm wide.

    piece   arrow's tail  arrow points
    collar  35,30         to the bolt
    sash    35,165        to the bolt

    """
  expect_layout(job, stdout)
}

test "a hem that can't reach the scallops is exit code 1" with scenarios {
  skirts = samples.long_skirt("skirt", "1 pair") + "hem 0,1050 520,1050"
  reason = "skirt right may not be turned or mirrored so that its hem faces a scalloped edge"
  expect_refusal(samples.text("width 1300; border bottom 80", skirts), reason)
}

test "hems and a match that can't all hold are exit code 1" with scenarios {
  cloth = "width 1300; border bottom 80; repeat-along 300; repeat-across 200"
  pieces = samples.long_skirt("skirt-front", "1")
    + "hem 0,1050 520,1050; point side 0,0\n"
    + samples.long_skirt("skirt-back", "1")
    + "hem 0,1050 520,1050; point side 0,30\n"
    + "match skirt-front.side skirt-back.side"
  reason = "the matches that involve skirt-front, skirt-back can't hold along with the cloth's"
    + " width and any borders, hems and motifs"
  expect_refusal(samples.text(cloth, pieces), reason)
}

test "a hem with a corner beyond it is exit code 2" with scenarios {
  outline = "0,0 200,0 520,1050 260,1060 0,1050"
  skirt = samples.piece("skirt", "1", 15, outline, grain: "100,900 300,900") + "hem 0,1050 520,1050"
  job = samples.text("width 1300; border bottom 80", skirt)
  expect_mistake(job, "job:8: the outline has a corner beyond the hem")
}

test "a pair has its hems on the scallops, a match and a motif" with scenarios {
  skirts = samples.long_skirt("skirt", "1 pair")
    + "crosswise; hem 0,1050 520,1050; point center 0,1050\n"
    + "match skirt.left.center skirt.right.center; motif skirt.left.center 100,any"
  job = samples.text("width 1065; border bottom 80; repeat-along 300", skirts)
  stdout = """
    Unroll 1315 mm of cloth 1065 mm wide.

    piece        arrow's tail  arrow points
    skirt left   200,915       to the bolt
    skirt right  1000,915      to the bolt

    """
  expect_layout(job, stdout)
}

test "a motif's point falls at its place in the repeat, off the grid" with scenarios {
  front = samples.rectangle("front", "1", 15, 300, 200, grain: "20,50 80,50")
    + "point center 100,100; motif front.center 50.5,250.25"
  job = samples.text("width 500; two-way; reversible; repeat-along 200; repeat-across 300", front)
  stdout = """
    Unroll 466 mm of cloth 500 mm wide.

    piece  arrow's tail  arrow points
    front  170.5,200.25  to the bolt

    """
  expect_layout(job, stdout)
}

test "motifs that can't hold are exit code 1" with scenarios {
  job = cuffs + "point a 0,0\npoint b 40,0\nrepeat-along 25\nrepeat-across 200\n"
  reason = "the motif at cuff.right.b can't hold with those above it: it's bound to miss by"
    + " 0.01 mm along the cloth and 0 mm across"
  expect_refusal(job + "motif cuff.a 0,any\nmotif cuff.right.b 15.01,any", reason)
}

test "a motif that leaves its piece off the cloth is exit code 1" with scenarios {
  reason = "cuff can't lie with its motif at that place across the cloth"
  expect_refusal(cuffs + "point a 0,0\nrepeat-across 200\nmotif cuff.left.a any,4.99", reason)
}

test "a piece points to the cut end if its `arrow` line says so" with scenarios {
  job = samples.text("width 420; two-way", samples.panel + "arrow cut-end")
  stdout = """
    Unroll 220 mm of cloth 420 mm wide.

    piece  arrow's tail  arrow points
    panel  160,310       to the cut end

    """
  expect_layout(job, stdout)
}

test "every copy points to the bolt, though a turn would save cloth" with scenarios {
  outline = "0,0 200,0 200,100 100,100 100,400 0,400"
  yokes = samples.piece("yoke", "2", 10, outline, grain: "20,50 80,50")
  job = samples.text("width 420; two-way", yokes + "arrow bolt")
  stdout = """
    Unroll 440 mm of cloth 420 mm wide.

    piece  arrow's tail  arrow points
    yoke   30,60         to the bolt
    yoke   250,60        to the bolt

    """
  expect_layout(job, stdout)
}

test "both hands of a pair point to the cut end, with a border each" with scenarios {
  cloth = "width 700; two-way; border top 50; border bottom 50"
  job = samples.text(cloth, samples.hemmed_cuffs + "arrow cut-end")
  stdout = """
    Unroll 330 mm of cloth 700 mm wide.

    piece       arrow's tail  arrow points
    cuff left   265,80        to the cut end
    cuff right  265,620       to the cut end

    """
  expect_layout(job, stdout)
}

test "a piece with an `arrow` line is still turned over to reach the border" with scenarios {
  panel = samples.panel + "hem 0,400 200,400; arrow bolt"
  job = samples.text("width 600; two-way; reversible; border top 40", panel)
  stdout = """
    Unroll 220 mm of cloth 600 mm wide.

    piece              arrow's tail  arrow points
    panel (turn over)  60,300        to the bolt

    """
  expect_layout(job, stdout)
}

test "both hands of a crosswise pair point to the cut end" with scenarios {
  sleeves = "piece sleeve; cut 1 pair; allowance 7.5; grain 20,100 120,100\n"
    + "outline 0,0 200,0 200,400 0,400; crosswise; arrow cut-end\n"
    + "point seam 0,0; match sleeve.left.seam sleeve.right.seam"
  job = samples.text("width 415; two-way; repeat-along 250", sleeves)
  stdout = """
    Unroll 515 mm of cloth 415 mm wide.

    piece         arrow's tail  arrow points
    sleeve left   487.5,307.5   to the cut end
    sleeve right  127.5,307.5   to the cut end

    """
  expect_layout(job, stdout)
}

test "a wrong word or a second `arrow` line is exit code 2" with scenarios {
  (lines, message) = each(
    ("arrow left", "job:8: expected `arrow bolt` or `arrow cut-end`"),
    ("arrow bolt; arrow bolt", "job:9: `arrow` is given twice"),
  )
  expect_mistake(samples.text("width 420; two-way", samples.panel + lines), message)
}

test "`arrow cut-end` against the nap or a motif is exit code 1" with scenarios {
  (job, cause) = each(
    (cuffs, "the cloth isn't `two-way`"),
    (
      "two-way\n" + cuffs + "repeat-along 25\npoint a 0,0\nmotif cuff.right.a 0,any\n",
      "it has a motif or is matched with a piece that has",
    ),
  )
  reason = "cuff can't point to the cut end, since {cause}"
  expect_refusal(job + "arrow cut-end", reason)
}

test "an `arrow` line settles the piece that it's matched with" with scenarios {
  pieces = samples.rectangle("a", "1", 10, 100, 400, grain: "0,0 100,0")
    + "point p 0,0; arrow cut-end\n"
    + samples.rectangle("b", "1", 10, 250, 400, grain: "0,0 100,0")
    + "point q 0,0; match a.p b.q"
  job = samples.text("width 420; two-way; repeat-along 300", pieces)
  stdout = """
    Unroll 420 mm of cloth 420 mm wide.

    piece  arrow's tail  arrow points
    a      110,410       to the cut end
    b      410,410       to the cut end

    """
  expect_layout(job, stdout)
}

test "matched pieces with opposite `arrow` lines are exit code 1" with scenarios {
  tab = samples.flag("tab", "1") + "point a 0,0\narrow bolt\nmatch cuff.right.a tab.a"
  reason = "tab can't point to the bolt and cuff to the cut end, since matched pieces point"
    + " the same way"
  expect_refusal(
    "two-way\n" + cuffs + "repeat-along 25\npoint a 0,0\narrow cut-end\n" + tab,
    reason,
  )
}

test "an `arrow` line that turns a matched hem from the scallops is exit code 1" with scenarios {
  job = "width 100\ntwo-way\nborder top 9\nrepeat-along 25\nmatch skirt.a tab.a\n"
    + (samples.skirt("skirt", "1") + "point a 0,0\n")
    + (samples.flag("tab", "1") + "point a 0,0\narrow bolt")
  reason = "the matches that involve skirt, tab can't hold along with their `arrow` lines,"
    + " the cloth's width and any borders, hems and motifs"
  expect_refusal(job, reason)
}

test "`two-way` under one piece is exit code 2" with scenarios {
  tie = samples.sash("tie", "1").replace("piece tie", "piece tie; two-way")
  job = samples.text("width 130", samples.sash("sash", "1") + tie)
  expect_mistake(job, "job:8: `two-way` is about the whole cloth, and belongs above the pieces")
}

test "`reversible` after the last piece is exit code 2" with scenarios {
  job = samples.text("width 130; two-way", samples.sash("sash", "1") + "reversible")
  expect_mistake(job, "job:8: `reversible` is about the whole cloth, and belongs above the pieces")
}

test "a flaw at `1.200` is exit code 2, and isn't taken to be 1.2 mm along" with scenarios {
  sash = samples.rectangle("sash", "1", 15, 1500, 100, grain: "20,50 80,50")
  message =
    "job:2: `1.200` isn't a number of millimeters, up to 100000 and with at most two decimals"
  expect_mistake(samples.text("width 130; flaw 1.200,65 margin 20", sash), message)
}

// Turning it over would save cloth, but it's then measured from its arrow's other end.
fn gusset(repeat: Str) -> Text {
  samples.text(
    "width 98.42; reversible; repeat-along {repeat}; flaw 10,0 10,2 margin 4",
    samples.piece("gusset", "1", 1, "0,0 120,33 130,100 0,100", grain: "0,0 40,11")
      + "crosswise; point p 5,20; point q 83,87; match gusset.p gusset.q",
  )
}

test "a piece stays right side up if turning it over would break its own match" with scenarios {
  stdout = """
    Unroll 168 mm of cloth 98.42 mm wide.

    piece   arrow's tail  arrow points
    gusset  15,1          to the bolt

    """
  expect_layout(gusset("93.08"), stdout)
}

test "a piece is turned over if it then misses its own match by just 0.1 mm" with scenarios {
  stdout = """
    Unroll 154 mm of cloth 98.42 mm wide.

    piece               arrow's tail  arrow points
    gusset (turn over)  111.38,1      to the bolt

    """
  expect_layout(gusset("93.07"), stdout)
}

test "a piece that meets itself only when it's turned over is exit code 1" with scenarios {
  reason = "gusset.p can't match gusset.q: they're bound to miss by 0.11 mm along the cloth"
    + " and 0 mm across"
  expect_refusal(gusset("92.87"), reason)
}

// Returns each arrow in the drawing, as its tail and its head.
fn drawn_arrows() -> List<Edge> {
  picture = read_file("out.svg") else panic("there's a drawing")
  picture.lines().filter_map(line => {
    words = (try line.strip_prefix("<polyline points='")).words().list()
    ends = words[..2].map(word => {
      numbers = word.split(',').map(number => millimeters.read(number) else panic("{line}"))
      Point { x: numbers[0], y: numbers[1] }
    })

    Edge { from: ends[0], to: ends[1] }
  })
}

// Both ends are inside a seam line that runs between these places along cloth that's 130 wide.
fn is_between(arrow: Edge, start: Int, end: Int) -> Bool {
  [arrow.from, arrow.to].all(point => start < point.x < end and 1500 < point.y < 11_500)
}

test "a piece whose grain is beside its outline still shows its own arrow" with scenarios {
  pieces = samples.rectangle("belt", "1", 15, 500, 100, grain: "0,300 100,300")
    + "arrow bolt\n"
    + samples.sash("sash", "1", grain: "500,50 600,50")
    + "arrow cut-end"
  job = samples.text("width 130; two-way", pieces)
  stdout = """
    Unroll 860 mm of cloth 130 mm wide.

    piece  arrow's tail  arrow points
    belt   15,315        to the bolt
    sash   345,65        to the cut end

    """
  with_job(job, () => {
    expect run_command("job out.svg") == CommandResult { stdout }
    [belt, sash] = drawn_arrows() else panic("each piece has one arrow")
    expect is_between(belt, 1500, 51_500) and belt.vector().x >= 2000
    expect is_between(sash, 54_500, 84_500) and sash.vector().x <= -2000
  })
}

test "a grain of 1 mm is drawn as an arrow that can be read" with scenarios {
  lines = "piece sash; cut 1; arrow cut-end; allowance 15.00; grain 150,50 151,50\n"
    + "outline 0,0 300.50,0 300.50,100 0,100; flaw 10.00,0 10.00,130 margin 5"
  job = samples.text("width 130.00; two-way", lines)
  stdout = """
    Unroll 346 mm of cloth 130 mm wide.

    piece  arrow's tail  arrow points
    sash   180.5,65      to the cut end

    """
  with_job(job, () => {
    expect run_command("job out.svg") == CommandResult { stdout }
    [sash] = drawn_arrows() else panic("the piece has one arrow")
    expect is_between(sash, 3000, 33_050) and sash.vector().x <= -2000
  })
}

const panels = samples.text(
  "width 1397",
  samples.piece("panel", "2", 15, "0,0 1000,0 1000,668.5 0,668.5", grain: "100,100 300,100"),
)

test "pieces that just fill the width lie side by side on a grid that suits them" with scenarios {
  stdout = """
    Unroll 1030 mm of cloth 1397 mm wide.

    piece  arrow's tail  arrow points
    panel  115,115       to the bolt
    panel  115,813.5     to the bolt

    """
  expect_layout(panels, stdout, options: "--grid 0.5")
}

test "pieces that just fill the width may take twice the cloth on the usual grid" with scenarios {
  with_job(panels, () => {
    expect run_command("job out.svg").stdout.starts_with("Unroll 2040 mm")
  })
}

test "a flaw that's off a corner of the cloth is accepted if the box round it isn't"
    with scenarios {
  stdout = """
    Unroll 330 mm of cloth 130 mm wide.

    piece  arrow's tail  arrow points
    sash   35,65         to the bolt

    """
  expect_layout(
    samples.text("width 130; flaw -10,-10 margin 12", samples.sash("sash", "1")),
    stdout,
  )
}

test "a motif's point may be in the allowance that's past a hem" with scenarios {
  job = samples.text(
    "width 400; border bottom 20; repeat-along 100",
    samples.sash("cuff", "1") + "hem 0,100 300,100; point p 150,112; motif cuff.p 50,any",
  )
  stdout = """
    Unroll 415 mm of cloth 400 mm wide.

    piece  arrow's tail  arrow points
    cuff   120,350       to the bolt

    """
  expect_layout(job, stdout)
}

test "a motif on one hand leaves the other free to be turned" with scenarios {
  job = samples.text(
    "width 115; two-way; border bottom 20; repeat-along 1000",
    samples.sash("cuff", "1 pair") + "hem 0,100 300,100; point p 0,0; motif cuff.left.p 15,any",
  )
  stdout = """
    Unroll 660 mm of cloth 115 mm wide.

    piece       arrow's tail  arrow points
    cuff left   35,65         to the bolt
    cuff right  625,65        to the cut end

    """
  expect_layout(job, stdout)
}

// Its matched points are 300 apart, and turning it over would take it clear of the flaw.
fn gore(repeat: Str) -> Text {
  samples.text(
    "width 130; reversible; repeat-along {repeat}; flaw 305,15 margin 10",
    samples.piece("gore", "1", 15, "0,0 300,0 0,100", grain: "20,20 80,20")
      + "point a 0,0; point b 300,0; match gore.a gore.b",
  )
}

test "a piece that meets itself exactly stays right side up" with scenarios {
  stdout = """
    Unroll 645 mm of cloth 130 mm wide.

    piece  arrow's tail  arrow points
    gore   350,35        to the bolt

    """
  expect_layout(gore("300"), stdout)
}

test "a piece that only nearly meets itself is turned over to miss a flaw" with scenarios {
  stdout = """
    Unroll 330 mm of cloth 130 mm wide.

    piece             arrow's tail  arrow points
    gore (turn over)  35,95         to the bolt

    """
  expect_layout(gore("300.1"), stdout)
}

test "two single pieces that are matched can't have opposite `arrow` lines" with scenarios {
  pieces = (samples.sash("sash", "1") + "arrow bolt; point p 0,0\n")
    + (samples.sash("tie", "1") + "arrow cut-end; point p 0,0; match sash.p tie.p")
  expect_refusal(
    samples.text("width 130; two-way; repeat-along 100", pieces),
    "sash can't point to the bolt and tie to the cut end, since matched pieces point the same way",
  )
}

test "two motifs on a single piece have to agree" with scenarios {
  motifs = "point a 0,0; point b 300,0; motif sash.a 50,any; motif sash.b 160,any"
  expect_refusal(
    samples.text("width 130; repeat-along 200", samples.sash("sash", "1") + motifs),
    "the motif at sash.b can't hold with those above it: it's bound to miss by 10 mm along the"
      + " cloth and 0 mm across",
  )
}
