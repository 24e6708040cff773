// The arrow that's drawn for a piece whose grain is short, or isn't on it.
import server/scenarios { CommandResult, read_file, run_command }
import /src/geometry { Edge, Point }
import /src/main { with_job }
import /src/millimeters
import /src/samples

// Returns each arrow in the drawing, as its tail and its head.
fn drawn_arrows() -> List<Edge> {
  picture = read_file("out.svg") else panic("there's a drawing")
  picture.lines().filter_map(line => {
    words = (try line.strip_prefix("<polyline points='")).words().list()
    ends = words[..2].map(word => {
      numbers = word.split(',').map(number => millimeters.read(number) else panic("{line}"))
      Point { x: numbers[0], y: numbers[1] }
    })

    Edge { from: ends[0], to: ends[1] }
  })
}

// Both ends are inside a seam line that runs between these places along cloth that's 130 wide.
fn is_between(arrow: Edge, start: Int, end: Int) -> Bool {
  [arrow.from, arrow.to].all(point => start < point.x < end and 1500 < point.y < 11_500)
}

test "a piece whose grain is beside its outline still shows its own arrow" with scenarios {
  pieces = samples.rectangle("belt", "1", 15, 500, 100, grain: "0,300 100,300")
    + "arrow bolt\n"
    + samples.sash("sash", "1", grain: "500,50 600,50")
    + "arrow cut-end"
  job = samples.text("width 130; two-way", pieces)
  stdout = """
    Unroll 860 mm of cloth 130 mm wide.

    piece  arrow's tail  arrow points
    belt   15,315        to the bolt
    sash   345,65        to the cut end

    """
  with_job(job, () => {
    expect run_command("job out.svg") == CommandResult { stdout }
    [belt, sash] = drawn_arrows() else panic("each piece has one arrow")
    expect is_between(belt, 1500, 51_500) and belt.vector().x >= 2000
    expect is_between(sash, 54_500, 84_500) and sash.vector().x <= -2000
  })
}

test "a grain of 1 mm is drawn as an arrow that can be read" with scenarios {
  lines = "piece sash; cut 1; arrow cut-end; allowance 15.00; grain 150,50 151,50\n"
    + "outline 0,0 300.50,0 300.50,100 0,100; flaw 10.00,0 10.00,130 margin 5"
  job = samples.text("width 130.00; two-way", lines)
  stdout = """
    Unroll 346 mm of cloth 130 mm wide.

    piece  arrow's tail  arrow points
    sash   180.5,65      to the cut end

    """
  with_job(job, () => {
    expect run_command("job out.svg") == CommandResult { stdout }
    [sash] = drawn_arrows() else panic("the piece has one arrow")
    expect is_between(sash, 3000, 33_050) and sash.vector().x <= -2000
  })
}
