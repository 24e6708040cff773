// These tests run the real main on a simulated machine. They cover the table and the options, and
// those in command/ use the same helpers for one topic each.
import server/scenarios { CommandResult, read_file, run_command }
import ./samples

// Runs the scene on a machine whose only file is this one, named "job".
pub fn with_job(text: Str, scene: fn()) {
  scenarios.run(main, autostart: false, files: [("job", text)], scene)
}

pub fn expect_layout(job: Str, stdout: Str, options: Str = "") {
  with_job(job, () => {
    expect run_command("job out.svg {options}") == CommandResult { stdout }
  })
}

// The job has no mistake, but it has no layout either.
pub fn expect_refusal(job: Str, reason: Str) { expect_failure(job, 1, reason) }

pub fn expect_mistake(job: Str, message: Str) { expect_failure(job, 2, message) }

fn expect_failure(job: Str, exit_code: u8, message: Str) {
  with_job(job, () => {
    expect run_command("job out.svg") == CommandResult { exit_code, stderr: "gown: {message}\n" }
    expect read_file("out.svg") is none
  })
}

pub const cuffs = "width 100\n" + samples.rectangle("cuff", "1 pair", 5, 40, 40)

test "it saves a drawing, and prints the length and where each piece lies" with scenarios {
  expected = """
    Unroll 50 mm of cloth 100 mm wide.

    piece       arrow's tail  arrow points
    cuff left   5,5           to the bolt
    cuff right  5,95          to the bolt

    """
  with_job(cuffs, () => {
    expect run_command("job out.svg") == CommandResult { stdout: expected }
    expect read_file("out.svg") is some(picture) and picture.contains(">cuff right<")
  })
}

test "a piece that can't fit is exit code 1" with scenarios {
  reason = "cuff needs 50 mm across the grain, and the cloth is narrower"
  expect_refusal(cuffs.replace("100", "49"), reason)
}

test "the length is rounded up to a whole millimeter, and pieces slide by the grid" with scenarios {
  strips = "width 10\n" + samples.piece("strip", "2", 1, "0,0 8.01,0 8.01,8 0,8")
  with_job(strips, () => {
    expect run_command("job out.svg").stdout.starts_with("Unroll 22 mm")
    expect run_command("job out.svg --grid 0.1").stdout.starts_with("Unroll 21 mm")
    expect run_command("job out.svg --grid 25").stdout.starts_with("Unroll 36 mm")
  })
}

const panels = samples.text(
  "width 1397",
  samples.piece("panel", "2", 15, "0,0 1000,0 1000,668.5 0,668.5", grain: "100,100 300,100"),
)

test "pieces that just fill the width lie side by side on a grid that suits them" with scenarios {
  stdout = """
    Unroll 1030 mm of cloth 1397 mm wide.

    piece  arrow's tail  arrow points
    panel  115,115       to the bolt
    panel  115,813.5     to the bolt

    """
  expect_layout(panels, stdout, options: "--grid 0.5")
}

test "pieces that just fill the width may take twice the cloth on the usual grid" with scenarios {
  with_job(panels, () => {
    expect run_command("job out.svg").stdout.starts_with("Unroll 2040 mm")
  })
}

test "--tries and --seed reach the search" with scenarios {
  large = samples.piece("large", "2", 1, "0,0 48,0 48,38 0,38")
  small = samples.piece("small", "4", 1, "0,0 48,0 48,28 0,28")
  with_job("width 100\n" + large + small, () => {
    expect run_command("job out.svg --tries 0").stdout.starts_with("Unroll 150 mm")
    printed = [1, 1, 2].map(seed => run_command("job out.svg --tries 200 --seed {seed}").stdout)
    expect printed[0].starts_with("Unroll 100 mm")
    expect printed[0] == printed[1] and printed[0] != printed[2]
  })
}
