// Small jobs for the tests to share.
import ./job { Job }
import ./job_file
import ./millimeters { show }

// Returns a job file. A semicolon ends a line, so that short lines can be written together.
pub fn text(cloth: Str, pieces: Str) -> Text { "{cloth}\n{pieces}".replace(";", "\n") }

pub fn job(cloth: Str, pieces: Str) -> Job {
  job_file.parse(text(cloth, pieces)) catch mistake { panic("{mistake.message}") }
}

// Writes a point that's in hundredths of a millimeter as a job file would.
pub fn point_text(x: Int, y: Int) -> Text { "{show(x)},{show(y)}" }

// Unless it's given, the grain runs along x from the origin, so the piece is laid as it's drawn.
pub fn piece(name: Str, cut: Str, allowance: Int, outline: Str, grain: Str = "0,0 1,0") -> Text {
  "piece {name}\ncut {cut}\nallowance {allowance}\ngrain {grain}\noutline {outline}\n"
}

pub fn rectangle(
  name: Str,
  cut: Str,
  allowance: Int,
  length: Int,
  width: Int,
  grain: Str = "0,0 1,0",
) -> Text {
  piece(name, cut, allowance, "0,0 {length},0 {length},{width} 0,{width}", grain)
}

// A triangle that's 40 long and 30 wide, with 5 of allowance. No two ways to lay it look alike.
pub fn flag(name: Str, cut: Str, grain: Str = "0,0 1,0") -> Text {
  piece(name, cut, 5, "0,0 40,0 0,30", grain)
}

// Flags that are each cut once, with a name for every corner.
pub fn flags_with_points(names: [Str]) -> Text {
  names.map(name => flag(name, "1") + "point base 0,0\npoint tip 40,0\npoint foot 0,30\n").join("")
}

// A square of 40, with 5 of allowance. As it's drawn, its hem faces the bottom edge.
pub fn skirt(name: Str, cut: Str) -> Text { rectangle(name, cut, 5, 40, 40) + "hem 0,40 40,40\n" }

// A strip of 300 by 100, with 15 of allowance, so it just fills cloth that's 130 wide.
pub fn sash(name: Str, cut: Str, grain: Str = "20,50 80,50") -> Text {
  rectangle(name, cut, 15, 300, 100, grain)
}

// A full-size gore, with its arrow along its lower side, which runs from 0,1050 to 520,1050.
pub fn long_skirt(name: Str, cut: Str) -> Text {
  piece(name, cut, 15, "0,0 200,0 520,1050 0,1050", grain: "100,900 300,900")
}

pub const panel = rectangle("panel", "1", 10, 200, 400, grain: "50,100 150,100")

pub const hemmed_cuffs =
  rectangle("cuff", "1 pair", 15, 300, 200, grain: "50,120 150,120") + "hem 0,200 300,200\n"
