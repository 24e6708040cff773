// What the cutter reads about a layout: the length to unroll, and where each piece lies.
import unicode
import ./job { Job }
import ./layout { Layout }
import ./millimeters { show }
import ./placement { Placement }

pub fn headline(layout: Layout) -> Text {
  "Unroll {show(layout.length)} mm of cloth {show(layout.job.cloth.width)} mm wide."
}

pub fn label(job: Job, laid: Placement) -> Text {
  piece = job.pieces[laid.piece]
  if piece.is_pair {
    return piece.name + if laid.facing.is_mirrored { " right" } else { " left" }
  }

  if laid.facing.is_mirrored { "{piece.name} (turn over)" } else { piece.name }
}

pub fn text(layout: Layout) -> Text {
  var rows: List<List<Text>> = [["piece", "arrow's tail", "arrow points"]]
  for laid in layout.placements.sorted_by(laid => (laid.piece, laid.facing.is_mirrored)) {
    rows.push([
      label(layout.job, laid),
      "{show(laid.anchor.x)},{show(laid.anchor.y)}",
      if laid.facing.is_turned { "to the cut end" } else { "to the bolt" },
    ])
  }

  "{headline(layout)}\n\n{unicode.format_table(rows, [:left, :left, :left])}"
}
