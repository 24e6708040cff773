// Every reason why a job that's read without a mistake may have no layout, and how each is worded.
import ./geometry { Point }
import ./job { Job, Match, Piece }
import ./millimeters { show }

// A job gets the first of these that's found. They're all found as its table is made, so the search
// never fails.
pub type Refusal =
  // First the matches are tied up, and the motifs are pinned down.
  | ring_misses(seam: Match, miss: Point)   // The matches above this one leave its points apart.
  | motif_misses(point: Text, miss: Point)  // The motifs above this one leave it out of its place.

  // Then each hand is tried as if it were alone on the cloth.
  | arrow_against_nap(piece: Text)
  | arrow_against_motif(piece: Text)
  | too_wide(piece: Text, width: Int)
  | hem_faces_away(hand: Text)
  | in_border(piece: Text, width: Int)  // It would fit, but for a border that its hem isn't on.

  // Last, each hand needs a level across the cloth that suits its motifs and its whole group.
  | motif_out_of_reach(piece: Text)
  | arrows_opposed(to_bolt: Text, to_cut_end: Text)
  | matched_off_cloth(piece: Text)
  | matched_out_of_place(pieces: List<Text>, has_arrow_line: Bool)

pub fn Refusal.message(self) -> Text {
  match self {
    :ring_misses(seam, miss) =>
      "{seam.first.name} can't match {seam.second.name}: they're {bound_to_miss(miss)}"
    :motif_misses(point, miss) =>
      "the motif at {point} can't hold with those above it: it's {bound_to_miss(miss)}"
    :arrow_against_nap(piece) =>
      "{piece} can't point to the cut end, since the cloth isn't `two-way`"
    :arrow_against_motif(piece) =>
      "{piece} can't point to the cut end, since it has a motif or is matched with a piece that has"
    :too_wide(piece, width) =>
      "{piece} needs {show(width)} mm across the grain, and the cloth is narrower"
    :hem_faces_away(hand) =>
      "{hand} may not be turned or mirrored so that its hem faces a scalloped edge"
    :in_border(piece, width) =>
      "{piece} needs {show(width)} mm across the grain, and can't stay out of a border"
    :motif_out_of_reach(piece) => "{piece} can't lie with its motif at that place across the cloth"
    :arrows_opposed(to_bolt, to_cut_end) =>
      "{to_bolt} can't point to the bolt and {to_cut_end} to the cut end, since matched pieces"
        + " point the same way"
    :matched_off_cloth(piece) => "the cloth is too narrow for the matches that involve {piece}"
    :matched_out_of_place(pieces, has_arrow_line) =>
      "the matches that involve {pieces.join(", ")} can't hold along with"
        + (if has_arrow_line { " their `arrow` lines," } else { "" })
        + " the cloth's width and any borders, hems and motifs"
  }
}

fn bound_to_miss(miss: Point) -> Text {
  "bound to miss by {show(miss.x)} mm along the cloth and {show(miss.y)} mm across"
}

// Says why a hand that would fit by itself has no level left. `group` has the piece of each hand
// that's tied together with it, its own included.
pub fn why_no_level(job: Job, piece: Piece, group: [Piece]) -> Refusal {
  if group.size <= 1 { return :motif_out_of_reach(piece.name) }

  if group.first_where(member => member.arrow == :bolt) is some(to_bolt)
      and group.first_where(member => member.arrow == :cut_end) is some(to_cut_end) {
    return :arrows_opposed(to_bolt.name, to_cut_end.name)
  }

  if not job.cloth.has_border() and job.motifs.is_empty() { return :matched_off_cloth(piece.name) }

  var names = group.map(member => member.name)
  names.dedup()
  :matched_out_of_place(names, group.any(member => member.arrow is not none))
}
