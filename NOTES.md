# Notes

## Rules that must always hold
The scripts in test/ cite these by number.

1. No piece overlaps another piece or a flaw, seam allowances included.
2. Every piece lies wholly on the length of cloth that I'm told to unroll, but for the allowance that
   a hem's edge cuts off.
3. Every piece follows its grain arrow, so none is given a quarter turn. It's turned end for end or
   mirrored only if my cloth permits it.
4. I get just the pieces that I asked for, and each pair is one left and one right, even on
   reversible cloth.
5. Matched points fall at the same place in the repeat. If their match closes a ring, they're at
   most 0.1 mm from that along the cloth, and at most 0.1 mm across.
6. A file with anything but a drawing in it is never replaced.
7. A crosswise pair's hems face the same edge whenever their arrows point the same way.
8. Every hem lies exactly on a scalloped edge, and no piece enters a border that its hem isn't on.
9. Every motif point falls at the place in the repeat that I chose. The single piece or the hand that
   the motif names lies with its arrow to the bolt, and isn't turned over.
10. A job that's read without a mistake gets a layout or a refusal with a reason, and never
    exit code 101. It's refused with exit code 1 only if no layout exists, or if a piece misses its
    match with itself by more than 0.1 mm right side up, even where turning it over would round that
    down.
11. Every copy of a piece with an `arrow` line, and both hands of a pair, points the way that I said.
12. Every piece in the drawing shows its own arrow, pointing the way that its row says. But a match's
    or a motif's mark may cover a short grain that's drawn as I wrote it.

## Other rules

### Reading a job
- A line of a job, and any `#` comment on it, ends at any of Unicode's line breaks, even a bare CR.
- `width`, the repeats, `border` and `flaw` are about the whole cloth, even if they're written under a
  piece.
- A number's decimals are the digits after its dot, so `1.200e3` is refused and `1.2e3` isn't. `--grid`
  isn't part of the job, and may end in any number of zeros.
- A number in a job is at most 100 m either side of zero, and a `cut` is 1 to 999.
- A flaw is refused as off the cloth only if the box round it and its margin is wholly off.
- A point is refused if it's 1 mm or more outside its piece's whole allowance, even the part of that
  which is past a hem.
- These are refused as likely slips too: an outline that touches itself, a match with no repeat, a
  match of a point with itself on a piece or a pair that's cut once, and a name with a dot in it.

### Laying the pieces
- The same job and options always give the same layout.
- A piece has one allowance, with rounded corners. A deeper hem has to be drawn into the outline.
- Allowances may touch. Shapes with no allowance or margin may not, so two such pieces that would
  exactly fill the width don't go side by side.
- A piece may lie off the grid if it has a match, a hem or a motif, or if it touches a border.
- Two borders may overlap.
- A hemmed piece's outline keeps its whole allowance from all of a flaw, even a part that's drawn past
  the cloth's edge. That can cost some length, but never a refusal.

### Matches
- A match of two pairs counts as that of their lefts and then that of their rights. So the rights
  alone may close a ring, and a pair's point that's matched with itself doesn't match a left to a
  right.
- Only matches close a ring. A match whose pieces are held by hems or motifs has to be exact, and so
  do two motifs on one piece, or on pieces that are matched.
- A ring that misses by too much is refused with how far it misses.
- A piece that a match keeps right side up, even its exact match with itself, isn't turned over to
  reach a scalloped edge. If it can't reach one otherwise, the job is refused.
- An `arrow` line settles only the hands that matches lead to. If just one hand of a pair with no line
  is matched, the other may still point either way.

### Saving the drawing
- If there's no layout, an earlier drawing is left as it was.
- A file that's saved at DRAWING during the search is refused just as one that was already there.
- `/dev/stdout` is a link, so if it leads to an ordinary file, that has to be empty or a drawing.

### What the drawing shows
- A cutting line is 1.5 mm thick, and its outer edge is the edge of the piece's allowance.
- No cutting line or seam line is drawn wherever a hemmed piece's outline runs along its edge.
- A border is shaded over the pieces that lie in it, at its true depth, so one of 0 doesn't show.
- A motif's mark is larger than a match's, so a point that has both shows both.
- A spot or a streak is drawn with at least 1.5 mm of margin, so that it shows.
- Whether a grain is 20 mm long and on its piece is judged on the pattern as written, before rounding.
  The outline is the seam line, so a grain that reaches into the allowance is moved.
- A moved arrow goes where it has most room. Its barbs may overhang a narrow piece.
- A name is sized to fit inside its piece, and turned sideways if it would be under 8 mm and that
  gives it more room. It's never under 2 mm, so it can overhang a tiny piece. A character in it that
  SVG forbids is drawn as U+FFFD.
- A name keeps clear only of its own piece's arrow. If a piece is too small to have the middle of its
  name on it, clear of a moved arrow, the name goes just above the arrow.
