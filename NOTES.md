# Notes

## Open questions about the spec
- **What does a cloth permit?** We assume the least: a nap and a right side. The job has to say
  `two-way` before a piece is turned end for end, and `reversible` before a single piece is
  mirrored. No piece is given a quarter turn, since that would leave its grain.
- **Can one piece have several allowances?** We take one for each piece, all the way round, with
  rounded corners. A deeper hem has to be drawn into the outline.
- **Is a match only about its two points?** We take it that the design should carry on across the
  seam. So matched pieces always lie the same way round, and are never cut to be turned over.

## Rules that must always hold
1. No piece overlaps another piece or a flaw, seam allowances included.
2. Every piece lies wholly on the length of cloth that I'm told to unroll.
3. Every piece follows its grain arrow, and is turned or mirrored only if my cloth permits it.
4. I get just the pieces that I asked for, and each pair is one left and one right.
5. Matched points fall at the same place in the repeat.
