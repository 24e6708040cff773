# gown

Nests a gown's pattern pieces on cloth. It follows the grain, matches the design's repeat, lays hems
on a scalloped edge and steers around flaws, and gives you a full-size SVG drawing and the length to
unroll.

    stet release -o out/gown
    out/gown examples/lace-gown.txt lace-gown.svg

```text
Unroll 3570 mm of cloth 1400 mm wide.

piece              arrow's tail    arrow points
bodice-front       175,1150        to the bolt
bodice-back left   2928.2,687      to the bolt
…
```

| Option | What it does |
|-|-|
| `--tries N` | How many arrangements to try. More take longer, and tend to save cloth. |
| `--seed N` | Another seed gives another layout. With costly cloth, try a few. |
| `--grid MM` | The step that pieces slide by, from 0.1 to 100. It's 1 unless you say. |

The example's 17 pieces take about 6 seconds on four cores, or over a minute with `--grid 0.1`, and
100 pieces take up to a minute. The layout is the shortest that was found, rounded up to a whole
millimeter, and a shorter one may exist. The exit code is 1 if the pieces can't fit or their matches, hems, motifs and `arrow` lines
can't all hold, 2 for a mistake in the job or the options, and 3 if the output can't be written.

The drawing replaces an ordinary file only if that's empty or begins with `<svg`, whatever its name.
A link counts as what it leads to. Any other file, or one that can't be read, is left alone, and the
run is refused before the search, with exit code 2.

## The job file

```text
width 1400
two-way
repeat-along 152.4
repeat-across 127
flaw 900,350 margin 20   # a stain

piece bodice
  cut 1 pair
  allowance 15
  grain 100,100 100,300
  outline 0,120 90,0 185,35 220,205 170,400 0,410
  point waist 0,410

piece skirt
  cut 1 pair
  allowance 15
  grain 100,200 100,700
  outline 0,0 170,0 520,980
  outline 260,1040 0,1050
  point waist 0,0

match bodice.waist skirt.waist
```

Lengths are millimeters, with up to two decimals. A third is refused even if it's a zero, as in
`1.200`. Lay the cloth right side up with its cut end on your left: a point on it is `ALONG,ACROSS`,
from the top left corner. Each piece has its own `X,Y`, as seen from the right side, with **x to the
right and y down**.

| Line | What it says |
|-|-|
| `width W` | The cloth's usable width. |
| `two-way` | The cloth has no nap, so a piece may be turned end for end. |
| `reversible` | Both sides are alike, so a single piece may be cut mirrored. It's then marked "turn over". |
| `repeat-along R`, `repeat-across R` | How often the design repeats. Give only one for stripes. For a design that doesn't repeat across, such as a border, give twice the width. For a half-drop, give the distance to the next motif that's level. |
| `border top DEPTH`, `border bottom DEPTH` | The edge at ACROSS 0, or the opposite one, is scalloped. Only a piece whose hem is on that edge may come within DEPTH of it. DEPTH is from 0 to the width. |
| `flaw POINTS [margin M]` | A spot, a streak between two points, or an outline, and how far to keep from it. |
| `piece NAME` | Starts a piece, which needs the next four lines. |
| `cut N`, `cut N pairs` | How many to cut. A pair's outline is its left, and the right is the mirror image. |
| `allowance A` | The seam allowance, all the way round. |
| `grain TAIL HEAD` | The arrow that has to lie along the cloth. Slant it to cut on the bias. |
| `outline POINTS` | The seam line, on as many lines as you like. Give a curve as many short edges. |
| `crosswise` | The piece's arrow runs round the body, as along a hem. See below. |
| `arrow bolt`, `arrow cut-end` | Every copy, and both hands of a pair, lies with its arrow pointing that way. |
| `hem POINT POINT` | These two corners of the outline lie on a scalloped edge. |
| `point NAME POINT` | Names a point on the piece. |
| `match PIECE.POINT PIECE.POINT` | These fall at the same place in the repeat. Two pairs match left to left and right to right, or name one hand. A pair's center seam is `match back.left.seam back.right.seam`. |
| `motif PIECE.POINT ALONG,ACROSS` | On every copy, the point falls at the same place in the repeat as that spot of the cloth. Write `any` for a direction that's free or has no repeat. A pair means both hands, unless you name one. |

**`two-way` and `reversible` go above the first `piece`,** since they're about the whole cloth.
Anywhere below it, they're refused as a mistake. To hold some pieces to the nap on `two-way` cloth,
give each of those an `arrow` line.

**Write `crosswise` under any piece whose arrow runs round the body,** as on a skirt that's cut with
its hem along a border. A pair's right, or a single piece that's turned over, is then mirrored end
for end, and its row and the drawing show its arrow with the tail and the head swapped. So when both
arrows point to the bolt, both hems face the same edge, and the cloth needn't be `two-way`. Without
the line, a piece is mirrored over its arrow, which would put one hand's lace upside down.

**A hem** has to lie along the arrow: on the grain, to 0.01 mm, its corners are equally far across,
with no corner beyond them. Every copy has them exactly on a scalloped edge, and with two borders it
may take either. Its allowance stops at that edge, so a skirt 1050 long with an allowance of 15 fits
cloth 1065 wide. A piece is turned or mirrored to reach an edge only as the cloth permits, so a pair
usually needs `crosswise` too.

**A piece with a motif** lies with its arrow to the bolt and isn't turned over, on any cloth, so the
motif stands as you saw it. A piece may have a hem, several motifs and matches, and none of them
loosens another. The drawing shades borders gold and marks motif points green.
examples/border-gown.txt is a gown in border lace.

**An `arrow` line** settles which way a piece points on `two-way` cloth, as its row and the drawing
show it. Matched pieces point the same way, so a line on one settles them all. It doesn't change
whether a piece may be turned over. The job is refused if `arrow cut-end` is on cloth that isn't
`two-way`, or goes against a motif, or if matched pieces have opposite lines.

**The drawn arrow may be somewhere other than your `grain`.** The table always gives the tail of the
`grain` that you wrote, so place the pattern by that. A grain of 20 mm or more that lies wholly inside
or on its outline is drawn where it is. Any other piece gets an arrow of 20 to 60 mm with its shaft
inside the outline, pointing as its row says, and its name keeps clear of that. The arrow is shorter
only if no line of 20 mm along the cloth fits inside the outline, not counting one along a side. It's
then three quarters of the longest that fits, with a finer line to match, so on a piece of a few
millimeters you may have to zoom in. It's never under 0.1 mm, so it can overhang a speck. In a drawing
that has such a moved arrow, every arrow and name is painted over the marks of matches and motifs.

**A match that closes a ring may miss by up to 0.1 mm along the cloth and 0.1 mm across.** It closes
one if the matches above it already fix how its two points lie in the repeat, as when a seam is
matched at both ends, or if both points are on the same hand of one piece. A larger miss is refused,
and every other match is exact. Its points are marked in the drawing, but it moves no piece, except
that a piece's match with itself keeps its copies alike and, if it's exact, right side up.

Turning over a crosswise piece on the bias can round its miss with itself up or down by 0.01 mm. If
that would make it more than 0.1 mm, the piece is kept right side up, hem or no hem. A piece that
misses by more than 0.1 mm right side up is refused, even where turning it over would round that down.

## What you can rely on

**Checked on every run.** The search isn't proved. So before anything is drawn, its layout is checked
on the exact outlines, without the search's grid. If that check fails, the program stops with exit
code 101, and you get no layout. No job is known to do that.

**Proved.** No file is written until a layout of the whole job has passed the check, and this is
true of any layout that passes:
- No spot of cloth belongs to two pieces, or to a piece and a flaw, allowances and margins included.
  Two seam lines are never closer than their two allowances added together.
- Each piece has the outline and the allowance that the job gave it. Every corner is rotated onto
  the grain to the nearest 0.01 mm, which changes any distance between corners by under 0.015 mm.
- Every piece lies on the length to unroll, with all of its allowance but what's past a hem's edge.
- Both corners of every hem are exactly on one scalloped edge. A piece and its allowance stay out of
  any border that its hem isn't on.
- Every grain arrow lies along the cloth. It points to the cut end only on two-way cloth, and a
  single piece is turned over (cut mirrored) only on reversible cloth.
- Every copy of a piece with an `arrow` line, and both hands of a pair, points the way that it says.
- Each piece is cut as often as you asked, and each pair once as drawn and once mirrored.
- A crosswise piece's corners lie on the same side of its arrow as they were drawn, mirrored or not.
  So its hems face the same edge whenever their arrows point the same way.
- Matched points are a whole number of repeats apart, on every copy, or within 0.1 mm of that each
  way if their match closes a ring. Matched pieces' arrows point the same way. A matched piece isn't
  turned over, unless it's cut once and matched only with itself.
- Every motif point is a whole number of repeats from the spot that you chose, on every copy, in
  each direction that you gave. Its piece's arrow points to the bolt, and it isn't turned over.

In these rules, a piece's arrow is the one that its row gives. On a crosswise piece that's mirrored,
that's your arrow with its tail and head swapped. So where the row says "to the bolt", the arrow on
your pattern points to the cut end, even on cloth that isn't two-way.

The rules are the claims on `Layout` in src/layout.stet, with `laying_keeps_distances` in
src/placement.stet. They're stated without any of the check's code.

It's also proved, in src/main.stet, that the drawing replaces an ordinary file only if that was empty
or began with `<svg` when it was checked, after the search. So an SVG of your own, such as a pattern,
can be replaced. So can a file that another program saves between that check and the save.

**Where the proofs stop.** They start from the job as it was read, and end at the layout, before it's
printed or drawn. They're about the outlines and points after rounding to 0.01 mm. If an outline
crossed itself, cloth that it went round twice wouldn't count as inside it, but such an outline is
refused when the job is read. The proofs don't say that you'll get a layout whenever one exists.

A match is only about its two points, in the directions that have a repeat. It doesn't make the
design run the same way up on both pieces. That's up to the arrows that you draw, and to `crosswise`.

**Only tested.**
- Reading the job, and refusing a mistake in it.
- The exit codes, and that a file which has to be kept is refused before the search.
- That the search finds a layout that passes, how short that is, and that a job is refused only if
  it can't be laid. That too is after rounding, and a piece's match with itself has to hold right side
  up. test/borders.py works out by brute force which of 400 generated jobs with hems and motifs can be
  laid, with `arrow` lines and without.
- That no job stops with exit code 101. test/extremes.py tries 2,000, from specks and slivers to 100 m.
- That a job with no `arrow` line is laid as it was before there was one. test/unchanged.py has digests
  of the older tables and drawings of the examples and of generated jobs, less any arrow that's now
  moved and its piece's name.
- That a match which closes a ring is accepted within 0.1 mm, and moves no piece. test/rings.py tries
  that on 60 generated jobs, and src/table.tests that a piece is turned over only if it still holds.
- That the printed table and the drawing show the layout faithfully. test/audit/ reads the job for
  itself, lays each piece as its printed row says, and checks the rules on that. It then compares the
  drawing's outlines, arrows, names, flaws, borders, hems and marked points with those. It's run on
  the examples, on narrow bands, on two jobs of over 1,000 pieces and on the generated jobs.
- That every piece shows its own arrow, as described above. The audit checks that too, and
  test/arrows.py runs it on 300 jobs with awkward pieces and grains.
