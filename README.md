# gown

gown works out how to cut a gown's pattern pieces from as little cloth as it can. You describe the
cloth and the pieces in a text file, which is called a job. The program follows each piece's grain,
steers around flaws, matches the design's repeat and lays hems on a scalloped edge. It then tells
you how much cloth to unroll and where each piece goes, and saves a full-size drawing.

## Your first layout

Build the program once, from this folder:

    stet release -o out/gown

Save this job as `shift.txt`. It asks for one front and a pair of backs, on cloth that's 1100 mm
wide, has no nap (`two-way`) and has one stain.

```text
width 1100
two-way
flaw 300,100 margin 20   # a stain

piece front
  cut 1
  allowance 15
  grain 250,100 250,400
  outline 100,0 400,0 500,600 0,600

piece back
  cut 1 pair
  allowance 15
  grain 50,100 50,400
  outline 0,0 150,0 250,600 0,600
```

Every length is in millimeters. A piece's `outline` lists the corners of its seam line as `X,Y`,
with x to the right and y down, and the program adds the seam `allowance` all the way round. Its
`grain` is the arrow on the pattern, from tail to head. Now lay out the job:

    out/gown shift.txt shift.svg

```text
Unroll 630 mm of cloth 1100 mm wide.

piece       arrow's tail  arrow points
front       115,334       to the bolt
back left   115,1035      to the bolt
back right  515,755       to the cut end
```

### Reading the table

Unroll that much cloth, right side up, with its cut end on your left and the bolt on your right.
Each row of the table is one piece to cut.

- The first column names the piece. Lay the pattern face up, as you drew it, unless the row says
  `right` or `(turn over)`. Those two are mirror images, so lay the pattern face down.
- The second column says where the tail of the pattern's grain arrow goes. The front's is 115 mm
  along from the cut end, and 334 mm down from the top edge. The stain was measured in the same way.
- The third column says which way that arrow points along the cloth. The right back's points to the
  cut end, so it's turned end for end, which only `two-way` cloth permits.

A mirrored piece that has a `crosswise` line is the one exception. Its row goes by your arrow with
the tail and the head swapped, as "Crosswise pieces" explains below.

The drawing, `shift.svg`, shows the same layout. Cut on the solid line round each piece, and sew on
the dashed one. There are three whole gowns in examples/, in satin, in matched lace and in border
lace.

## Saving cloth

The layout is the shortest that was found, rounded up to a whole millimeter, and a shorter one may
exist. These options change the search.

| Option | What it does |
|-|-|
| `--tries N` | This is how many arrangements to try. More take longer, and tend to save cloth. |
| `--seed N` | Another seed gives another layout. With costly cloth, try a few. |
| `--grid MM` | This is the step that pieces slide by, from 0.1 to 100. It's 1 unless you say. |

**A finer `--grid` can save much cloth when pieces just fill the width.** Two panels of 1000 by
668.5, with an allowance of 15, just fill cloth that's 1397 wide. They take 2040 mm on the usual
grid, and 1030 mm with `--grid 0.5`.

A finer grid is slower. The 17 pieces of examples/lace-gown.txt take a few seconds on four cores,
and about a minute with `--grid 0.1`. A job of 100 pieces takes up to a minute.

## When there's no layout

The program says what's wrong, and exits with one of these codes.

| Code | What it means |
|-|-|
| 1 | The pieces can't fit, or their matches, hems, motifs and `arrow` lines can't all hold. |
| 2 | There's a mistake in the job or the options, or the drawing would replace a file that has to be kept. |
| 3 | The drawing or the table can't be written. |

The drawing replaces an ordinary file only if that's empty or begins with `<svg`, whatever its name.
A link counts as what it leads to. Any other file, or one that can't be read, is left alone, and the
run is refused before the search.

## The job file

This job is for lace, and has the waists of a bodice and a skirt meet at the same place in its
design.

```text
width 1400
two-way
repeat-along 152.4
repeat-across 127
flaw 900,350 margin 20   # a stain

piece bodice
  cut 1 pair
  allowance 15
  grain 100,100 100,300
  outline 0,120 90,0 185,35 220,205 170,400 0,410
  point waist 0,410

piece skirt
  cut 1 pair
  allowance 15
  grain 100,200 100,700
  outline 0,0 170,0 520,980
  outline 260,1040 0,1050
  point waist 0,0

match bodice.waist skirt.waist
```

Lengths are millimeters, with up to two decimals. A third is refused even if it's a zero, as in
`1.200`. A point on the cloth is `ALONG,ACROSS`, from its top left corner. Each piece has its own
`X,Y`, as seen from the right side, with **x to the right and y down**. A `#` begins a comment. The
left and the right of a pair are called its hands.

| Line | What it says |
|-|-|
| `width W` | This is the cloth's usable width. |
| `two-way` | The cloth has no nap, so a piece may be turned end for end. |
| `reversible` | Both sides are alike, so a single piece may be cut mirrored. It's then marked "turn over". |
| `repeat-along R`, `repeat-across R` | The design repeats this often. Give only one for stripes. For a design that doesn't repeat across, such as a border, give twice the width. For a half-drop, give the distance to the next motif that's level. |
| `border top DEPTH`, `border bottom DEPTH` | The edge at ACROSS 0, or the opposite one, is scalloped. Only a piece whose hem is on that edge may come within DEPTH of it. DEPTH is from 0 to the width. |
| `flaw POINTS [margin M]` | A flaw is a spot, a streak between two points, or an outline. Pieces keep its margin away from it. |
| `piece NAME` | This starts a piece, which needs the next four lines. |
| `cut N`, `cut N pairs` | This is how many to cut. A pair's outline is its left, and the right is the mirror image. |
| `allowance A` | The seam allowance is this wide, all the way round. |
| `grain TAIL HEAD` | This arrow has to lie along the cloth. Slant it to cut on the bias. |
| `outline POINTS` | These are the corners of the seam line, on as many lines as you like. Give a curve as many short edges. |
| `crosswise` | The piece's arrow runs round the body, as along a hem. See below. |
| `arrow bolt`, `arrow cut-end` | Every copy, and both hands of a pair, lies with its arrow pointing that way. |
| `hem POINT POINT` | These two corners of the outline lie on a scalloped edge. |
| `point NAME POINT` | This names a point on the piece. |
| `match PIECE.POINT PIECE.POINT` | These fall at the same place in the repeat. Two pairs match left to left and right to right, or name one hand. A pair's center seam is `match back.left.seam back.right.seam`. |
| `motif PIECE.POINT ALONG,ACROSS` | On every copy, the point falls at the same place in the repeat as that spot of the cloth. Write `any` for a direction that's free or has no repeat. A pair means both hands, unless you name one. |

**`two-way` and `reversible` go above the first `piece`,** since they're about the whole cloth.
Anywhere below it, they're refused as a mistake. To hold some pieces to the nap on `two-way` cloth,
give each of those an `arrow` line.

### Crosswise pieces

Write `crosswise` under any piece whose arrow runs round the body, as on a skirt that's cut with its
hem along a border. A pair's right, or a single piece that's turned over, is then mirrored end for
end, and its row and the drawing show its arrow with the tail and the head swapped. So when both
arrows point to the bolt, both hems face the same edge, and the cloth needn't be `two-way`. Without
the line, a piece is mirrored over its arrow, which would put one hand's lace upside down.

### Hems

A hem has to lie along the arrow: on the grain, to 0.01 mm, its corners are equally far across, with
no corner beyond them. Every copy has them exactly on a scalloped edge, and with two borders it may
take either. Its allowance stops at that edge, so a skirt 1050 long with an allowance of 15 fits
cloth 1065 wide. A piece is turned or mirrored to reach an edge only as the cloth permits, so a pair
usually needs `crosswise` too.

### Motifs

A piece with a motif lies with its arrow to the bolt and isn't turned over, on any cloth, so the
motif stands as you saw it. So does any piece that's matched with it. A piece may have a hem,
several motifs and matches, and none of them loosens another. The drawing shades borders gold and
marks motif points green. examples/border-gown.txt is a gown in border lace.

**A motif on one hand of a pair settles only that hand.** After `motif cuff.left.p 15,any`, the
right cuff may still point to the cut end on `two-way` cloth. To settle both, name the pair with no
hand, match the hands with each other, or give the piece `arrow bolt`.

### Which way pieces point

An `arrow` line settles which way a piece points on `two-way` cloth, as its row and the drawing show
it. Matched pieces point the same way, so a line on one settles them all. It doesn't change whether
a piece may be turned over. The job is refused if `arrow cut-end` is on cloth that isn't `two-way`,
or goes against a motif, or if matched pieces have opposite lines.

## Fine points

### Rings of matches

A match that closes a ring may miss by up to 0.1 mm along the cloth and 0.1 mm across. It closes one
if the matches above it already fix how its two points lie in the repeat, as when a seam is matched
at both ends, or if both points are on the same hand of one piece. A larger miss is refused, and
every other match is exact. A match that closes a ring is marked in the drawing, but it moves no
piece, except that a piece's match with itself keeps its copies alike and, if it's exact, right side
up.

### Rounding

A piece is rotated onto its grain to the nearest 0.01 mm. The rules hold exactly for the outline and
the points after that rounding.

Turning over a crosswise piece on the bias can round its miss with itself up or down by 0.01 mm. If
that would make it more than 0.1 mm, the piece is kept right side up, hem or no hem. A piece that
misses by more than 0.1 mm right side up is refused, even where turning it over would round that
down.

### Moved arrows

The drawn arrow may be somewhere other than your `grain`. The table always gives the tail of the
`grain` that you wrote, so place the pattern by that. A grain of 20 mm or more that lies wholly
inside or on its outline is drawn where it is. Any other piece gets an arrow of 20 to 60 mm with its
shaft inside the outline, pointing as its row says, and its name keeps clear of that. The arrow is
shorter only if no line of 20 mm along the cloth fits inside the outline, not counting one along a
side. It's then three quarters of the longest that fits, with a finer line to match, so on a piece
of a few millimeters you may have to zoom in. It's never under 0.1 mm, so it can overhang a speck.

**The mark of a match or a motif may cover a short grain that's drawn as written.** The mark stays
on top, so write a longer grain if it hides the arrow. Only in a drawing that has a moved arrow is
every arrow and name painted over the marks.

## What you can rely on

### Checked on every run

The search isn't proved. So before anything is drawn, its layout is checked on the exact outlines,
without the search's grid. If that check fails, the program stops with exit code 101, and you get no
layout. No job is known to do that.

### Proved

No file is written until a layout of the whole job has passed the check, and this is true of any
layout that passes:
- No spot of cloth belongs to two pieces, or to a piece and a flaw, allowances and margins included.
  Two seam lines are never closer than their two allowances added together.
- Each piece has the outline and the allowance that the job gave it. Every corner is rotated onto
  the grain to the nearest 0.01 mm, which changes any distance between corners by under 0.015 mm.
- Every piece lies on the length to unroll, with all of its allowance but what's past a hem's edge.
- Both corners of every hem are exactly on one scalloped edge. A piece and its allowance stay out of
  any border that its hem isn't on.
- Every grain arrow lies along the cloth. It points to the cut end only on two-way cloth, and a
  single piece is turned over (cut mirrored) only on reversible cloth.
- Every copy of a piece with an `arrow` line, and both hands of a pair, points the way that it says.
- Each piece is cut as often as you asked, and each pair once as drawn and once mirrored.
- A crosswise piece's corners lie on the same side of its arrow as they were drawn, mirrored or not.
  So its hems face the same edge whenever their arrows point the same way.
- Matched points are a whole number of repeats apart, on every copy, or within 0.1 mm of that each
  way if their match closes a ring. Matched pieces' arrows point the same way. A matched piece isn't
  turned over, unless it's cut once and matched only with itself.
- Every motif point is a whole number of repeats from the spot that you chose, on every copy, in
  each direction that you gave. The single piece or the hand that the motif names has its arrow to
  the bolt, and isn't turned over.

In these rules, a piece's arrow is the one that its row gives. On a crosswise piece that's mirrored,
that's your arrow with its tail and head swapped. So where the row says "to the bolt", the arrow on
your pattern points to the cut end, even on cloth that isn't two-way.

The rules are the claims on `Layout` in src/layout.stet, with `laying_keeps_distances` in
src/placement.stet. They're stated without any of the check's code.

It's also proved, in src/main.stet, that the drawing replaces an ordinary file only if that was
empty or began with `<svg` when it was checked, after the search. So an SVG of your own, such as a
pattern, can be replaced. So can a file that another program saves between that check and the save.

### Where the proofs stop

They start from the job as it was read, and end at the layout, before it's printed or drawn. They're
about the outlines and points after rounding to 0.01 mm. If an outline crossed itself, cloth that it
went round twice wouldn't count as inside it, but such an outline is refused when the job is read.
The proofs don't say that you'll get a layout whenever one exists.

A match is only about its two points, in the directions that have a repeat. It doesn't make the
design run the same way up on both pieces. That's up to the arrows that you draw, and to
`crosswise`.

### Only tested

These are tested, and aren't proved.
- The job is read as it's described above, and a mistake in it is refused.
- The exit codes are as given, and a file which has to be kept is refused before the search.
- The search finds a layout that passes, and a short one. A job is refused only if it can't be laid.
  That too is after rounding, and a piece's match with itself has to hold right side up.
  test/borders.py works out by brute force which of 400 generated jobs with hems and motifs can be
  laid, with `arrow` lines and without.
- No job stops with exit code 101. test/extremes.py tries 2,000, from specks and slivers to 100 m.
- The same job and options give the same answer. test/unchanged.py pins the tables and the drawings
  of the examples and of generated jobs, apart from `arrow` lines, moved arrows and their pieces'
  names.
- A match which closes a ring is accepted within 0.1 mm, and moves no piece. test/rings.py tries
  that on 60 generated jobs, and src/table.tests that a piece is turned over only if it still holds.
- The printed table and the drawing show the layout faithfully. The audit in test/audit/ reads the
  job for itself, lays each piece as its printed row says, and checks the rules on that. It then
  compares the drawing's outlines, arrows, names, flaws, borders, hems and marked points with those.
  It's run on the examples, on narrow bands, on three jobs of over 1,000 pieces and on the generated
  jobs.
- Every piece shows its own arrow, as described above. The audit checks that too, and test/arrows.py
  runs it on 300 jobs with awkward pieces and grains.

## Changing the program

AGENTS.md says where things are in the code, and NOTES.md has the rules that this page doesn't give.
A change has to pass `stet prove --thorough` and then `stet test --thorough --scripts`.
