# Reviews

## 2027-01-09, at 3bd92c4
I found no layout that breaks a rule of cutting, and three small bugs. In the jobs below, `;` ends a line.

**Tried.** About 70,000 generated jobs, with pieces from 0.3 mm to 5 m, grids from 0.1 to 100, and
every kind of line. None panicked. About half were laid, and I ran test/audit.py on those. It stumbled
on 156. The two that I looked into repeat a corner, which the audit doesn't allow for, and a rerun of
7,500 layouts without such jobs was clean. I didn't check the refusals independently. Also odd numbers
and text, a job cut short at every byte, links, pipes, a full disk, one core against three, and 100 m
numbers. Times were fair: 100 pieces in 2 to 18 s, 1,000 matched pieces in 6 s, and a gown with a corner
every 0.25 mm in 21 s. I read the drawings as text, since I had no way to view them.

### Bugs, worst first
1. **A piece can be drawn with only its neighbor's arrow on it, pointing the wrong way.**
   - Input, in which each `grain` is beside its outline, as it might be on a pattern sheet:
     `width 130; two-way;
     piece a; cut 1; arrow bolt; allowance 15; grain 0,300 100,300; outline 0,0 500,0 500,100 0,100;
     piece b; cut 1; arrow cut-end; allowance 15; grain 500,50 600,50; outline 0,0 300,0 300,100 0,100`
   - Right: the drawing shows that `a` points to the bolt, since the ticket says "the drawing shows it".
     Or else the job is refused.
   - Got: exit code 0. `a` covers 15,15 to 515,115, and the only arrow on it is `b`'s, from 345,65 to
     245,65, toward the cut end. `a`'s own is at 315 across, outside the picture, and `b` has none on it.
     The cutting lines and the table are right.
2. **A motif is accepted at a point that's off the cloth, past a hem.**
   - Input: `width 400; border bottom 20; repeat-along 100; piece a; cut 1; allowance 15;
     grain 0,50 100,50; outline 0,0 300,0 300,100 0,100; hem 0,100 300,100; point p 150,112;
     motif a.p 50,any`
   - Right: exit code 2. NOTES.md refuses a point 1 mm or more outside its piece's allowance, and
     README.md says that the allowance stops at a hem's edge.
   - Got: exit code 0, with the motif marked at 250,412, on cloth that's 400 wide.
3. **A flaw that's wholly off the cloth is accepted near a corner.**
   - Input: any job with `flaw -10,-10 margin 12`, or `flaw -100,10 10,-100`.
   - Right: exit code 2, as NOTES.md says, and as `flaw -13,10 margin 12` gets.
   - Got: exit code 0, and a layout.

### Known, and left by the owner for a later ticket
The stop with exit code 101 still happens, with or without the `arrow` line:
`width 100; reversible; repeat-along 93.08; flaw 20,20 margin 3; piece a; cut 1; crosswise; arrow bolt;
allowance 1; grain 0,0 40,11; outline 0,0 120,33 130,100 0,100; point p 5,20; point q 83,87;
match a.p a.q`. Without `reversible` and the `arrow` line it's laid in 173 mm, so a layout exists.

### For the owner to decide
Each of these gives exit code 0 and no warning.
- **Any SVG that begins with `<svg` is replaced,** even if it's your own pattern. `gown job pattern.svg`
  destroyed one. Should only this program's drawings be replaced?
- **`1.200` is read as 1.2 mm,** though `1.205` is refused for its three decimals. If the dot was meant to
  mark thousands, `flaw 1.200,100 margin 20` leaves the real flaw inside a piece.
- **A forgotten `crosswise` puts one hand's lace upside down,** even with `arrow bolt` and a match. Take it
  off the bodice back in examples/border-gown.txt, and the two necks face opposite edges.
- **An `arrow` line can settle just one hand of a matched pair.** In examples/lace-gown.txt, give the bodice
  front `arrow bolt`, and replace the matches with `match bodice-front.waist bodice-back.left.back`. With
  `--seed 2`, the left back points to the bolt and the right to the cut end.
- **The default grid can double the length.** Two rectangles of 1000 by 668.5, with an allowance of 15,
  just fill cloth 1397 (55 inches) wide. They take 2040 mm, and 1030 mm with `--grid 0.5`.

## 2027-01-09, at 6f2afcf
A second look at the same code, where the review above didn't look. I found no layout that breaks a
rule of cutting, and two very small bugs. Again, `;` ends a line.

**Tried.**
- Refusals: 16,000 generated gown-sized jobs with every kind of line, each at two widths. Where there's
  a width at which a job starts to fit, those were 0.01 mm apart, on either side of it. I worked out
  apart from the program which could be laid, with the tests' helpers. About 22,500 were rightly
  refused, about 9,500 layouts passed test/audit.py, and one refusal was bug 2.
- 1,600 jobs kept their table and drawing with the pattern moved and rotated, the matches and motifs
  first or given twice, and other line ends. With no `arrow` lines, they're laid just as at 1b76b88.
- Spiral flounces, trains on wide tulle, 999 petals, a crease down the whole bolt and 300 pinholes each
  took under 25 s. I stopped a job with 3,000 pinholes in 50 m after 150 s, as no one would cut that cloth.
- A byte-order mark, a read-only drawing, a dangling link, six runs onto one drawing, and an interrupted run.

I too read the drawings as text, since this machine has no browser.

### Bugs, worst first
1. **With a short `grain`, the drawing doesn't show which way a piece points.**
   - Input: `width 130; two-way; piece a; cut 1; arrow cut-end; allowance 15; grain 150,50 151,50;
     outline 0,0 300,0 300,100 0,100`. README.md asks for no least length, and test/files.sh has a
     grain just as short.
   - Right: an arrow that can be read, since the ticket says "the drawing shows it". Or else the job
     is refused.
   - Got: exit code 0, and a blob 3 mm by 2 mm. Its barbs are 0.16 mm to each side of a line that's
     2 mm thick, so it looks the same with `arrow bolt`. The table is right.
2. **A job that has a layout is refused.** It's the known stop's rounding, the other way about, so it
   could go in the same ticket.
   - Input: `width 200; reversible; repeat-along 92.87; piece a; cut 1; crosswise; allowance 1;
     grain 0,0 40,11; outline 0,0 120,33 130,100 0,100; point p 5,20; point q 83,87; match a.p a.q`
   - Right: a layout, by rule 10 of NOTES.md. Turned over, with its tail at 120,20 and its arrow to the
     bolt, the piece misses by just 0.1 mm, and passes the audit's rules in 163 mm. Before rounding it
     misses by 0.104 mm, so the owner may prefer to keep the refusal and reword the rule.
   - Got: exit code 1, "they're bound to miss by 0.11 mm".

### For the owner to decide
Each of these gives exit code 0 and no warning. README.md or NOTES.md allows the first three.
- **`two-way` under one piece turns them all.** In examples/gown.txt, move that line under `piece godet`,
  as if only the godets could go against the nap. The skirt's front and backs and one sleeve then point
  to the cut end. It's an easy slip now that `arrow` is said piece by piece. Should it be refused there?
- **A center seam's slip is caught for one pair, but not for two.** `match back.p back.p` is refused with
  a hint under `cut 1 pair`. Under `cut 2 pairs` it's accepted and all four points are marked blue,
  though no left is matched to a right: `width 1400; repeat-along 152.4; repeat-across 127; piece back;
  cut 2 pairs; allowance 15; grain 20,20 120,20; outline 0,0 500,0 0,300; point p 0,0; match back.p back.p`
  has a left's point 315 across and a right's 345.
- **Border lace with no `repeat-across` is matched only along the cloth,** though leaving the line out is
  the natural way to say that it doesn't repeat. Take it out of examples/border-gown.txt, and change the
  motif's `420` to `any`. The bodice's center back points then lie 515 and 1031 across.
- **A motif on one hand leaves the other free to point to the cut end,** though README.md says that "a
  piece with a motif" points to the bolt: `width 500; two-way; repeat-along 10; piece a; cut 1 pair;
  allowance 15; grain 50,150 200,150; outline 0,0 500,150 0,300; point p 100,150; motif a.left.p 5,any`
- **The drawing says "Cut on the solid lines", and the grain arrow is one,** in the same ink and a little
  thicker. A grain from edge to edge, such as `grain 0,50 300,50` on a rectangle of 300 by 100 with no
  allowance, differs from a cut between two pieces mainly by its barbs.
