# Reviews

## 2027-01-09, at 3bd92c4
I found no layout that breaks a rule of cutting, and three small bugs. In the jobs below, `;` ends a line.

**Tried.** About 70,000 generated jobs, with pieces from 0.3 mm to 5 m, grids from 0.1 to 100, and
every kind of line. None panicked. About half were laid, and I ran test/audit.py on those. It stumbled
on 156. The two that I looked into repeat a corner, which the audit doesn't allow for, and a rerun of
7,500 layouts without such jobs was clean. I didn't check the refusals independently. Also odd numbers
and text, a job cut short at every byte, links, pipes, a full disk, one core against three, and 100 m
numbers. Times were fair: 100 pieces in 2 to 18 s, 1,000 matched pieces in 6 s, and a gown with a corner
every 0.25 mm in 21 s. I read the drawings as text, since I had no way to view them.

### Bugs, worst first
1. **A piece can be drawn with only its neighbor's arrow on it, pointing the wrong way.**
   - Input, in which each `grain` is beside its outline, as it might be on a pattern sheet:
     `width 130; two-way;
     piece a; cut 1; arrow bolt; allowance 15; grain 0,300 100,300; outline 0,0 500,0 500,100 0,100;
     piece b; cut 1; arrow cut-end; allowance 15; grain 500,50 600,50; outline 0,0 300,0 300,100 0,100`
   - Right: the drawing shows that `a` points to the bolt, since the ticket says "the drawing shows it".
     Or else the job is refused.
   - Got: exit code 0. `a` covers 15,15 to 515,115, and the only arrow on it is `b`'s, from 345,65 to
     245,65, toward the cut end. `a`'s own is at 315 across, outside the picture, and `b` has none on it.
     The cutting lines and the table are right.
2. **A motif is accepted at a point that's off the cloth, past a hem.**
   - Input: `width 400; border bottom 20; repeat-along 100; piece a; cut 1; allowance 15;
     grain 0,50 100,50; outline 0,0 300,0 300,100 0,100; hem 0,100 300,100; point p 150,112;
     motif a.p 50,any`
   - Right: exit code 2. NOTES.md refuses a point 1 mm or more outside its piece's allowance, and
     README.md says that the allowance stops at a hem's edge.
   - Got: exit code 0, with the motif marked at 250,412, on cloth that's 400 wide.
3. **A flaw that's wholly off the cloth is accepted near a corner.**
   - Input: any job with `flaw -10,-10 margin 12`, or `flaw -100,10 10,-100`.
   - Right: exit code 2, as NOTES.md says, and as `flaw -13,10 margin 12` gets.
   - Got: exit code 0, and a layout.

### Known, and left by the owner for a later ticket
The stop with exit code 101 still happens, with or without the `arrow` line:
`width 100; reversible; repeat-along 93.08; flaw 20,20 margin 3; piece a; cut 1; crosswise; arrow bolt;
allowance 1; grain 0,0 40,11; outline 0,0 120,33 130,100 0,100; point p 5,20; point q 83,87;
match a.p a.q`. Without `reversible` and the `arrow` line it's laid in 173 mm, so a layout exists.

### For the owner to decide
Each of these gives exit code 0 and no warning.
- **Any SVG that begins with `<svg` is replaced,** even if it's your own pattern. `gown job pattern.svg`
  destroyed one. Should only this program's drawings be replaced?
- **`1.200` is read as 1.2 mm,** though `1.205` is refused for its three decimals. If the dot was meant to
  mark thousands, `flaw 1.200,100 margin 20` leaves the real flaw inside a piece.
- **A forgotten `crosswise` puts one hand's lace upside down,** even with `arrow bolt` and a match. Take it
  off the bodice back in examples/border-gown.txt, and the two necks face opposite edges.
- **An `arrow` line can settle just one hand of a matched pair.** In examples/lace-gown.txt, give the bodice
  front `arrow bolt`, and replace the matches with `match bodice-front.waist bodice-back.left.back`. With
  `--seed 2`, the left back points to the bolt and the right to the cut end.
- **The default grid can double the length.** Two rectangles of 1000 by 668.5, with an allowance of 15,
  just fill cloth 1397 (55 inches) wide. They take 2040 mm, and 1030 mm with `--grid 0.5`.
