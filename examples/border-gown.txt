# A gown in border lace, with its hems on the scallops. All lengths are in millimeters.
width 1400
two-way
border top 90
border bottom 90
repeat-along 152.4
repeat-across 2800   # The design doesn't repeat across, so this is twice the width.

flaw 1500,1250 margin 20   # a stain

piece bodice-front
  cut 1
  crosswise
  allowance 15
  grain -100,330 100,330
  outline 0,110 29,104 53,90 71,68 83,38 90,0 185,35 177,83 175,123 180,155 192,179
  outline 210,196 235,205 185,400 0,440 -185,400 -235,205 -210,196 -192,179 -180,155
  outline -175,123 -177,83 -185,35 -90,0 -83,38 -71,68 -53,90 -29,104
  point center 0,220

piece bodice-back
  cut 1 pair
  crosswise
  arrow bolt   # Its roses stand the same way up as the front's.
  allowance 15
  grain 30,330 150,330
  outline 0,150 28,138 50,116 68,86 82,48 90,0 185,35 179,83 178,123 181,155 189,179
  outline 202,196 220,205 170,400 0,410
  point back 0,410

piece sleeve
  cut 1 pair
  crosswise
  allowance 15
  grain -70,400 70,400
  outline -170,140 -137,126 -113,99 -92,66 -71,34 -42,10 0,0 34,10 59,36 81,70 102,104
  outline 129,130 165,140 95,590 -100,590
  hem -100,590 95,590

piece skirt-front
  cut 1
  crosswise
  allowance 15
  grain -100,800 100,800
  outline -95,0 -48,6 0,8 48,6 95,0 330,1050 -330,1050
  hem -330,1050 330,1050
  point center 0,1050
  point left-hem 330,1050
  point right-hem -330,1050

piece skirt-back
  cut 1 pair
  crosswise
  allowance 15
  grain -300,800 -100,800
  outline 0,8 -100,6 -200,0 -520,1050 0,1050
  hem -520,1050 0,1050
  point side -520,1050

# The large rose is at center front, and so is the tip of a scallop.
motif bodice-front.center 76.2,420
motif skirt-front.center 76.2,any

match bodice-back.left.back bodice-back.right.back
match skirt-front.left-hem skirt-back.left.side
match skirt-front.right-hem skirt-back.right.side
