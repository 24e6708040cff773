# A gown with a gored skirt, cut from satin. All lengths are in millimeters.
width 1400
two-way

flaw 900,350 margin 20                    # a stain
flaw 2300,1180 2520,1180 margin 4         # a pulled thread
flaw 1650,0 1760,0 1730,70 1680,60        # a tear at the edge

piece bodice-front
  cut 1
  allowance 15
  grain 0,160 0,360
  outline 0,110 29,104 53,90 71,68 83,38 90,0 185,35 177,83 175,123 180,155 192,179
  outline 210,196 235,205 185,400 0,440 -185,400 -235,205 -210,196 -192,179 -180,155
  outline -175,123 -177,83 -185,35 -90,0 -83,38 -71,68 -53,90 -29,104

piece bodice-back
  cut 1 pair
  allowance 15
  grain 90,170 90,350
  outline 0,150 28,138 50,116 68,86 82,48 90,0 185,35 179,83 178,123 181,155 189,179
  outline 202,196 220,205 170,400 0,410

piece sleeve
  cut 1 pair
  allowance 15
  grain 0,150 0,450
  outline -170,140 -137,126 -113,99 -92,66 -71,34 -42,10 0,0 34,10 59,36 81,70 102,104
  outline 129,130 165,140 95,590 -100,590

piece skirt-front
  cut 1
  allowance 15
  grain 0,300 0,700
  outline -95,0 -48,6 0,8 48,6 95,0 330,1020 248,1046 165,1065 82,1076 0,1079 -82,1076
  outline -165,1065 -248,1046 -330,1020

piece skirt-side
  cut 1 pair
  allowance 15
  grain 0,300 0,700
  outline -60,0 -30,6 0,8 30,6 60,0 290,1025 218,1048 145,1064 72,1074 0,1077 -72,1074
  outline -145,1064 -218,1048 -290,1025

piece skirt-back
  cut 1 pair
  allowance 15
  grain 120,300 120,800
  outline 0,0 150,-10 560,1080 516,1148 465,1208 406,1258 340,1300 266,1333 185,1358
  outline 96,1373 0,1380

piece godet
  cut 4
  allowance 10
  grain 0,150 0,380
  outline 0,0 160,450 107,465 53,474 0,478 -53,474 -107,465 -160,450

piece flounce
  cut 1 pair
  allowance 10
  grain -45,135 45,135
  outline 190,0 184,49 165,95 134,134 95,165 49,184 0,190 -49,184 -95,165 -134,134
  outline -165,95 -184,49 -190,0 -80,0 -74,31 -57,57 -31,74 0,80 31,74 57,57 74,31 80,0

# The arrow is at 45 degrees, so this is cut on the bias.
piece neck-binding
  cut 1
  allowance 5
  grain 180,3 214,37
  outline 0,0 420,0 420,40 0,40
