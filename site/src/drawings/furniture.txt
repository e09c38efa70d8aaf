# The furniture, in pixels. Each drawing is listed from the back to the front, and a line is
#
#     [both] TONE [WIDTH] PATH
#
# "both" draws the path's mirror image too. With a width, the path is the middle of a tube.
# rules/pen.stet describes the paths. A line of the form
#
#     ledge PATH
#
# isn't drawn. Each of its edges is a seat, a shelf, a sill or a top, on which things can stand.

[sofa]
rose M -150 -70 V -122 C -150 -142 -120 -140 -95 -146 C -60 -156 -40 -176 0 -176 C 40 -176 60 -156 95 -146 C 120 -140 150 -142 150 -122 V -70 Z
both line O 30 -134 2 2 O 88 -120 2 2 O 58 -104 2 2
line O 0 -104 2 2
both wood M 128 -24 L 134 0 H 143 L 146 -24 Z
rose R -150 -52 300 30 4
both paper R 0 -80 132 28 11
both rose M 130 -22 V -92 C 126 -122 174 -124 172 -96 C 171 -86 164 -82 160 -80 V -22 Z
both line O 150 -98 6 6
ledge M -130 -80 H 130

[armchair]
both sky M 46 -190 C 76 -204 88 -170 80 -140 C 76 -122 66 -112 66 -96 H 46 Z
sky M -52 -70 V -178 C -52 -220 52 -220 52 -178 V -70 Z
both line O 22 -168 2 2 O 22 -116 2 2
line O 0 -142 2 2
both wood M 52 -28 L 60 0 H 68 L 70 -28 Z
sky R -62 -54 124 28 4
paper R -52 -80 104 26 11
both sky M 50 -26 V -92 C 48 -118 88 -118 86 -96 C 85 -86 78 -82 75 -80 V -26 Z
both line O 67 -96 5 5
ledge M -50 -80 H 50

[wicker_chair]
gold M -42 -78 C -70 -100 -94 -126 -94 -166 C -94 -218 -52 -254 0 -254 C 52 -254 94 -218 94 -166 C 94 -126 70 -100 42 -78 Z
paper M -30 -80 C -58 -104 -80 -128 -80 -166 C -80 -210 -44 -240 0 -240 C 44 -240 80 -210 80 -166 C 80 -128 58 -104 30 -80 Z
both line M 6 -90 Q 16 -170 34 -233 M 12 -90 Q 32 -160 63 -212 M 18 -90 Q 42 -140 80 -172
line M 0 -90 V -240
gold M -46 -70 Q -24 -36 -48 0 H 48 Q 24 -36 46 -70 Z
both line M 22 -68 Q 10 -36 24 0
gold R -38 -40 76 8 3
rose R -56 -88 112 22 10
ledge M -56 -88 H 56

[rocking_chair]
wood 6 M -40 -76 L -52 -12
wood 6 M 42 -76 L 50 -12
wood 5 M -44 -44 H 45
wood 5 M 28 -80 V -118 M -6 -80 V -118
rose M -44 -92 C -52 -120 -56 -150 -64 -176 C -36 -176 -24 -130 -26 -92 Z
wood 8 M -42 -78 C -56 -110 -54 -160 -76 -196
wood 7 M -53 -122 C -20 -116 20 -126 44 -122 C 62 -118 58 -100 46 -100
rose R -42 -94 92 14 7
wood R -50 -82 106 9 4
wood 8 M -96 -34 C -56 6 44 8 92 -28
ledge M -42 -94 H 50

[pouffe]
both wood M 26 -14 L 30 0 H 37 L 39 -14 Z
rose M -44 -12 C -58 -24 -58 -50 -44 -60 C -24 -72 24 -72 44 -60 C 58 -50 58 -24 44 -12 Z
both line M 4 -60 C 18 -54 22 -30 16 -12 M 8 -62 C 38 -58 44 -30 34 -12
paper O 0 -62 6 3
ledge M -40 -65 H 40

[cushion]
gold M -38 -76 Q 0 -66 38 -76 Q 30 -38 38 0 Q 0 -10 -38 0 Q -30 -38 -38 -76 Z
paper M 0 -60 L 21 -38 L 0 -16 L -21 -38 Z
gold O 0 -38 5 5

[tea_table]
sky M -72 -122 H 72 L 76 -2 Q 57 4 38 -2 Q 19 4 0 -2 Q -19 4 -38 -2 Q -57 4 -76 -2 Z
both line M 32 -92 L 38 -2 M 58 -84 L 60 -36
line M 0 -88 V -2
paper M -74 -122 Q 0 -84 74 -122 Z
line M -74 -122 Q 0 -60 74 -122
paper O 0 -125 76 9
ledge M -76 -125 H 76

[side_table]
both wood 7 M 0 -36 C 24 -42 22 -8 44 -4
wood M -5 -108 C -3 -90 -16 -66 -12 -52 C -10 -44 -5 -44 -7 -28 H 7 C 5 -44 10 -44 12 -52 C 16 -66 3 -90 5 -108 Z
wood R -16 -112 32 8 2
wood R -56 -120 112 9 4
ledge M -56 -120 H 56

[drawers]
both wood M 50 -16 L 54 0 H 66 L 70 -16 Z
wood R -72 -180 144 172 2
paper R -61 -168 122 44 3 R -61 -116 122 44 3 R -61 -64 122 44 3
both gold O 32 -146 5 5 O 32 -94 5 5 O 32 -42 5 5
wood R -78 -189 156 10 3
ledge M -78 -189 H 78

[bookcase]
wood R -70 -300 140 300 0
paper R -60 -288 120 60 0 R -60 -220 120 60 0 R -60 -152 120 60 0
rose R -60 -274 14 46 0 R -20 -270 10 42 0 R 30 -208 16 48 0 R -34 -136 12 44 0
sky R -46 -280 12 52 0 R 46 -202 14 42 0 R -60 -140 16 48 0 R 4 -104 50 12 0
gold R -34 -268 14 40 0 R 18 -212 12 52 0 R -44 -132 10 40 0 R 10 -114 40 10 0
leaf M 6 -228 L -10 -268 L 1 -272 L 17 -232 Z
sky M -40 -160 C -56 -176 -40 -186 -37 -198 H -25 C -22 -186 -6 -176 -22 -160 Z
both wood R 2 -82 58 70 2
both gold O 12 -50 3 3
wood R -76 -308 152 10 3
ledge M -76 -308 H 76 M -60 -228 H 60 M -60 -160 H 60 M -60 -92 H 60

[floor_lamp]
gold 5 M 0 -12 V -236
gold O 0 -120 7 10
gold M -34 0 Q -30 -14 0 -16 Q 30 -14 34 0 Z
line M 22 -236 V -200 O 22 -196 3 4
rose M -26 -306 H 26 C 28 -276 38 -252 54 -236 Q 0 -224 -54 -236 C -38 -252 -28 -276 -26 -306 Z
both line M 9 -306 Q 10 -262 20 -231

[arc_lamp]
gold 5 M 0 -20 C 0 -110 14 -170 14 -230 C 14 -320 -48 -380 -140 -376
paper R -36 -24 60 24 3
line M -24 -24 L -14 -12 L -20 0 M 4 -14 L 12 -6
line M -140 -376 V -362
gold O -140 -328 10 10
sky M -178 -330 C -176 -374 -104 -374 -102 -330 Z

[swan_lamp]
gold 5 M 0 -8 C 42 -8 64 -34 72 -66 C 78 -94 86 -124 112 -134 C 128 -140 142 -132 142 -118
wood M -34 0 Q -30 -12 -4 -13 Q 22 -12 26 0 Z
leaf M 66 -50 C 80 -66 96 -62 104 -68 C 100 -48 82 -42 66 -50 Z
gold O 142 -88 7 7
rose M 136 -120 H 148 C 160 -114 156 -100 166 -90 Q 154 -86 150 -92 Q 142 -84 134 -92 Q 130 -86 118 -90 C 128 -100 124 -114 136 -120 Z

[table_lamp]
gold R -4 -70 8 16 0
sky M -13 0 C -36 -18 -30 -44 -8 -56 H 8 C 30 -44 36 -18 13 0 Z
line M -25 -28 Q 0 -20 25 -28
gold M -24 -118 H 24 L 42 -66 H -42 Z
both line M 8 -118 L 14 -66

[pendant]
line M 0 -170 V -56
gold R -14 -174 28 8 2
gold O 0 -8 11 11
gold R -7 -64 14 14 2
leaf M -56 -8 C -54 -68 54 -68 56 -8 Z
both line M 4 -53 Q 24 -40 26 -8

[curtain]
wood 6 M -62 -336 H 62
both wood O 66 -336 7 7
rose M -50 -342 H 50 C 46 -240 56 -120 54 -4 Q 41 6 28 -4 Q 14 6 0 -4 Q -14 6 -28 -4 Q -41 6 -54 -4 C -56 -120 -46 -240 -50 -342 Z
both line M 25 -328 C 20 -220 32 -120 28 -4
line M 0 -328 C 4 -220 -4 -120 0 -4 M -50 -328 H 50

[tied_curtain]
wood 6 M -72 -346 H 68
wood O -76 -346 7 7 O 72 -346 7 7
rose M -56 -76 H -14 C -8 -50 -4 -24 -4 -4 Q -14 4 -24 -4 Q -34 4 -42 -4 Q -52 4 -62 -4 C -62 -30 -58 -50 -56 -76 Z
line M -28 -66 L -24 -4 M -42 -66 V -4
rose M -60 -352 H 56 C 56 -250 58 -180 46 -118 C 38 -84 14 -70 -14 -74 H -56 C -64 -160 -60 -260 -60 -352 Z
line M 28 -338 C 30 -220 26 -120 -22 -82 M 0 -338 C 0 -230 -2 -140 -34 -84 M -30 -338 C -28 -240 -30 -150 -46 -84 M -60 -338 H 56
gold R -60 -80 48 12 5
line M -16 -70 V -52
gold M -16 -56 L -10 -36 H -22 Z

[window]
paper M -76 -8 V -120 C -76 -162 -42 -196 0 -196 C 42 -196 76 -162 76 -120 V -8 Z
sky M -66 -16 V -120 C -66 -156 -36 -186 0 -186 C 36 -186 66 -156 66 -120 V -16 Z
leaf M -66 -16 V -44 C -40 -62 -14 -50 6 -40 C 26 -54 50 -54 66 -46 V -16 Z
gold O -20 -116 8 8
paper 5 M 0 -186 V -16
paper 5 M -66 -84 H 66
wood R -84 -10 168 10 3
ledge M -84 -10 H 84

[mirror]
gold O 0 0 62 80
sky O 0 0 52 70
line M -30 -14 L 4 -48 M -28 4 L 18 -42 M 12 42 L 32 22
gold M -16 -78 Q -14 -94 0 -98 Q 14 -94 16 -78 Q 0 -72 -16 -78 Z

[clock]
wood O 0 0 46 46
paper O 0 0 38 38
both line M 28 0 H 34 M 15 -26 L 17 -29 M 26 -15 L 29 -17 M 15 26 L 17 29 M 26 15 L 29 17
line M 0 -28 V -34 M 0 28 V 34 M -14 -12 L 0 0 L 20 -18
gold O 0 0 3 3

[painting]
line M -30 -100 L 0 -122 L 30 -100 O 0 -124 2 2
gold R -70 -100 140 100 0
paper R -60 -90 120 80 0
rose O 34 -66 10 10
sky M -60 -10 V -30 Q -45 -38 -30 -30 Q -15 -22 0 -30 Q 15 -38 30 -30 Q 45 -22 60 -30 V -10 Z
wood M -38 -40 H 10 L 0 -26 H -28 Z
paper M -14 -44 V -80 Q 2 -64 6 -44 Z M -18 -44 V -74 L -34 -44 Z

[bunting]
line M -130 0 Q 0 70 130 0
both line O 130 -2 3 3
both rose M 118 6 L 90 18 L 115 40 Z
both gold M 80 22 L 50 30 L 72 55 Z
both sky M 38 32 L 6 35 L 24 63 Z

[shelf]
both wood M 44 0 V 30 Q 48 8 64 0 Z
wood R -82 -10 164 10 2
ledge M -82 -10 H 82

[rug]
rose O 0 0 250 50
paper O 0 0 222 41
sky O 0 0 180 30
paper O 0 0 120 17

[big_leaf]
leaf 4 M 2 -40 C 6 -80 20 -110 40 -124 M 4 -40 C 14 -60 30 -70 48 -72 M -2 -40 C -2 -120 -20 -170 -62 -148
leaf M 36 -122 C 16 -134 30 -168 56 -166 C 76 -164 88 -150 100 -132 C 80 -122 50 -98 36 -122 Z
line M 36 -122 C 50 -146 76 -146 100 -132
leaf M 44 -72 C 44 -96 76 -100 88 -80 C 94 -70 96 -56 96 -42 C 76 -44 40 -50 44 -72 Z
line M 44 -72 C 64 -78 84 -62 96 -42
wood M -22 -38 H 22 L 16 0 H -16 Z
wood R -26 -46 52 10 2
leaf M -74 -146 C -50 -160 -22 -132 -22 -98 C -24 -54 -60 -18 -100 -10 C -122 -44 -140 -90 -130 -124 C -122 -150 -92 -160 -74 -146 Z
line M -74 -146 C -80 -100 -86 -60 -100 -10
line M -77 -122 Q -54 -124 -36 -108 M -82 -92 Q -60 -90 -42 -74 M -88 -62 Q -74 -58 -62 -46
line M -77 -122 Q -100 -128 -120 -114 M -82 -92 Q -102 -94 -120 -82 M -88 -62 Q -100 -60 -112 -52

[palm]
both leaf M 0 -60 C 20 -120 80 -140 104 -70 C 76 -112 34 -106 0 -60 Z
both leaf M 0 -60 C 6 -150 50 -204 100 -176 C 56 -176 24 -136 0 -60 Z
both leaf M 0 -60 C -4 -140 8 -200 40 -236 C 32 -180 16 -130 0 -60 Z
leaf M 0 -60 C -14 -120 -12 -180 0 -216 C 12 -180 14 -120 0 -60 Z
sky M -34 -66 H 34 C 42 -40 34 -14 22 0 H -22 C -34 -14 -42 -40 -34 -66 Z
line M -37 -46 L -25 -34 L -12 -46 L 0 -34 L 12 -46 L 25 -34 L 37 -46

[vase]
both line M 2 -96 Q 8 -124 26 -138
line M 0 -96 V -150
both rose M 24 -136 C 14 -146 24 -156 28 -160 L 32 -151 L 42 -152 C 42 -142 34 -130 24 -136 Z
gold M 0 -148 C -12 -150 -11 -164 -9 -172 L 0 -165 L 9 -172 C 11 -164 12 -150 0 -148 Z
sky M -16 0 C -24 -20 -40 -40 -34 -60 C -30 -74 -10 -76 -12 -90 L -18 -102 H 18 L 12 -90 C 10 -76 30 -74 34 -60 C 40 -40 24 -20 16 0 Z
line M -35 -54 Q 0 -44 35 -54 M -33 -40 Q 0 -30 33 -40

[teapot]
paper 5 M 20 -34 C 48 -46 48 -8 20 -12
paper M -20 -10 C -40 -12 -34 -34 -48 -40 H -39 C -28 -36 -32 -26 -20 -26 Z
paper O 0 -49 4 4
paper M -14 0 C -34 -10 -30 -46 0 -46 C 30 -46 34 -10 14 0 Z
line M -17 -39 Q 0 -34 17 -39
rose O 0 -19 6 6

[books]
sky R -40 -16 80 16 2
rose R -32 -29 70 13 2
gold R -37 -43 64 14 2
line M -28 -16 V 0 M 28 -16 V 0 M -14 -22 H 20 M -27 -43 V -29
ledge M -37 -43 H 27

[cat]
gold 8 M 16 -6 C 44 -4 58 -18 54 -42 C 52 -54 54 -62 62 -66
gold M -20 0 C -24 -20 -26 -40 -20 -62 H 4 C 10 -46 34 -40 32 -16 C 31 -6 26 0 18 0 Z
line M -8 0 V -26 M 4 0 C -2 -16 6 -28 18 -26 M 12 -50 L 4 -44 M 22 -42 L 14 -36
gold M -28 -78 L -28 -98 L -15 -88 Q -9 -90 -3 -88 L 10 -98 L 10 -78 C 14 -52 -32 -52 -28 -78 Z
line M -21 -76 Q -17 -72 -13 -76 M -5 -76 Q -1 -72 3 -76 M -11 -68 L -9 -66 L -7 -68
line M -24 -68 L -37 -70 M -24 -65 L -35 -61 M 6 -68 L 19 -70 M 6 -65 L 17 -61

[guitar]
gold M 0 0 C -50 0 -54 -42 -38 -62 C -28 -74 -28 -78 -33 -90 C -40 -112 -24 -126 0 -126 C 24 -126 40 -112 33 -90 C 28 -78 28 -74 38 -62 C 54 -42 50 0 0 0 Z
wood O 0 -82 13 13
wood R -6 -200 12 104 0 R -16 -40 32 8 2
both line M 9 -220 H 14 M 9 -212 H 14 M 9 -204 H 14
wood R -9 -226 18 28 3
line M 0 -36 V -200

[umbrella]
line M 0 0 V -14
wood 6 M 0 -110 V -140 C 0 -166 32 -166 32 -140
leaf M 0 -10 L -18 -112 Q -8 -104 0 -114 Q 8 -104 18 -112 Z
line M 0 -10 V -114
gold R -13 -76 26 6 2
