# A tiny antibody and its antigen, with one water molecule, in a box of 3 nm. The antibody is torn
# across the edge in every frame. The job was killed after step 200.
restart 0
atom antibody N
atom antibody CA
atom antibody C
atom SOL OW
atom SOL HW1
atom SOL HW2
atom antigen CA
bond 0 1
bond 1 2
bond 3 4
bond 3 5
frame 0 box 3000 3000 3000
2750 1500 1500
2890 1540 1500
30 1500 1500
1000 700 2100
1096 700 2100
976 793 2100
400 1500 1500
frame 100 box 3000 3000 3000
2830 1500 1500
2970 1540 1500
110 1500 1500
1200 650 2000
1296 650 2000
1176 743 2000
480 1500 1500
frame 200 box 3000 3000 3000
2900 1400 1500
40 1440 1500
180 1400 1500
1300 500 2050
1396 500 2050
1276 593 2050
550 1400 1500
