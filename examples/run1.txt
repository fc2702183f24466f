# The restart of run0.txt, which records step 200 again.
restart 1
atom antibody N
atom antibody CA
atom antibody C
atom SOL OW
atom SOL HW1
atom SOL HW2
atom antigen CA
bond 0 1
bond 1 2
bond 3 4
bond 3 5
frame 200 box 3000 3000 3000
2950 1500 1500
90 1540 1500
230 1500 1500
1350 600 1900
1446 600 1900
1326 693 1900
600 1500 1500
