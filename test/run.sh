#!/bin/sh
# Tries each command of the built program, $PROGRAM. It runs in an empty folder.
set -eu

cat > run0.txt <<END
restart 0
atom ab N
atom ab CA
atom SOL O
bond 0 1
frame 0 box 100 100 100
95 10 10
15 10 10
50 50 50
END
"$PROGRAM" pack run0.txt -o run0.mtj
test "$(head -c 8 run0.mtj)" = MOLTRAJ1
"$PROGRAM" dump run0.mtj | diff run0.txt -
