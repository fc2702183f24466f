#!/bin/sh
# Tries each command of the built program, $PROGRAM, on the runs in examples/. It runs in an empty
# folder.
set -eu

examples=$(dirname "$0")/../examples
for run in run0 run1; do
  "$PROGRAM" pack "$examples/$run.txt" -o $run.mtj
  "$PROGRAM" dump $run.mtj > dumped
  grep -v '^#' "$examples/$run.txt" | diff - dumped
done

"$PROGRAM" info run0.mtj > info
grep -qx '  antibody: 3 atoms' info

"$PROGRAM" clean run0.mtj run1.mtj -o clean.mtj --select antibody --select antigen
"$PROGRAM" dump clean.mtj > dumped
diff - dumped <<END
restart 1
atom antibody N
atom antibody CA
atom antibody C
atom antigen CA
bond 0 1
bond 1 2
frame 0 box 3000 3000 3000
2750 1500 1500
2890 1540 1500
3030 1500 1500
3400 1500 1500
frame 100 box 3000 3000 3000
2830 1500 1500
2970 1540 1500
3110 1500 1500
3480 1500 1500
frame 200 box 3000 3000 3000
2950 1500 1500
3090 1540 1500
3230 1500 1500
3600 1500 1500
END

expect_exit() {
  expected=$1
  shift
  code=0
  "$@" || code=$?
  [ $code = "$expected" ] || { echo "$*: expected exit code $expected, but got $code"; exit 1; }
}

# A link doesn't let an input be replaced, or any other file without --force.
cp run0.mtj original.mtj
ln -s run0.mtj link.mtj
ln run0.mtj hard.mtj
for link in link.mtj hard.mtj; do
  expect_exit 1 "$PROGRAM" clean run0.mtj -o $link
  expect_exit 1 "$PROGRAM" clean run0.mtj -o $link --force
  expect_exit 1 "$PROGRAM" clean run1.mtj -o $link
  cmp $link original.mtj
done

"$PROGRAM" clean run0.mtj -o /dev/null

# The next save of its output would remove a killed save's hidden file.
hidden=.rescued.mtj.8d49833d188a78d0.saving~
cp run0.mtj $hidden
ln -s $hidden to_hidden.mtj
for input in $hidden to_hidden.mtj; do
  expect_exit 1 "$PROGRAM" clean run1.mtj $input -o rescued.mtj
  expect_exit 1 "$PROGRAM" pack $input -o rescued.mtj
  cmp $hidden original.mtj
done

# A pipe has no name to look at, and pack still reads one.
cat "$examples/run0.txt" | "$PROGRAM" pack /dev/stdin -o piped.mtj
cmp piped.mtj original.mtj

# A slow job doesn't replace what a quick one saves meanwhile. The pipe only opens once the slow one
# has begun to save.
mkdir race
mkfifo slow_text
expect_exit 1 "$PROGRAM" pack slow_text -o race/out.mtj &
{
  "$PROGRAM" pack "$examples/run0.txt" -o race/out.mtj
  cat "$examples/run1.txt"
} > slow_text
wait $!
cmp race/out.mtj original.mtj
[ "$(ls -A race)" = out.mtj ]

# A recording is read twice, so a pipe is refused, and doesn't hang.
mkfifo pipe
expect_exit 2 "$PROGRAM" clean pipe -o out.mtj

# Standard output is one more file that may not be writable.
to_full_disk() { "$@" > /dev/full; }
expect_exit 2 to_full_disk "$PROGRAM" dump run0.mtj
expect_exit 2 to_full_disk "$PROGRAM" info run0.mtj
expect_exit 2 to_full_disk "$PROGRAM" clean run0.mtj -o saved.mtj
"$PROGRAM" info saved.mtj > info
