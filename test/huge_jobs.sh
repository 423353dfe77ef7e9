#!/bin/sh
# Tests that the built program, $PROGRAM, plans huge jobs in under a minute each. It runs in an
# empty folder.
set -e

# Each of these hems would need all 600 gores to slide, and that's soon found to cost cloth.
cat > gores.txt <<'END'
units cm
width 140
repeat 5 4
check 0 0
nap no
gap 0.5
tolerance 0.1
piece g1
  outline 3,0 12,0 15,60 0,60
  grain 6,10 6,50
  point l 2,20
  point r 13,20
END
for n in $(seq 2 600); do
  echo "piece g$n copies g1"
  echo "seam s$n g$((n - 1)).r g$n.l"
  echo "place hem$n g$n.l along 1"
done >> gores.txt
timeout 60 "$PROGRAM" gores.txt gores.svg --tries 0 > out
grep -qE '^1198 +hem600 +0.1 +-$' out

# Here 999 gores have to pass 10,000 flaws, with no room between them.
sed '/^piece g2 /,$d' gores.txt > flawed.txt
for n in $(seq 2 999); do echo "piece g$n copies g1"; done >> flawed.txt
for n in $(seq 9999 -1 0); do echo "flaw $n $n.5"; done >> flawed.txt
timeout 60 "$PROGRAM" flawed.txt flawed.svg > out
grep -qE '^g[0-9]+ +9999.5 ' out
test "$(awk '/^g/ && $2 >= 9999.5' out | wc -l)" = 999
test "$(grep -c '>Flaw from ' flawed.svg)" = 10000
