#!/bin/sh
# Tests the output and exit codes of the built program, $PROGRAM. It runs in an empty folder.
set -e

cat > job <<'END'
units inch
width 60
repeat 2 2.5
nap yes
gap 0.125
tolerance 0.0625
piece left
  outline 0,0 29,0 29,10 0,10
  grain 1,1 1,9
  point top 0,0
  point low 0,1
piece right copies left
seam top left.top right.top
END
"$PROGRAM" job good.svg > out
grep -qF ">right</text>" good.svg
grep -qF 'Length used: 10 inch of cloth 60 inch wide' out

echo 'seam skewed left.top right.low' >> job
code=0
"$PROGRAM" job bad.svg 2> err || code=$?
test "$code" = 1
test ! -e bad.svg
grep -qF 'seam top' err
grep -qF 'seam skewed' err

# A link doesn't lead the diagram to another job's file.
grep -v skewed job > skirt.txt
cp job jacket.txt
ln -s jacket.txt link.svg
code=0
"$PROGRAM" skirt.txt link.svg 2> err || code=$?
test "$code" = 2
cmp job jacket.txt
grep -qF 'end in .svg' err

ln -s good.svg latest.svg
"$PROGRAM" skirt.txt latest.svg > out
