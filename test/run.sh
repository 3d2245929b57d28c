#!/bin/sh
# Tries the built program, $PROGRAM, on real files. It runs in an empty folder.
set -eu

printf 'size,processors,seconds\n100,1,10\n100,2,5.5\n100,4,4\n' > runs.csv
"$PROGRAM" runs.csv > report
grep -qF 'Use 2 processors' report

code=0
"$PROGRAM" missing.csv 2> errors || code=$?
test "$code" = 2
grep -qF 'no such file or folder' errors
