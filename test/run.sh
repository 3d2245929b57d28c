#!/bin/sh
# Tries the built program, $PROGRAM, on real files. It runs in an empty folder.
set -eu

printf 'student,size,processors,seconds\n' > runs.csv
printf '<Ada> & co\001,100,%s\n' 1,10 2,5.5 2,5.7 4,4 >> runs.csv
"$PROGRAM" runs.csv > report
grep -qF 'Use 2 processors' report

# Each chart is well-formed XML, whatever is in a name.
"$PROGRAM" runs.csv --summary > report
for chart in plots/ada-co-strong-100.svg plots/class-strong-100-from-1.svg; do
  python3 -c 'import sys, xml.dom.minidom; xml.dom.minidom.parse(sys.argv[1])' "$chart"
done

# Standard input gives the same chart, and a new folder is made for it.
"$PROGRAM" - --out day/2 < runs.csv > report
cmp plots/ada-co-strong-100.svg day/2/ada-co-strong-100.svg

# With no student column, a named file gives its name to the chart, and a redirected one doesn't.
cut -d, -f2- runs.csv > day/Bo.csv
"$PROGRAM" day/Bo.csv > report
"$PROGRAM" - < day/Bo.csv > report
cmp plots/bo-strong-100.svg plots/strong-100.svg

code=0
"$PROGRAM" missing.csv 2> errors || code=$?
test "$code" = 2
grep -qF 'no such file or folder' errors

# A chart doesn't replace the input, even when that's redirected to standard input.
cp runs.csv ada-co-strong-100.svg
code=0
"$PROGRAM" - --out . < ada-co-strong-100.svg 2> errors || code=$?
test "$code" = 3
grep -qF 'would replace the input' errors
cmp runs.csv ada-co-strong-100.svg

# A file is refused the second time, whether that's by a link, a redirection or a named pipe.
expect_twice() {
  code=0
  "$PROGRAM" "$@" --out twice 2> errors || code=$?
  test "$code" = 2
  grep -qF 'given twice' errors
  test ! -e twice
}
ln runs.csv hard.csv
ln -s runs.csv soft.csv
expect_twice runs.csv hard.csv
expect_twice soft.csv day/../runs.csv
expect_twice runs.csv - < runs.csv
expect_twice - runs.csv < runs.csv
expect_twice - - < runs.csv
mkfifo pipe
timeout 20 sh -c 'cat runs.csv > pipe' &
expect_twice pipe ./pipe
wait

# A report that can't be written is a failure.
if [ -w /dev/full ]; then
  code=0
  "$PROGRAM" runs.csv > /dev/full 2> errors || code=$?
  test "$code" = 3
  grep -qF 'the report is incomplete' errors
fi
