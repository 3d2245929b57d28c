#!/bin/sh
# Runs $PROGRAM on far more than a workshop would collect. It runs in an empty folder.
set -eu

# A million runs from 500 students, whose programs are all 5% serial.
awk 'BEGIN {
  print "student,size,processors,seconds"
  for (repeat = 0; repeat < 250; repeat++)
    for (student = 0; student < 500; student++)
      for (count = 1; count <= 128; count *= 2)
        printf "s%d,1000,%d,%.6f\n", student, count, (5 + 95 / count) * (1 + repeat / 10000)
}' > class.csv
"$PROGRAM" class.csv --out class > report
test "$(ls class | wc -l)" -eq 500
test "$(grep -c '^Use 4 processors' report)" -eq 500
test "$(grep -c '^Serial share: 5.0%' report)" -eq 500
test "$(grep -c '^Shares from ' report)" -eq 500

# One experiment with 50,000 processor counts. Efficiency is exactly 80% on six.
awk 'BEGIN {
  print "size,processors,seconds"
  for (count = 1; count <= 50000; count++) printf "1000,%d,%.9f\n", count, 6 + 114 / count
}' > sweep.csv
"$PROGRAM" sweep.csv --out sweep > report
grep -q '^Use 6 processors' report
grep -q '^Serial share: 5.0%' report

# As many counts again, and the run crashed on every one but the baseline.
awk 'BEGIN {
  print "size,processors,seconds\n1000,1,100"
  for (count = 2; count <= 50000; count++) printf "1000,%d,0.0001\n", count
}' > crashes.csv
"$PROGRAM" crashes.csv --out crashes > report
test "$(grep -c '^Check the 0.0001 s run' report)" -eq 49999
test "$(grep -c '>Check the 0.0001 s run' crashes/crashes-strong-1000.svg)" -eq 49999

# The million runs again, as a file for each student with no student column, in one table.
mkdir hand-ins
awk -F, 'NR > 1 { runs[$1] = runs[$1] $2 "," $3 "," $4 "\n" }
  END {
    for (student in runs) {
      file = "hand-ins/" student ".csv"
      printf "size,processors,seconds\n%s", runs[student] > file
      close(file)
    }
  }' class.csv
"$PROGRAM" hand-ins/*.csv --summary --out summary > report
test "$(grep -Ec '^s[0-9]+ +4 .* 5\.0% ' report)" -eq 500
test "$(ls summary)" = class-strong-1000-from-1.svg
test "$(grep -c '>use 4<' summary/class-strong-1000-from-1.svg)" -eq 500
"$PROGRAM" class.csv --summary --out summary | cmp - report

# All million are handed in a second time.
cp class.csv again.csv
"$PROGRAM" class.csv again.csv --summary --out summary > report
test "$(tail -n 1 report)" = \
  'Check again.csv: runs that are also in class.csv are counted again (1,000,000 of 1,000,000).'

# Both long sweeps share a table.
"$PROGRAM" sweep.csv crashes.csv --summary --out sweeps > report
test "$(grep -c '^crashes: Check the 0.0001 s run' report)" -eq 49999

# A limit brings all 500 students down from four processors, and each long sweep to its own best.
"$PROGRAM" class.csv --limit 3 --out limited > report
test "$(grep -c '^Use 2 processors' report)" -eq 500
test "$(grep -c '^The limit is 3. Without it, the count would be 4.$' report)" -eq 500
"$PROGRAM" hand-ins/*.csv --summary --limit 3 --out limited > report
test "$(grep -Ec '^s[0-9]+ +2 .* 5\.0% .* limited from 4$' report)" -eq 500
test "$(grep -c '>use 2<' limited/class-strong-1000-from-1.svg)" -eq 500
"$PROGRAM" sweep.csv crashes.csv --summary --limit 5 --out limited > report
grep -Eq '^sweep +5 .* limited from 6$' report
grep -Eq '^crashes +2 .* may have crashed, unreliable fit$' report

# Every one of 500 refused files is reported.
code=0
"$PROGRAM" hand-ins/*.csv --by machine 2> errors || code=$?
test "$code" = 1
test "$(grep -c '^speedup: hand-ins/s[0-9]*.csv: the first row has no column' errors)" -eq 500
