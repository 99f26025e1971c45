#!/bin/sh
# Runs the built program, $PROGRAM, on a file several times the size of a long cruise's.
set -eu

samples=${SAMPLES:-20000}
parameters=50

# Each value's digits give away its sample and its parameter, and its flag follows from those. The
# flag columns come last, in reverse order.
awk -v samples="$samples" -v parameters="$parameters" 'BEGIN {
  print "BOTTLE,20270106TEST"
  printf "EXPOCODE,STNNBR,CASTNO,SAMPNO"
  for (p = 1; p <= parameters; p++) printf ",P%d", p
  for (p = parameters; p >= 1; p--) printf ",P%d_FLAG_W", p
  printf "\n,,,"
  for (p = 1; p <= parameters; p++) printf ",U%d", p
  for (p = 1; p <= parameters; p++) printf ","
  printf "\n"
  for (s = 0; s < samples; s++) {
    printf "TEST,%d,1,%d", int(s / 36), s % 36
    for (p = 1; p <= parameters; p++) printf ",%10s", ((s + p) % 7 ? s "." p : "-999.0000")
    for (p = parameters; p >= 1; p--) printf ",%d", (s + p) % 9 + 1
    printf "\n"
  }
}' > body

{ cat body; echo END_DATA; } > good.csv
"$PROGRAM" good.csv > table.csv
awk -F, -v samples="$samples" -v parameters="$parameters" 'NR > 1 {
  s = int((NR - 2) / parameters)
  p = (NR - 2) % parameters + 1
  value = (s + p) % 7 ? s "." p : ""
  expected = "TEST," int(s / 36) ",1," (s % 36) ",,,,,,,P" p "," value ",U" p "," ((s + p) % 9 + 1)
  if ($0 != expected) { print "expected " expected ", but got " $0; exit 1 }
}
END { if (NR != samples * parameters + 1) { print "stopped at row " NR; exit 1 } }' table.csv

# Checks that standard input is rejected with this message, and gives no table.
expect_rejection() {
  code=0
  "$PROGRAM" - > out 2> err || code=$?
  test "$code" = 1
  test ! -s out
  grep -qF "$1" err
}

# The first sample is repeated at the very end, and the input is a pipe.
{ cat body; sed -n 4p body; echo END_DATA; } |
  expect_rejection "duplicate sample on lines 4 and $((samples + 4)):"

# All the samples are set aside below END_DATA, and then one is added that isn't.
{ cat good.csv; sed 's/^/#/' body; sed -n 4p body; } |
  expect_rejection "line $((2 * samples + 8)): this looks like a sample after END_DATA"

# A second cruise is joined after it, with semicolons, and then with CR line ends.
tr , ';' < good.csv | cat good.csv - |
  expect_rejection "line $((samples + 6)): another bottle file begins"
tr '\n' '\r' < good.csv | cat good.csv - |
  expect_rejection "line $((samples + 5)): a carriage return has text on both sides"

# A table that can't be written mustn't look like a success.
# The small one fits in the buffer, so its loss only shows at the very end.
{ head -n 4 body; echo END_DATA; } > small.csv
if [ -c /dev/full ]; then
  for file in good.csv small.csv; do
    code=0
    "$PROGRAM" "$file" > /dev/full 2> err || code=$?
    test "$code" = 3
    grep -qF "the table is incomplete" err
  done
fi

# If its reader goes away, it stops quietly, as other commands do.
{ "$PROGRAM" good.csv 2> err || echo $? > code; } | head -n 1 > out
test "$(cat code)" = 141
test ! -s err
