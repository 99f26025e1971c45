#!/bin/sh
# Screens a million rows with the built program, $PROGRAM.
set -eu

samples=${SAMPLES:-20000}
parameters=48

# A sample's pressure is its number. The periods share no factor, so every mix of faults turns up.
awk -v samples="$samples" -v parameters="$parameters" 'BEGIN {
  print "BOTTLE,20270106TEST"
  printf "BTLNBR_FLAG_W,EXPOCODE,STNNBR,CASTNO,SAMPNO"
  for (p = 1; p <= parameters; p++) printf ",P%d,P%d_FLAG_W", p, p
  printf ",BTLNBR,CTDPRS\n,,,,"
  for (p = 1; p <= parameters; p++) printf ",U%d,", p
  printf ",,DBAR\n"
  for (s = 0; s < samples; s++) {
    printf "%d,TEST,1,1,%d", (s % 5 ? 2 : 3), s
    for (p = 1; p <= parameters; p++)
      printf ",%s,%d", ((s + p) % 7 ? s "." p : "-999.0000"), ((s + p) % 3 ? 2 : 4)
    printf ",%d,%s\n", s % 36, (s % 11 ? s : "-999.0")
  }
  print "END_DATA"
}' > cast.csv

"$PROGRAM" cast.csv > all.csv
"$PROGRAM" --screen cast.csv > kept.csv 2> kept.err
"$PROGRAM" --screen --left-out cast.csv > left.csv 2> left.err

# Each row of the plain table is the next one of the table that it belongs in, and the counts agree.
awk -F, 'NR == 1 { getline row < "kept.csv"; getline row < "left.csv"; next }
{
  s = $4
  if ($12 == "") reason = "missing"
  else if ($14 != "" && $14 != 2) reason = "flag"
  else if (s % 5 == 0 && $11 != "CTDPRS") reason = "bottle"
  else if (s % 11 == 0) reason = "pressure"
  else reason = ""
  count[reason]++
  expected = $0 "," (s % 11 ? s : "") ",DBAR,," (s % 5 ? 2 : 3) (reason == "" ? "" : "," reason)
  table = reason == "" ? "kept.csv" : "left.csv"
  if ((getline row < table) <= 0 || row != expected) {
    print "expected " expected " in " table ", but got " row > "/dev/stderr"
    exit 1
  }
}
END {
  if ((getline row < "kept.csv") > 0 || (getline row < "left.csv") > 0) exit 1
  printf "tidy-bottles: kept %d of %d rows; missing %d, flag %d, bottle %d, pressure %d\n",
    count[""], NR - 1, count["missing"], count["flag"], count["bottle"], count["pressure"]
}' all.csv > counts
grep -qF "of $((samples * (parameters + 2))) rows" counts
cmp counts kept.err
cmp counts left.err

# The counts come after the table, even when the two share a pipe.
"$PROGRAM" --screen --only P1 cast.csv 2>&1 | tail -n 1 | grep -qF "of $samples rows;"

# A table that can't be written gets no counts.
if [ -c /dev/full ]; then
  code=0
  "$PROGRAM" --screen cast.csv > /dev/full 2> err || code=$?
  test "$code" = 3
  test "$(grep -c kept err)" = 0
fi
