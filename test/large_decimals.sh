#!/bin/sh
# Rounds a million rows, and one very long value, with the built program, $PROGRAM.
set -eu

samples=${SAMPLES:-20000}
parameters=49

# A sample's pressure is its number, and its values run through every ending of four decimals.
awk -v samples="$samples" -v parameters="$parameters" 'BEGIN {
  print "BOTTLE,20270106TEST"
  printf "EXPOCODE,STNNBR,CASTNO,SAMPNO,LATITUDE,CTDPRS"
  for (p = 1; p <= parameters; p++) printf ",P%d", p
  printf "\n,,,,,DBAR"
  for (p = 1; p <= parameters; p++) printf ",U%d", p
  printf "\n"
  for (s = 0; s < samples; s++) {
    printf "TEST,1,1,%d,63.3051,%d.%03d", s, s, s % 1000
    for (p = 1; p <= parameters; p++) printf ",%s%d.%04d", (p % 2 ? "-" : ""), p - 1, s % 10000
    printf "\n"
  }
  print "END_DATA"
}' > cast.csv

"$PROGRAM" --screen cast.csv > written.csv 2> written.err
"$PROGRAM" --screen --decimals 2 cast.csv > rounded.csv 2> rounded.err
grep -qF "kept $((samples * (parameters + 1))) of" rounded.err
cmp written.err rounded.err

# Only the value and the pressure change, and they agree with arithmetic on whole numbers.
awk -F, -v OFS=, 'function round(cell,  is_negative, part, scale, units) {
  is_negative = sub(/^-/, "", cell)
  split(cell, part, ".")
  scale = 10 ^ (length(part[2]) - 2)
  units = int(((part[1] part[2]) + scale / 2) / scale)
  return sprintf("%s%d.%02d", (is_negative && units ? "-" : ""), int(units / 100), units % 100)
}
NR > 1 { $12 = round($12); $15 = round($15) }
{ print }' written.csv | cmp - rounded.csv

# A carry runs through ten million digits.
ten_million() { head -c 10000000 /dev/zero | tr '\0' "$1"; }
{
  printf 'BOTTLE\nEXPOCODE,STNNBR,CASTNO,SAMPNO,X\n,,,,\nA,1,1,1,-'
  ten_million 0; ten_million 9; printf .; ten_million 9
  printf '\nEND_DATA\n'
} > long.csv
{ printf 'A,1,1,1,,,,,,,X,-1'; ten_million 0; printf '.0,,\n'; } > expected
"$PROGRAM" --decimals 1 long.csv | tail -n 1 | cmp - expected
