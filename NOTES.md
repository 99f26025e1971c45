# Notes

## Rules that must always hold
1. A measurement carries its own flag and unit, and never another's, whatever the column order.
2. -999 never comes out as a reading or a pressure, however many decimal places it has, in any of
   the spellings that README.md lists. Nor does rounding ever produce it: a reading that would round
   to -999, as `-999.04` does with 1 decimal, or `-998.5` with none, is printed as written.
3. Every real reading comes out once, under its own sample, unless `--only` or `--screen` leaves it
   out. It's spelled as the file spelled it, unless `--decimals` rounds it.
4. A file that repeats a cruise, station, cast and sample number is rejected with both lines named,
   and samples that differ in any of the four are never called duplicates.
5. A file that's rejected or cut short gives no table at all, so a part can't pass for the whole.
6. A line that looks like a sample is never left out without a word, unless it's set aside with `#`
   below END_DATA or above the names.
7. With the same file, `--flags`, `--only` and `--decimals`, each row of the unscreened table comes
   out exactly once, under `--screen` or under `--screen --left-out`, and the counts agree with
   those tables.
8. A row that's kept never has any of the four reasons against it, whatever the column order or the
   parameters picked.
9. A row's pressure and bottle flag are its own sample's.
10. `--decimals N` changes no cell but `value` and `pressure`, and those by at most half a unit in
    the Nth decimal place. The same rows come out, in the same order, with the same reasons and
    counts.
11. Two whole bottle files that are joined give no table, in either order, even if one has CR line
    ends, semicolons, quotes or UTF-16. README.md gives the limits.
12. A column whose name has the word FLAG, FLAGS or FLAGW never comes out as a measurement.

## Other rules

### The file as a whole
- The file must open with BOTTLE. The first line that starts with END_DATA ends the data, and any
  text on it but commas and spaces rejects the file.
- Blank lines, spaces around cells and a byte-order mark are accepted. Only the names, units and
  samples must be UTF-8.
- Wrong line ends are reported before any other fault. A file with a carriage return and no line
  feed is told that LF or CR LF is needed. In any other, lines are counted by LF, and the first that
  has a carriage return with text on both sides is named. A byte-order mark counts as text there.
- Free text may follow END_DATA. A line there rejects the file if it's one of these, and is reported
  as the first that fits, ahead of any duplicate in the data:
  - A second file. That's a BOTTLE stamp that's bare or dated, or a line with the four identity
    names and no leading `#`. Spaces or a byte-order mark may come before that `#`, but not a NUL.
  - Another END_DATA, unless it's just repeated, with nothing between.
  - A sample with no leading `#`. That's any line with a cell for each column and no empty identity
    cell, even if it has quotes, -999 for a station or bytes that aren't UTF-8. Only that line is
    named, even if it repeats a sample in the data.
- A first file that's cut short in its stamp or in a comment isn't noticed if another is joined
  after it.

### Names and units
- Column names are read in either case, and printed in capitals. An empty name, a repeated name or a
  flag column with no measurement column rejects the file.
- The row after the names is the units row, and must be blank under the four identity columns. That
  is how its absence is noticed, so a first line of readings that's blank there and under the flag
  columns is taken for it. The identity columns are checked before the flag columns, where even -999
  isn't blank.
- A line that starts with `#` between the names and END_DATA rejects the file, even a sample whose
  first value starts that way. The exception is the units row, if it has a cell for each column and
  is blank under the four identity columns.
- A unit under one of the first ten columns is only printed if that column has a flag, and so a row.

### Samples
- Every row must have as many cells as there are names. A cell that starts with a quote rejects the
  file.
- A flag is one digit or missing. Anything else rejects the file.
- A sample whose cruise, station, cast or sample number is missing rejects the file.
- Leading zeros are only ignored in a station, cast or sample number that's all digits. Anything
  else, including the cruise, is compared as written, so `7A` isn't `7a`, and `1.0` isn't `1`.
- A number is compared with -999 as a 64-bit float.
- A file with no samples gives just the headings. So does one with samples but no measurement
  column, without a word, though its samples are checked.

### Options
- In the lists of `--only` and `--flags`, spaces around an item are ignored, and a repeated item
  counts once.
- These exit with 2 before the file is read: an empty list or item, a flag that isn't one digit, an
  option that's given twice, `--flags` or `--left-out` without `--screen`, and a `--decimals` that
  isn't exactly one digit, such as `01`, `+1` or a digit with a space beside it.
- The whole file is checked, whatever is printed, and its faults come before a lack of CTDPRS or an
  unknown name in `--only`.
- A file's parameters are the columns that would get rows, even if it has no samples. The names in
  `--only` that aren't among them are all reported, in capitals.
- The counts are printed only under `--screen`, and only once the whole table has been written.
- `pressure_unit` is CTDPRS's `unit`, so it's printed as written, even beside a missing pressure.
- If one of the first ten columns has a flag, and so a row of its own, that row's `value` is rounded
  like any other, while the column itself keeps its digits.
