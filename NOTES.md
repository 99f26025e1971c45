# Notes

## Open questions
- **Should a joined UTF-16 file be caught if a character with an LF byte, such as `上` (U+4E0A),
  stands between its identity names?** Taken as no. That byte splits the row, so no line has all
  four names, and the ticket gives that test as the limit. It's the one known exception to rule 12
  for an uncompressed file, and can't happen with names in ASCII.

## Rules that must always hold
1. A measurement carries its own flag and unit, and never another's, whatever the column order.
2. -999 never comes out as a reading or a pressure, however many decimal places it has, in any of
   the spellings that README.md lists. Nor does rounding ever produce it: a reading that would round
   to -999, as `-999.04` does with 1 decimal, or `-998.5` with none, is printed as written.
3. Every real reading comes out once, under its own sample, unless `--only` or `--screen` leaves it
   out. It's spelled as the file spelled it, unless `--decimals` rounds it.
4. A file that repeats a cruise, station, cast and sample number is rejected with both lines named,
   and samples that differ in any of the four are never called duplicates.
5. A file that's rejected or cut short gives no table at all, so a part can't pass for the whole.
6. A line that looks like a sample is never left out without a word, unless it's set aside with `#`
   below END_DATA or above the names.
7. With the same file, `--flags`, `--only` and `--decimals`, each row of the unscreened table comes
   out exactly once, under `--screen` or under `--screen --left-out`, and the counts agree with
   those tables.
8. A row that's kept never has any of the four reasons against it, whatever the column order or the
   parameters picked.
9. A row's pressure and bottle flag are its own sample's.
10. Under `--decimals N`, a number that's printed differs from the file's by at most half a unit in
    the Nth decimal place.
11. Rounding changes no cell but `value` and `pressure`. The same rows come out, in the same order,
    with the same reasons and counts.
12. Two whole bottle files that are joined give no table, in either order, even if one has CR line
    ends, semicolons, quotes or UTF-16. README.md gives the limit.
13. A column whose name has the word FLAG, FLAGS or FLAGW never comes out as a measurement.

## Other rules
- An empty cell is missing, as is any number that equals -999 once it's read as a 64-bit float.
  -9999 and -99 are readings, and so is a value that isn't a number.
- A missing measurement keeps its row and its flag, with an empty value.
- Date, time and position aren't measurements. They describe the sample, and are repeated on each of
  its rows.
- Station `007` is station `7`, and likewise for casts and sample numbers that are all digits.
  Anything else, including the cruise, is compared as written, so `7A` isn't `7a`, and `1.0` isn't
  `1`.
- A flag is one digit or missing. Anything else rejects the file.
- A sample whose cruise, station, cast or sample number is missing rejects the file.
- Column names are read in either case, and printed in capitals. An empty name, a repeated name or a
  flag column with no measurement column rejects the file.
- The units row must be blank under the four identity columns, which is how its absence is noticed.
  That's checked before the units under the flag columns, where even -999 isn't blank.
- If the units row is absent, a first line of readings that's blank under the identity and flag
  columns is taken for it.
- A unit under one of the first ten columns is only printed if that column has a flag, and so a row.
- Every row must have as many cells as there are names. A cell that starts with a quote rejects the
  file.
- The row after the names is the units row, even if it starts with `#`, when it has a cell for each
  column and is blank under the four identity columns. Any other line that starts with `#` between
  the names and END_DATA rejects the file, even a sample whose first value starts that way.
- Blank lines, spaces around cells, CR LF, a byte-order mark and commas after END_DATA are accepted.
  Only the names, units and samples must be UTF-8.
- A file that has a carriage return and no line feed is rejected for its line ends, before any other
  fault, and is told that LF or CR LF is needed.
- In a file that has a line feed, lines are counted by LF. The first that has a carriage return with
  text on both sides is named, before any other fault. A byte-order mark counts as text there.
- The file must open with BOTTLE and have END_DATA. Free text may follow, but it rejects the file if
  it has a BOTTLE stamp that's bare or dated, a line that looks like column names, or another
  END_DATA. An END_DATA that's just repeated, with nothing between, is accepted.
- A line looks like column names if it has the four identity names, as README.md describes, and
  doesn't start with `#`. Spaces or a byte-order mark may come before that `#`, but a NUL may not.
- A line looks like a sample if it has a cell for each column and none of its four identity cells is
  empty, even if it has quotes, -999 for a station or bytes that aren't UTF-8. Below END_DATA it
  rejects the file unless it starts with `#`. A stamp, or a line that looks like column names, is
  still reported there as a second file.
- A first file that's cut short in its stamp or in a comment isn't noticed if another is joined
  after it.
- A duplicate below END_DATA is reported as a sample below END_DATA, with only that line named, and
  ahead of any duplicate in the data.
- The first line that starts with END_DATA ends the data, and other text on it rejects the file.
- A file with no samples gives just the headings. So does one with samples but no measurement
  column, without a word, though its samples are checked.
- In the lists of `--only` and `--flags`, spaces around an item are ignored, and a repeated item
  counts once. An empty list or item, a flag that isn't one digit, an option that's given twice, and
  `--flags` or `--left-out` without `--screen` exit with 2 before the file is read.
- The whole file is checked, whatever is printed. Its faults come first, then a lack of CTDPRS under
  `--screen`, then the names in `--only` that aren't its parameters, which are all named, in
  capitals. None of these prints a table or counts.
- A file's parameters are the columns that would get rows, even if it has no samples.
- `--screen` judges an uncertainty such as C14ERR by itself, so it may stay when its reading goes.
- The counts are printed only under `--screen`, and only once the whole table has been written.
- `pressure_unit` is CTDPRS's `unit`, so it's printed as written, even beside a missing pressure.
- A pressure that isn't a number, such as `NaN` or `n/a`, isn't missing. Its sample passes
  `--screen` unless another reason applies, and it's printed as the pressure.
- The N of `--decimals` is exactly one of `0` to `9`. Anything else, including `01`, `+1` and a
  digit with a space beside it, exits with 2 before the file is read.
- If one of the first ten columns has a flag, and so a row of its own, that row's `value` is rounded
  like any other, while the column itself keeps its digits.
