# Notes

## Open questions
- **Should a duplicate below END_DATA have both its lines named?** Taken as no. Such a line isn't
  read as a sample, so it's a fault of another kind, and is reported ahead of any
  duplicate. Both lines are named once it's moved above END_DATA.
- **Should a lone carriage return be named in a file that also has a line feed?** Taken as no, since
  only LF ends a line. So a CR-only file to which an editor has added a final LF is still said to be
  cut short, and several samples that are parted only by CRs below END_DATA pass as one line of free
  text. The alternative is to reject any CR that's in the middle of a line.
- **Should a file with samples but no measurement column be rejected?** Taken as no. Its samples are
  read and checked, but have no rows, so it gives just the headings without a word.

## Rules that must always hold
1. A measurement carries its own flag and unit, and never another's, whatever the column order.
2. -999 never comes out as a reading, however many decimal places it has, in any of the spellings
   that README.md lists.
3. Every real reading comes out once, spelled as the file spelled it, under its own sample.
4. A file that repeats a cruise, station, cast and sample number is rejected with both lines named,
   and samples that differ in any of the four are never called duplicates.
5. A file that's rejected or cut short gives no table at all, so a part can't pass for the whole.
6. A line that looks like a sample is never left out without a word, unless it's set aside with `#`
   below END_DATA or above the names.

## Other rules
- An empty cell is missing, as is any number that equals -999 once it's read as a 64-bit float.
  -9999 and -99 are readings, and so is a value that isn't a number.
- A missing measurement keeps its row and its flag, with an empty value.
- Date, time and position aren't measurements. They describe the sample, and are repeated on each of
  its rows.
- Station `007` is station `7`, and likewise for casts and sample numbers that are all digits.
  Anything else, including the cruise, is compared as written, so `7A` isn't `7a`, and `1.0` isn't
  `1`.
- A flag is one digit or missing. Anything else rejects the file.
- A sample whose cruise, station, cast or sample number is missing rejects the file.
- Column names are read in either case, and printed in capitals. An empty name, a repeated name or a
  flag column with no measurement column rejects the file.
- The units row must be blank under the four identity columns, which is how its absence is noticed.
- Every row must have as many cells as there are names. A cell that starts with a quote rejects the
  file.
- The row after the names is the units row, even if it starts with `#`, when it has a cell for each
  column and is blank under the four identity columns. Any other line that starts with `#` between
  the names and END_DATA rejects the file, even a sample whose first value starts that way.
- Blank lines, spaces around cells, CR LF, a byte-order mark and commas after END_DATA are accepted.
  Only the names, units and samples must be UTF-8.
- A file that has a carriage return and no line feed is rejected for its line ends, before any other
  fault, and is told that LF or CR LF is needed.
- The file must open with BOTTLE and have END_DATA. Free text may follow, but it rejects the file if
  it has a BOTTLE stamp that's bare or dated, a row that names all four identity columns, or another
  END_DATA, so that joining two files can't silently lose the second. An END_DATA that's just
  repeated, with nothing between, is accepted.
- A line looks like a sample if it has a cell for each column and none of its four identity cells is
  empty, even if it has quotes, -999 for a station or bytes that aren't UTF-8. Below END_DATA it
  rejects the file unless it starts with `#`. A stamp or a row of names there is still reported as a
  second file.
- The first line that starts with END_DATA ends the data, and other text on it rejects the file.
- A file with no samples gives just the headings, and a sample with no measurement columns no rows.
