# Reviews
Nothing below is still open. Both bugs are fixed, as are points 2 and 15 and the lone CR in point 1.
The owner has settled the rest as the program behaves, including that a compressed second file isn't
recognized.

## 2027-01-06, of 1cd7f3e
One bug was found, with the built program.

### Bug: a file with CR line ends vanishes when another file is joined after it
    printf 'BOTTLE,20270106ABC\nEXPOCODE,STNNBR,CASTNO,SAMPNO,OXYGEN\n' > lf.csv
    printf ',,,,UMOL/KG\nA,1,1,1,271.3\nEND_DATA\n' >> lf.csv
    sed 's/^A,/B,/' lf.csv | tr '\n' '\r' > cr.csv
    cat cr.csv lf.csv | tmp/main -

- **Right answer:** exit 1 and no table, as for cr.csv alone, or the two in the other order. Rule 5
  in NOTES.md is there so that a part can't pass for the whole, and joined files are rejected so
  that one isn't silently lost. NOTES.md does say that only LF ends a line here, but the only loss
  that it names is of text below END_DATA, and not of a whole cruise above it.
- **What it did:** exited with 0, printed cruise A's row alone, and said nothing. Cruise B was gone.
  The same happens if the second file has CR LF. If both files hold the same sample, no duplicate is
  reported.
- A second file can be lost too, if it has CR line ends and the first ends in free text with no line
  break: `{ cat lf.csv; printf 'See the report'; cat cr.csv; } | tmp/main -`.

### For the owner to decide
Each of these was tried. They follow the rules as written, but could hurt a user.
1. **A sample below END_DATA is dropped without a word** if it has a trailing comma, is one cell
   short, has an empty identity cell, or is parted from the next by a lone CR.
2. **`--screen` keeps a reading flagged 4 if its flag column is misnamed,** as `OXYGEN_FLAG`, or as
   `OXYGEN_FLAG_W` and then a zero-width space. Oxygen then counts as having no flag column.
3. **`--screen` keeps a value or a pressure of `NaN`.** You've settled this for pressures.
4. **Some repeats pass as two samples:** station `1` beside `1.0`, `+1`, or `1` and a zero-width
   space, and cruise `A` beside `a`. A program that reads stations as numbers may merge them.
5. **Some fill values come out as readings:** `'-999'`, `“-999”`, `－999`, and -999 with a soft
   hyphen or between U+202A and U+202C, which can't be seen. So do `-999.9` and `-9999`.
6. **`--decimals` rounds a position outside the first ten columns,** so with 0 decimals a BTL_LAT of
   `63.3011` gives `63`. It doesn't round `−1.85` (with U+2212), or `-999.04` to 1 decimal, which is
   the open question in NOTES.md.
7. **A bad bottle screens out an instrument that isn't on the exempt list,** such as `SBE35`.
8. **A file with samples but no measurement column** gives just the headings, and no warning.
9. **The units of the first ten columns are dropped,** so a LONGITUDE in `DEG W` looks like east.
10. **A value of `=1+1` is printed as it is,** and a spreadsheet may run it.

### What else was tried, with no bug found
- 4,000 generated files and sets of options, against a separate model with exact decimals. They had
  shuffled columns, ties, carries, values near -999 and duplicates. The rows, the counts and the
  duplicates' line numbers all agreed. A damaged copy of each caused no panic.
- A file cut at every byte, joined to itself or to a CTD file, replaced during a run, and reached
  through a link, a pipe or a name that isn't UTF-8. Also UTF-16, comments that look like markers,
  and the program piped into itself.
- Wrong and repeated options, a full disk, and closed input and output.
- 200,000 columns, a value of 10 million digits and a million lines below END_DATA, each in under a
  second. A 200 MB file of 15 million rows took 2.5 GB and 5 s, or 7.5 s to screen, or 10 s to
  screen and round. README.md's "2 GB" and "a second more to screen" are a little low for it.

## 2027-01-06, of 4645633
A second look at the same code, where the first review didn't go. One more bug was found, with the
built program. The bug above is still open.

### Bug: a joined second file vanishes if it has quotes, semicolons or UTF-16
    printf 'BOTTLE,20270106ABC\nEXPOCODE,STNNBR,CASTNO,SAMPNO,OXYGEN\n' > a.csv
    printf ',,,,UMOL/KG\nA,1,1,1,271.3\nEND_DATA\n' >> a.csv
    printf 'BOTTLE,20270106ABC\nEXPOCODE,STNNBR,CASTNO,SAMPNO,CTDPRS,OXYGEN\n' > b.csv
    printf ',,,,DBAR,UMOL/KG\nB,1,1,1,5.1,250.2\nEND_DATA\n' >> b.csv
    sed 's/[^,]*/"&"/g' b.csv | cat a.csv - | tmp/main -
    sed 's/END_DATA/&,,,,,/; s/,/;/g' b.csv | cat a.csv - | tmp/main -
    iconv -t UTF-16 b.csv | cat a.csv - | tmp/main -

These are three ways that a spreadsheet may save b.csv. No carriage return is involved.
- **Right answer:** exit 1 and no table, as when such a file is read alone or comes first. NOTES.md
  says that a stamp, a row that names the four identity columns or another END_DATA rejects the
  file, "so that joining two files can't silently lose the second". Each of these has all three.
- **What it did:** each time it exited with 0, printed cruise A's row alone, and said nothing. All
  of cruise B was gone.
- The quoted and UTF-16 files are caught if they have just as many columns as the first, which two
  cruises often don't. The one with semicolons is lost either way, and so is a gzipped one.

### For the owner to decide
Each of these was tried. They follow the rules as written, but could hurt a user.

11. **A first file that's cut short in its stamp or in a comment goes unnoticed** if another is
    joined after it. `head -c 12 a.csv | cat - b.csv | tmp/main -` prints cruise B and exits with 0.
12. **`--decimals` can round a real reading to zero,** since one N serves every parameter. With the
    1 decimal that suits oxygen, a CFC-11 of `0.032` gives `0.0`.
13. **`--screen` keeps the uncertainty of a reading that it leaves out.** A DELC14 that's flagged 4
    goes, but its C14ERR stays, since that has no flag column.
14. **A line of readings can pass for the units,** if the units row is absent and that line's
    identity cells are blank. With `,,,,268.0` as line 3 of a.csv, oxygen's unit is `268.0`.
15. **A unit under a flag column is dropped without a word,** though it suggests that the units are
    out of line with the names.
16. **Damage inside a value is printed as a reading,** such as a run of NUL bytes, or the `********`
    that Fortran writes when a number overflows its field.

### What else was tried, with no bug found
- Every Unicode character but NUL, LF and the comma, inside a value and at its end, with the table
  read back by a separate CSV reader. Only spaces at the end were dropped.
- 14,424 spellings of -999, with exponents and up to 70,000 zeros, were all missing. The same
  spellings of -998, and -999 with exponents up to 2^128, all came out as written.
- CR CR LF and LF CR line ends, Ctrl-Z or NULs after the end, and a spreadsheet's blank rows,
  trailing commas, quoted comments and flags of `2.0`. Each was read rightly or rejected by line.
- Options with `=`, shortened, negated or after the file, a file named `--screen`, and 15,000
  unknown names in `--only`, which were all named.
- Input from a terminal, a non-blocking pipe and a file that's been partly read. Output to a reader
  that stalls for 35 s, over a limit on file size, and with standard error merged, full or closed.
  A run that's stopped and continued gives the whole table, and a killed one gives no counts.
- A duplicate after 500,000 samples, with four patterns of identity, took about a second at most.
  200,000 values that are slow to read as floats took about 2 s at most, screened and rounded.
