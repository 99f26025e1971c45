# Reviews

## 2027-01-06, of 1cd7f3e
One bug was found, with the built program.

### Bug: a file with CR line ends vanishes when another file is joined after it
    printf 'BOTTLE,20270106ABC\nEXPOCODE,STNNBR,CASTNO,SAMPNO,OXYGEN\n' > lf.csv
    printf ',,,,UMOL/KG\nA,1,1,1,271.3\nEND_DATA\n' >> lf.csv
    sed 's/^A,/B,/' lf.csv | tr '\n' '\r' > cr.csv
    cat cr.csv lf.csv | tmp/main -

- **Right answer:** exit 1 and no table, as for cr.csv alone, or the two in the other order. Rule 5
  in NOTES.md is there so that a part can't pass for the whole, and joined files are rejected so
  that one isn't silently lost. NOTES.md does say that only LF ends a line here, but the only loss
  that it names is of text below END_DATA, and not of a whole cruise above it.
- **What it did:** exited with 0, printed cruise A's row alone, and said nothing. Cruise B was gone.
  The same happens if the second file has CR LF. If both files hold the same sample, no duplicate is
  reported.
- A second file can be lost too, if it has CR line ends and the first ends in free text with no line
  break: `{ cat lf.csv; printf 'See the report'; cat cr.csv; } | tmp/main -`.

### For the owner to decide
Each of these was tried. They follow the rules as written, but could hurt a user.
1. **A sample below END_DATA is dropped without a word** if it has a trailing comma, is one cell
   short, has an empty identity cell, or is parted from the next by a lone CR.
2. **`--screen` keeps a reading flagged 4 if its flag column is misnamed,** as `OXYGEN_FLAG`, or as
   `OXYGEN_FLAG_W` and then a zero-width space. Oxygen then counts as having no flag column.
3. **`--screen` keeps a value or a pressure of `NaN`.** You've settled this for pressures.
4. **Some repeats pass as two samples:** station `1` beside `1.0`, `+1`, or `1` and a zero-width
   space, and cruise `A` beside `a`. A program that reads stations as numbers may merge them.
5. **Some fill values come out as readings:** `'-999'`, `“-999”`, `－999`, and -999 with a soft
   hyphen or between U+202A and U+202C, which can't be seen. So do `-999.9` and `-9999`.
6. **`--decimals` rounds a position outside the first ten columns,** so with 0 decimals a BTL_LAT of
   `63.3011` gives `63`. It doesn't round `−1.85` (with U+2212), or `-999.04` to 1 decimal, which is
   the open question in NOTES.md.
7. **A bad bottle screens out an instrument that isn't on the exempt list,** such as `SBE35`.
8. **A file with samples but no measurement column** gives just the headings, and no warning.
9. **The units of the first ten columns are dropped,** so a LONGITUDE in `DEG W` looks like east.
10. **A value of `=1+1` is printed as it is,** and a spreadsheet may run it.

### What else was tried, with no bug found
- 4,000 generated files and sets of options, against a separate model with exact decimals. They had
  shuffled columns, ties, carries, values near -999 and duplicates. The rows, the counts and the
  duplicates' line numbers all agreed. A damaged copy of each caused no panic.
- A file cut at every byte, joined to itself or to a CTD file, replaced during a run, and reached
  through a link, a pipe or a name that isn't UTF-8. Also UTF-16, comments that look like markers,
  and the program piped into itself.
- Wrong and repeated options, a full disk, and closed input and output.
- 200,000 columns, a value of 10 million digits and a million lines below END_DATA, each in under a
  second. A 200 MB file of 15 million rows took 2.5 GB and 5 s, or 7.5 s to screen, or 10 s to
  screen and round. README.md's "2 GB" and "a second more to screen" are a little low for it.
