# tidy-bottles

Turns a WHP-Exchange ocean bottle file into a CSV table with one row for each measurement, carrying
its sample's identity, its unit and its quality flag.

    stet build -o tmp/tidy-bottles
    tmp/tidy-bottles examples/demo_hy1.csv      # or - for standard input

```
cruise,station,cast,sample,section,date,time,latitude,longitude,bottle,parameter,value,unit,flag
99XX20260803,1,2,1,,20260803,0830,63.3011,-20.0002,,CTDPRS,1002.4,DBAR,
99XX20260803,1,2,1,,20260803,0830,63.3011,-20.0002,,SALNTY,34.9120,PSS-78,3
99XX20260803,1,2,1,,20260803,0830,63.3011,-20.0002,,OXYGEN,271.3,UMOL/KG,2
99XX20260803,1,2,2,,20260803,0830,63.3011,-20.0002,,CTDPRS,5.1,DBAR,
99XX20260803,1,2,2,,20260803,0830,63.3011,-20.0002,,SALNTY,35.1400,PSS-78,2
99XX20260803,1,2,2,,20260803,0830,63.3011,-20.0002,,OXYGEN,,UMOL/KG,9
```

- The first ten columns are the file's EXPOCODE, STNNBR, CASTNO and SAMPNO, which are required, and
  its SECT_ID, DATE, TIME, LATITUDE, LONGITUDE and BTLNBR, which aren't. Every other column is a
  measurement or a `_FLAG_W` flag. If one of the ten has a flag, as BTLNBR often does, it also gets
  a row of its own.
- Rows come in the file's order, and values keep the file's digits.
- A missing value (-999, -999.0000 and so on) is an empty cell. Its row and its flag stay.
- A line below END_DATA that looks like a sample rejects the file. A leading `#` sets it aside.
- A rejected file prints no table, and its first fault found goes to standard error, as in
  `line 6: duplicate sample on lines 4 and 6: cruise A, station 1, cast 1, sample 1`.

It exits with 0 on success, 1 for a rejected file, 2 for a wrong command line or an unreadable file,
and 3 if the table couldn't be written. If its reader closes the pipe, as `head` does, it ends
quietly with 141. A 200 MB file takes about 4 seconds and 2 GB of memory.

## What counts as missing
A cell is missing if it's empty or is a number that equals -999, either as written or once:
- U+2010 to U+2015 and U+2212 are read as `-`;
- `D` and `d` are read as `E`;
- U+0000 to U+001F, U+007F, U+200B to U+200F, U+2060 and U+FEFF are left out, and then the spaces
  around it.

That goes for values, flags, dates, positions and identities, and it's the limit of what's
recognized. Every other cell is printed as written, including `−1.80`, `-9.98D+02`, and a -999 in
any other disguise, such as full-width digits.

## What's omitted
- CTD files, the companion format for continuous sensor profiles, are rejected. So are other flag
  schemes (`_FLAG_I`, `_FLAG_U`), and one parameter that's given twice in different units.
- Names and units aren't checked against the official parameter list, and nothing is converted.
  Values, dates and positions aren't checked for their type or range.
- Flags are passed on and not interpreted, so a reading that's flagged as bad is still printed.
- The stamp, the comments and any text after END_DATA aren't carried into the table.
- Cells aren't escaped for spreadsheets, which may run one that starts with `=` as a formula.

## What's proved, and what's tested
Proved for any input, from the bytes that are read to the bytes that are printed:
- When it reads a file and exits with 0, it has printed exactly the table: the headings, and then
  one row for each measured column of each line of data, in the file's order. No sample is skipped
  or repeated, and each row has its own line's identity, date, time and position.
- A measurement's value and unit come from the column with its name, and its flag from the column
  named after it, in any column order. It has no flag if there's no such column.
- Every cell of a sample that isn't missing is printed as written, apart from the spaces around it
  and any CSV quoting. That includes negative readings and BTLNBR_FLAG_W. The one exception is a
  file with no measured column, which gives no rows.
- A cell is missing exactly when it's empty, is -999 bare or with a point and any number of zeros,
  or starts with a minus sign and is read as -999 by the standard library, either as written or
  after the three changes above. A missing cell is printed as an empty one, whether it's a value, a
  flag, a date, a time or a position.
- A file that repeats a cruise, station, cast and sample number is never accepted. If it has no
  other fault, it's rejected as a duplicate. Such a rejection always holds the numbers of two
  different lines of data whose own EXPOCODE, STNNBR, CASTNO and SAMPNO cells match, with 007
  counting as 7 in the last three.
- Any other file is accepted exactly when it keeps the format's rules, as given above and in
  NOTES.md, so one without END_DATA never is. A rejected file exits with 1, and prints nothing on
  standard output. Whatever has been read is judged by those rules, and an accepted file exits with
  0 unless writing its table failed.
- In an accepted file, every line with a cell for each column and no empty identity cell is read as
  a sample, unless it starts with `#` and is above the names or below END_DATA. The stamp, the names
  and END_DATA themselves don't count.
- A file is rejected for its line ends exactly when it has a carriage return and no line feed.
- Two files that are each accepted are rejected when they're joined, with or without a line break.
  They still are if the second is cut short or damaged anywhere after its row of column names.

The claims are written in the terms of src/layout.stet, `columns.is_measured`, `cells.is_absent` and
`tidy.table_for`, so those are what to review. src/promises.stet checks them against the harms that
matter. The proofs take the libraries' word for trimming spaces, reading a float and quoting CSV.
They cover runs that finish, and don't rule out a panic or running out of memory.

Only tested: opening the file that the command line names, exit code 2, noticing that output was
lost, the messages (including how a duplicate's two line numbers are written), which line and fault
any other rejection names, that -9.99E+02 and -9.99D+02 are read as -999 and -1.80 isn't, and that
damaged input causes no panic. The whole command is compared with a simple model on generated files,
which have shuffled columns, dates, positions, bottle flags, disguised fill values and blank lines.
test/large.sh checks a million rows.
