# tidy-bottles

Turns a WHP-Exchange ocean bottle file into a CSV table with one row for each measurement, carrying
its sample's identity, its unit and its quality flag.

    stet build -o tmp/tidy-bottles
    tmp/tidy-bottles examples/demo_hy1.csv      # or - for standard input

```
cruise,station,cast,sample,section,date,time,latitude,longitude,bottle,parameter,value,unit,flag
99XX20260803,1,2,1,,20260803,0830,63.3011,-20.0002,,CTDPRS,1002.4,DBAR,
99XX20260803,1,2,1,,20260803,0830,63.3011,-20.0002,,SALNTY,34.9120,PSS-78,3
99XX20260803,1,2,1,,20260803,0830,63.3011,-20.0002,,OXYGEN,271.3,UMOL/KG,2
99XX20260803,1,2,2,,20260803,0830,63.3011,-20.0002,,CTDPRS,5.1,DBAR,
99XX20260803,1,2,2,,20260803,0830,63.3011,-20.0002,,SALNTY,35.1400,PSS-78,2
99XX20260803,1,2,2,,20260803,0830,63.3011,-20.0002,,OXYGEN,,UMOL/KG,9
```

- The first ten columns are the file's EXPOCODE, STNNBR, CASTNO and SAMPNO, which are required, and
  its SECT_ID, DATE, TIME, LATITUDE, LONGITUDE and BTLNBR, which aren't. Every other column is a
  measurement or a `_FLAG_W` flag. If one of the ten has a flag, as BTLNBR often does, it also gets
  a row of its own.
- Rows come in the file's order, and values keep the file's digits.
- A missing value (-999, -999.0000 and so on) is an empty cell. Its row and its flag stay.
- A rejected file prints no table, and its first fault found goes to standard error, as in
  `line 6: duplicate sample on lines 4 and 6: cruise A, station 1, cast 1, sample 1`.

It exits with 0 on success, 1 for a rejected file, 2 for a wrong command line or an unreadable file,
and 3 if the table couldn't be written. A 200 MB file takes about 4 seconds and 2 GB of memory.

## What's omitted
- CTD files, the companion format for continuous sensor profiles, are rejected. So are other flag
  schemes (`_FLAG_I`, `_FLAG_U`), and one parameter that's given twice in different units.
- Names and units aren't checked against the official parameter list, and nothing is converted.
  Values, dates and positions aren't checked for their type or range.
- Flags are passed on and not interpreted, so a reading that's flagged as bad is still printed.
- The stamp, the comments and any text after END_DATA aren't carried into the table.
- Cells aren't escaped for spreadsheets, which may run one that starts with `=` as a formula.

## What's proved, and what's tested
Proved, of the functions that work on cells once a line has been split:
- A measurement's value and unit come from the column with its name, and its flag from the column
  named after it, in any column order. It has no flag if there's no such column.
- Each measurement column is selected once, and a flag column never is.
- A cell of -999, bare or with a point and any number of zeros, never becomes a value. A cell that
  isn't empty and doesn't start with a minus sign is kept as written.
- No two accepted samples have the same identity. A sample is refused as a duplicate exactly when
  an earlier one has its identity, and the refusal holds the line numbers of those two.
- The table isn't begun until the whole file has been read and accepted.

Only tested: finding, numbering and splitting lines, telling from a column's name whether it's a
measurement, taking a sample's identity from its cells, keeping negative readings, other spellings
of -999 such as -9.99E+02, the other rejections, the messages, and writing the rows as CSV. The
whole command is compared with a simple model on generated files with shuffled columns, and
test/large.sh checks a million rows.
