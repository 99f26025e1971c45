# tidy-bottles

Turns a WHP-Exchange ocean bottle file into a CSV table with one row for each measurement, carrying
its sample's identity, its unit and its quality flag.

    stet build -o tmp/tidy-bottles
    tmp/tidy-bottles examples/demo_hy1.csv      # or - for standard input

```
cruise,station,cast,sample,section,date,time,latitude,longitude,bottle,parameter,value,unit,flag
99XX20260803,1,2,1,,20260803,0830,63.3011,-20.0002,,CTDPRS,1002.4,DBAR,
99XX20260803,1,2,1,,20260803,0830,63.3011,-20.0002,,SALNTY,34.9120,PSS-78,3
99XX20260803,1,2,1,,20260803,0830,63.3011,-20.0002,,OXYGEN,271.3,UMOL/KG,2
99XX20260803,1,2,2,,20260803,0830,63.3011,-20.0002,,CTDPRS,5.1,DBAR,
99XX20260803,1,2,2,,20260803,0830,63.3011,-20.0002,,SALNTY,35.1400,PSS-78,2
99XX20260803,1,2,2,,20260803,0830,63.3011,-20.0002,,OXYGEN,,UMOL/KG,9
```

- The first ten columns are the file's EXPOCODE, STNNBR, CASTNO and SAMPNO, which are required, and
  its SECT_ID, DATE, TIME, LATITUDE, LONGITUDE and BTLNBR, which aren't. Every other column is a
  measurement or a `_FLAG_W` flag. If one of the ten has a flag, as BTLNBR often does, it also gets
  a row of its own.
- A name that has the word FLAG, FLAGS or FLAGW, and doesn't end in `_FLAG_W`, rejects the file. Its
  words are its runs of the letters A to Z, in either case, so `DINOFLAG` and `HET_FLAGELLATES` are
  measurements. That's the limit: `OXYGEN_QC` is a measurement too, and never oxygen's flag.
- A unit under a flag column rejects the file. Spaces alone count as blank.
- Rows come in the file's order, and values keep the file's digits, unless `--decimals` rounds them.
- A missing value (-999, -999.0000 and so on) is an empty cell. Its row and its flag stay.
- A line below END_DATA that looks like a sample rejects the file. A leading `#` sets it aside.
- So does a line there that has all of EXPOCODE, STNNBR, CASTNO and SAMPNO, anywhere and in either
  case, once its NUL bytes are left out. It's taken for a second file, which may have semicolons,
  quotes or UTF-16. A leading `#` sets a note aside. That's the limit: a compressed second file
  isn't recognized. Nor is one in UTF-16 if a character with an LF byte, such as `上`, stands
  between those four names.
- Lines end in LF or CR LF. A carriage return rejects the file if its line has text, meaning any
  byte above a space, both before and after it, even in a comment or below END_DATA. Those at either
  end of a line, as in CR CR LF, are accepted.
- A rejected file prints no table, and its first fault found goes to standard error, as in
  `line 6: duplicate sample on lines 4 and 6: cruise A, station 1, cast 1, sample 1`.

It exits with 0 on success, 1 for a rejected file, 2 for a wrong command line or an unreadable file,
and 3 if the table couldn't be written. If its reader closes the pipe, as `head` does, it ends
quietly with 141. A 200 MB file takes about 5 seconds and 2 GB of memory, and a second more to
screen.

## Screening and picking rows
    tmp/tidy-bottles --screen --only OXYGEN examples/demo_hy1.csv

```
cruise,station,cast,sample,section,date,time,latitude,longitude,bottle,parameter,value,unit,flag,pressure,pressure_unit,pressure_flag,bottle_flag
99XX20260803,1,2,1,,20260803,0830,63.3011,-20.0002,,OXYGEN,271.3,UMOL/KG,2,1002.4,DBAR,,
tidy-bottles: kept 1 of 2 rows; missing 1, flag 0, bottle 0, pressure 0
```

- `--screen` prints only the rows that pass. Each gains its sample's CTDPRS, that column's unit,
  CTDPRS_FLAG_W and BTLNBR_FLAG_W, which are empty where missing or absent. The counts follow on
  standard error. It exits with 0 even if nothing is kept, and with 1 if there's no CTDPRS column.
- `--flags 2,3,6`, with `--screen`, replaces the accepted flags, which are otherwise 2 and 6.
- `--left-out`, with `--screen`, prints the rows that fail instead, with a last column, `reason`.
- `--only OXYGEN,NITRAT` keeps and counts just those parameters' rows, with or without `--screen`.
  Names are whole names, in either case. One that isn't a parameter of the file exits with 2.

A row is left out for the first of these reasons that applies, whichever parameters are picked:
1. `missing`: its value is missing, whatever its flag.
2. `flag`: its own flag is missing or isn't accepted. A parameter with no flag column passes.
3. `bottle`: its sample's BTLNBR_FLAG_W is 3, 4, 6, 7, 8 or 9, whatever `--flags` says. DEPTH,
   REFTMP and names that start with CTD are exempt, since they come from instruments and not from
   the bottle's water. That list is the limit, so no other instrument's reading is exempt.
4. `pressure`: its sample's CTDPRS would itself be left out for reason 1 or 2.

Screening doesn't check that a pressure is a number. One such as `NaN` or `n/a` isn't missing, so
its sample passes unless another reason applies, and it's printed as the pressure.

## Rounding
    tmp/tidy-bottles --decimals 1 examples/demo_hy1.csv

`--decimals N`, where N is one digit, rounds each row's `value`, and under `--screen` its `pressure`
too. It works with all the other options, and never changes the first ten columns.
- A value is rounded if it's a plain decimal with more than N digits after its point. That's an
  optional `+` or `-`, any digits, a point, and then digits.
- It gets exactly N decimals, going by its written digits, and a tie goes away from zero. With 2
  decimals, `2.675` gives `2.68`, `-1.805` gives `-1.81`, and `9.996` gives `10.00`.
- It then has no `+` or needless leading zeros, at least one digit before its point, no `-` if it's
  zero, and no point if N is 0. With 1 decimal, `-.04` gives `0.0`, and `+007.25` gives `7.3`.
- Any other value is printed as written, such as `1.5E-03`, `n/a` or one with N decimals or fewer.
  A missing value stays empty.
- A reading that would round to -999, as `-999.04` does with 1 decimal, is also printed as written,
  so that it can't be taken for a missing one.

## What counts as missing
A cell is missing if it's empty or is a number that equals -999, either as written or once:
- U+2010 to U+2015 and U+2212 are read as `-`;
- `D` and `d` are read as `E`;
- U+0000 to U+001F, U+007F, U+200B to U+200F, U+2060 and U+FEFF are left out, and then the spaces
  around it.

That goes for values, flags, dates, positions and identities, and it's the limit of what's
recognized. Every other cell is printed as written unless it's rounded, including `−1.80`,
`-9.98D+02`, and a -999 in any other disguise, such as full-width digits.

## What's omitted
- CTD files, the companion format for continuous sensor profiles, are rejected. So are other flag
  schemes (`_FLAG_I`, `_FLAG_U`), and one parameter that's given twice in different units.
- Names and units aren't checked against the official parameter list, and nothing is converted.
  Values, dates and positions aren't checked for their type or range.
- Without `--screen`, flags are passed on and not interpreted, so a reading that's flagged as bad is
  still printed.
- The stamp, the comments and any text after END_DATA aren't carried into the table.
- Cells aren't escaped for spreadsheets, which may run one that starts with `=` as a formula.

## What's proved, and what's tested
The rules below, as far as "Only tested", are proved for any input, from the bytes that are read to
the bytes that are printed. They share a limit: the data is the lines between the units and
END_DATA. Below END_DATA, a sample with a cell too many or too few, or an empty identity cell,
passes for free text and isn't read.

**The table**
- When it reads a file and exits with 0, it has printed exactly the table. That's the headings, and
  then one row for each measurement on each line of data, in the file's order, less those that the
  options leave out. Each row has its own line's identity, date, time and position.
- A measurement's value and unit come from the column with its name, and its flag from the column
  with that name and `_FLAG_W`, in any column order. It has no flag if there's no such column.
- With no options, every cell of a sample that isn't missing is printed as written, apart from the
  spaces around it and any CSV quoting. The one exception is a file with no measurement column,
  which gives no rows.
- A column whose name has the word FLAG, FLAGS or FLAGW is never a measurement.
- Every unit in an accepted file stands under a measurement, and so is in that measurement's rows,
  unless it's under one of the first ten columns.
- A missing value, flag, date, time, position or pressure is printed as an empty cell.
- An empty cell is missing, and so is -999, bare or with a point and any number of zeros. Any other
  cell is missing exactly when it starts with a minus sign and the standard library reads it as
  -999. Each cell is tried as written, and with the changes under "What counts as missing".

**Which files are accepted**
- A file whose data repeats a cruise, station, cast and sample number is never accepted. In the last
  three, 007 counts as 7. If the file has no other fault, it's rejected as a duplicate, and the two
  lines that are found really do hold the same sample.
- Any other file is accepted exactly when it keeps the format's rules, as given above and in
  NOTES.md, so one without END_DATA never is.
- A rejected file exits with 1, and prints nothing on standard output.
- An accepted file exits with 0, but for three cases. It exits with 1 if `--screen` finds no CTDPRS
  column, or else with 2 if `--only` names a parameter that it lacks, and neither prints a table. It
  exits with 3 if writing fails, which may leave part of a table. None of the three prints counts.
- In an accepted file, every line with a cell for each column and no empty identity cell is read as
  a sample, unless it starts with `#` and is above the names or below END_DATA. The stamp, the names
  and END_DATA themselves don't count.
- A file is rejected for its line ends exactly when it has a carriage return and no line feed, or a
  carriage return with text on both sides in one line.
- Two files that are each accepted alone are rejected when they're joined, with or without a line
  break. They still are if the second is cut short or damaged after its row of column names. It's
  enough that one of its lines has the four identity names and no leading `#`, other than the first
  that isn't blank. That doesn't cover a first file that would be rejected alone.
- If an accepted file's line feeds are turned into carriage returns, it's rejected, whatever is
  joined before or after it.

**Screening**
- A row is screened out exactly when one of the four reasons applies, and is given the first. So a
  kept row has a value and a pressure, an accepted flag for each that has a flag column, and no
  trouble with its bottle unless it's exempt. Neither the value nor the pressure need be a number.
- With the other options the same, each row of the unscreened table comes out once, with the same
  cells, under `--screen` or under `--screen --left-out`. Both runs work out the same counts, which
  match the rows in the two tables.
- A row's pressure, the pressure's unit and flag, and the bottle's flag are its own sample's.

**Rounding**
- Under `--decimals N`, each value and pressure is rounded and spelled as given above, however many
  digits it has.
- Rounding never gives -999, because each result is checked as the program runs. If it would count
  as missing, the reading is printed as written.
- A cell that rounding changes is a value or a pressure, and is within half a unit in the Nth
  decimal place of the file's. The same rows come out, in the same order, with the same reasons and
  counts.

The claims are written in the terms of src/layout.stet, `columns.are_usable`, `columns.is_measured`,
`cells.is_absent`, `screen.reason_for`, `rounding.reading_for` and `tidy.table_for`, so those are
what to review. src/promises.stet, src/screen_promises.stet and src/rounding_promises.stet check
them against the harms that matter. The proofs take the libraries' word for trimming spaces, reading
a float and quoting CSV. They cover runs that finish, and don't rule out a panic or running out of
memory.

**Only tested**
- Opening the file that the command line names, and noticing that output was lost.
- Reading the command line, including the lists of `--flags` and `--only`, and that the accepted
  flags are otherwise 2 and 6.
- Exit code 2 for a wrong command line or an unreadable file.
- The messages, including the line of counts, how a duplicate's two line numbers are written, and
  which line and fault any other rejection names.
- That -9.99E+02 and -9.99D+02 count as missing, and that other negative numbers, such as -1.80,
  don't, whether as written or once they're rounded.
- That two whole files are rejected when they're joined, in either order, if one or both were saved
  with semicolons, tabs, quotes or UTF-16.
- That damaged input causes no panic.

The whole command is compared with a simple model on generated files, which have shuffled columns,
dates, positions, bottle flags, disguised fill values and blank lines. So are screening and
rounding, with generated options. test/large.sh, test/large_screen.sh and test/large_decimals.sh
each check a million rows.
