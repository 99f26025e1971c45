# tidy-bottles

Research ships lower bottles to collect seawater at different depths, and share the results as
WHP-Exchange bottle files. This command turns one of those files into a CSV table with one row for
each measurement, carrying its sample's identity, its unit and its quality flag. It can also screen
out the readings that shouldn't be trusted, pick the parameters that you want, and round the values.

## Making a table
Here is a small bottle file, examples/demo_hy1.csv. It has an opening stamp, a comment, the column
names, their units, two samples and an end marker.

```
BOTTLE,20270106DEMO
# A made-up cast. The flag columns are deliberately out of order.
EXPOCODE,STNNBR,CASTNO,SAMPNO,DATE,TIME,LATITUDE,LONGITUDE,CTDPRS,OXYGEN_FLAG_W,SALNTY,OXYGEN,SALNTY_FLAG_W
,,,,,,,,DBAR,,PSS-78,UMOL/KG,
99XX20260803,  1, 2,  1,20260803,0830, 63.3011, -20.0002, 1002.4,2,  34.9120,    271.3,3
99XX20260803,  1, 2,  2,20260803,0830, 63.3011, -20.0002,    5.1,9,  35.1400,-999.0000,2
END_DATA
```

A sample is identified by its cruise (EXPOCODE), its station or stop at sea (STNNBR), its cast or
lowering (CASTNO) and its number (SAMPNO). A *parameter* is something that was measured, which here
is pressure (CTDPRS), salinity (SALNTY) or oxygen. The value -999 means that a reading is missing.

A *flag* is a digit that says how far a reading can be trusted. For a water sample, 2 means
acceptable, 3 questionable, 4 bad, 6 the mean of repeated measurements, and 9 that no sample was
drawn. A flag's column is named after its parameter, so OXYGEN_FLAG_W has the flags for OXYGEN.

Build the program, and give it the file's name, or `-` to read standard input:

    stet build -o tmp/tidy-bottles
    tmp/tidy-bottles examples/demo_hy1.csv

```
cruise,station,cast,sample,section,date,time,latitude,longitude,bottle,parameter,value,unit,flag
99XX20260803,1,2,1,,20260803,0830,63.3011,-20.0002,,CTDPRS,1002.4,DBAR,
99XX20260803,1,2,1,,20260803,0830,63.3011,-20.0002,,SALNTY,34.9120,PSS-78,3
99XX20260803,1,2,1,,20260803,0830,63.3011,-20.0002,,OXYGEN,271.3,UMOL/KG,2
99XX20260803,1,2,2,,20260803,0830,63.3011,-20.0002,,CTDPRS,5.1,DBAR,
99XX20260803,1,2,2,,20260803,0830,63.3011,-20.0002,,SALNTY,35.1400,PSS-78,2
99XX20260803,1,2,2,,20260803,0830,63.3011,-20.0002,,OXYGEN,,UMOL/KG,9
```

- The first ten columns describe the sample. They are the file's four identity columns, which are
  required, and its SECT_ID, DATE, TIME, LATITUDE, LONGITUDE and BTLNBR, which aren't.
- Every other column of the file is a measurement or a flag. If one of the ten has a flag, as BTLNBR
  often does, it also gets a row of its own.
- Rows come in the file's order, and values keep the file's digits, unless `--decimals` rounds them.
- A missing value (-999, -999.0000 and so on) is an empty cell. Its row and its flag stay.

A 100 MB cruise, which gives 7 million rows, takes a little under 2 seconds and about 1 GB of
memory. Screening it takes about 2.5 seconds, or 3 if it's rounded too. A file of twice the size
takes about twice the time and memory.

## Screening and picking rows
The plain table has every reading, even those that are flagged as bad. `--screen` prints only the
rows that pass, and then says on standard error how many it left out, and why.

    tmp/tidy-bottles --screen --only OXYGEN,SALNTY examples/demo_hy1.csv

```
cruise,station,cast,sample,section,date,time,latitude,longitude,bottle,parameter,value,unit,flag,pressure,pressure_unit,pressure_flag,bottle_flag
99XX20260803,1,2,1,,20260803,0830,63.3011,-20.0002,,OXYGEN,271.3,UMOL/KG,2,1002.4,DBAR,,
99XX20260803,1,2,2,,20260803,0830,63.3011,-20.0002,,SALNTY,35.1400,PSS-78,2,5.1,DBAR,,
tidy-bottles: kept 2 of 4 rows; missing 1, flag 1, bottle 0, pressure 0
```

Each row gains its sample's CTDPRS, that column's unit, CTDPRS_FLAG_W and BTLNBR_FLAG_W, which are
empty where missing or absent. The last is the bottle's flag, which reports trouble such as a leak.
A file needs a CTDPRS column to be screened.

A row is left out for the first of these reasons that applies, whichever parameters are picked:
1. `missing`: its value is missing, whatever its flag.
2. `flag`: its own flag is missing or isn't accepted. A parameter with no flag column passes.
3. `bottle`: its sample's BTLNBR_FLAG_W is 3, 4, 6, 7, 8 or 9, whatever `--flags` says. DEPTH,
   REFTMP and names that start with CTD are exempt, since they come from instruments and not from
   the bottle's water. That list is the limit, so no other instrument's reading is exempt.
4. `pressure`: its sample's CTDPRS would itself be left out for reason 1 or 2.

**An uncertainty with no flag column may stay when its reading is screened out.** If a DELC14 is
flagged 4, it goes, but its C14ERR is judged by itself.

- `--flags 2,3,6`, with `--screen`, replaces the accepted flags, which are otherwise 2 and 6.
- `--left-out`, with `--screen`, prints the rows that fail instead, with a last column, `reason`.
- `--only OXYGEN,NITRAT` keeps and counts just those parameters' rows, with or without `--screen`.
  Names are whole names, in either case.

## Rounding
`--decimals N`, where N is one digit, rounds each row's `value`, and under `--screen` its `pressure`
too. It works with all the other options, and never changes the first ten columns.

    tmp/tidy-bottles --decimals 1 --only SALNTY examples/demo_hy1.csv

```
cruise,station,cast,sample,section,date,time,latitude,longitude,bottle,parameter,value,unit,flag
99XX20260803,1,2,1,,20260803,0830,63.3011,-20.0002,,SALNTY,34.9,PSS-78,3
99XX20260803,1,2,2,,20260803,0830,63.3011,-20.0002,,SALNTY,35.1,PSS-78,2
```

**One `--decimals` serves every parameter.** With 1 decimal, a CFC-11 of 0.032 becomes 0.0, and with
none, a BTL_LAT of 63.3011 becomes 63. Use `--only` to pick parameters that suit the same rounding.

## When something is wrong
A file is rejected if it repeats a sample, is cut short, or breaks another rule of the format. It
then gives no table, and the first fault found goes to standard error, as in
`line 6: duplicate sample on lines 4 and 6: cruise A, station 1, cast 1, sample 1`.

| Exit code | Meaning |
|-|-|
| 0 | The table was printed, even if screening kept nothing. |
| 1 | The file was rejected, or `--screen` found no CTDPRS column. |
| 2 | The command line is wrong, the file can't be read, or it lacks a parameter in `--only`. |
| 3 | The table couldn't be written. |
| 141 | The table's reader closed the pipe, as `head` does. There's no message. |

## Rare cases
NOTES.md has the finer rules that aren't given here.

### Flag columns that look wrong
- A name that has the word FLAG, FLAGS or FLAGW, and doesn't end in `_FLAG_W`, rejects the file. Its
  words are its runs of the letters A to Z, in either case, so `DINOFLAG` and `HET_FLAGELLATES` are
  measurements. That's the limit: `OXYGEN_QC` is a measurement too, and never oxygen's flag.
- A unit under a flag column rejects the file. Spaces alone count as blank.

### Added samples, joined files and line ends
- A line below END_DATA that looks like a sample rejects the file. A leading `#` sets it aside.
- So does a line there that has all of EXPOCODE, STNNBR, CASTNO and SAMPNO, anywhere and in either
  case, once its NUL bytes are left out. It's taken for a second file, which may have semicolons,
  quotes or UTF-16. A leading `#` sets a note aside. That's the limit: a compressed second file
  isn't recognized. Nor is one in UTF-16 if a character with an LF byte, such as `上`, stands
  between those four names.
- Lines end in LF or CR LF. A carriage return rejects the file if its line has text, meaning any
  byte above a space, both before and after it, even in a comment or below END_DATA. Those at either
  end of a line, as in CR CR LF, are accepted.

### What counts as missing
A cell is missing if it's empty or is a number that equals -999, either as written or once:
- U+2010 to U+2015 and U+2212 are read as `-`;
- `D` and `d` are read as `E`;
- U+0000 to U+001F, U+007F, U+200B to U+200F, U+2060 and U+FEFF are left out, and then the spaces
  around it.

That goes for values, flags, dates, positions and identities, and it's the limit of what's
recognized. Every other cell is printed as written unless it's rounded, including `−1.80`,
`-9.98D+02`, and a -999 in any other disguise, such as full-width digits.

Screening doesn't check that a pressure is a number. One such as `NaN` or `n/a` isn't missing, so
its sample passes unless another reason applies, and it's printed as the pressure.

### Exactly how values are rounded
- A value is rounded if it's a plain decimal with more than N digits after its point. That's an
  optional `+` or `-`, any digits, a point, and then digits.
- It gets exactly N decimals, going by its written digits, and a tie goes away from zero. With 2
  decimals, `2.675` gives `2.68`, `-1.805` gives `-1.81`, and `9.996` gives `10.00`.
- It then has no `+` or needless leading zeros, at least one digit before its point, no `-` if it's
  zero, and no point if N is 0. With 1 decimal, `-.04` gives `0.0`, and `+007.25` gives `7.3`.
- Any other value is printed as written, such as `1.5E-03`, `n/a` or one with N decimals or fewer.
  A missing value stays empty.
- A reading that would round to -999, as `-999.04` does with 1 decimal, is also printed as written,
  so that it can't be taken for a missing one.

## What's omitted
- CTD files, the companion format for continuous sensor profiles, are rejected. So are other flag
  schemes (`_FLAG_I`, `_FLAG_U`), and one parameter that's given twice in different units.
- Names and units aren't checked against the official parameter list, and nothing is converted.
  Values, dates and positions aren't checked for their type or range.
- Without `--screen`, flags are passed on and not interpreted, so a reading that's flagged as bad is
  still printed.
- The stamp, the comments and any text after END_DATA aren't carried into the table.
- Cells aren't escaped for spreadsheets, which may run one that starts with `=` as a formula.

## What's proved
It's proved that each measurement comes out with its own flag and unit, that -999 is never printed
as a reading, and that a file which repeats a sample gives no table. So are the rules for screening
and rounding. The lists below say exactly what that covers.

These rules are proved for any input, from the bytes that are read to the bytes that are printed.
They share a limit: the data is the lines between the units and END_DATA. Below END_DATA, a sample
with a cell too many or too few, or an empty identity cell, passes for free text and isn't read. The
proofs take the libraries' word for trimming spaces, reading a float and quoting CSV. They cover
runs that finish, and don't rule out a panic or running out of memory.

**The table**
- When it reads a file and exits with 0, it has printed exactly the table. That's the headings, and
  then one row for each measurement on each line of data, in the file's order, less those that the
  options leave out. Each row has its own line's identity, date, time and position.
- A measurement's value and unit come from the column with its name, and its flag from the column
  with that name and `_FLAG_W`, in any column order. It has no flag if there's no such column.
- With no options, every cell of a sample that isn't missing is printed as written, apart from the
  spaces around it and any CSV quoting. The one exception is a file with no measurement column,
  which gives no rows.
- A column whose name has the word FLAG, FLAGS or FLAGW is never a measurement.
- Every unit in an accepted file stands under a measurement, and so is in that measurement's rows,
  unless it's under one of the first ten columns.
- A missing value, flag, date, time, position or pressure is printed as an empty cell.
- An empty cell is missing, and so is -999, bare or with a point and any number of zeros. Any other
  cell is missing exactly when it starts with a minus sign and the standard library reads it as
  -999. Each cell is tried as written, and with the changes under "What counts as missing".

**Which files are accepted**
- A file whose data repeats a cruise, station, cast and sample number is never accepted. In the last
  three, 007 counts as 7. If the file has no other fault, it's rejected as a duplicate, and the two
  lines that are found really do hold the same sample.
- Any other file is accepted exactly when it keeps the format's rules, as given above and in
  NOTES.md, so one without END_DATA never is.
- A rejected file exits with 1, and prints nothing on standard output.
- An accepted file exits with 0, but for three cases. It exits with 1 if `--screen` finds no CTDPRS
  column, or else with 2 if `--only` names a parameter that it lacks, and neither prints a table. It
  exits with 3 if writing fails, which may leave part of a table. None of the three prints counts.
- In an accepted file, every line with a cell for each column and no empty identity cell is read as
  a sample, unless it starts with `#` and is above the names or below END_DATA. The stamp, the names
  and END_DATA themselves don't count.
- A file is rejected for its line ends exactly when it has a carriage return and no line feed, or a
  carriage return with text on both sides in one line.
- Two files that are each accepted alone are rejected when they're joined, with or without a line
  break. They still are if the second is cut short or damaged, as long as it has a line with the
  four identity names and no leading `#`, below its first line that isn't blank. That doesn't cover
  a first file that would be rejected alone.
- If an accepted file's line feeds are turned into carriage returns, it's rejected, whatever is
  joined before or after it.

**Screening**
- A row is screened out exactly when one of the four reasons applies, and is given the first. So a
  kept row has a value and a pressure, an accepted flag for each that has a flag column, and no
  trouble with its bottle unless it's exempt. Neither the value nor the pressure need be a number.
- With the other options the same, each row of the unscreened table comes out once, with the same
  cells, under `--screen` or under `--screen --left-out`. Both runs work out the same counts, which
  match the rows in the two tables.
- A row's pressure, the pressure's unit and flag, and the bottle's flag are its own sample's.

**Rounding**
- Under `--decimals N`, each value and pressure is rounded and spelled as given above, however many
  digits it has.
- Rounding never gives -999, because each result is checked as the program runs. If it would count
  as missing, the reading is printed as written.
- A cell that rounding changes is a value or a pressure, and is within half a unit in the Nth
  decimal place of the file's. The same rows come out, in the same order, with the same reasons and
  counts.

## What's only tested
Tests check the following, but no proof does.
- The program opens the file that the command line names, and notices when output is lost.
- It reads the command line rightly, including the lists of `--flags` and `--only`, and the accepted
  flags are otherwise 2 and 6.
- It exits with 2 for a wrong command line or an unreadable file.
- Its messages are right, including the line of counts, how a duplicate's two line numbers are
  written, and which line and fault any other rejection names.
- -9.99E+02 and -9.99D+02 count as missing. Other negative numbers, such as -1.80, don't, whether as
  written or once they're rounded.
- Two whole files are rejected when they're joined, in either order, if one or both were saved with
  semicolons, tabs, quotes or UTF-16.
- Damaged input causes no panic.

The whole command is compared with a simple model on generated files, which have shuffled columns,
dates, positions, bottle flags, disguised fill values and blank lines. So are screening and
rounding, with generated options. test/large.sh, test/large_screen.sh and test/large_decimals.sh
each check a million rows.

## Working on the program
Run `stet prove --thorough` for the proofs, and `stet test --thorough --scripts` for the tests.

The claims are written in the terms of src/layout.stet, `columns.are_usable`, `columns.is_measured`,
`cells.is_absent`, `screen.reason_for`, `rounding.reading_for` and `tidy.table_for`, so those are
what to review. src/promises.stet and the three files src/*_promises.stet check them against the
harms that matter, and pick a row's cells by the names in src/position.stet.

Each module's tests are beside it. Those of the whole command, including the models, are in
src/main.tests and src/command/. The helpers that make their inputs are in src/bottle_files.tests.
