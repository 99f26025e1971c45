# Notes

## Open questions
- **Are stations `007` and `7` the same?** Taken as yes, and likewise for casts and sample numbers
  that are all digits, since most programs that read the table would merge them. Anything else,
  including the cruise, is compared as written, so `7A` isn't `7a` and `1.0` isn't `1`.
- **Does a missing measurement get a row?** Taken as yes, with an empty value, because its flag
  says why it's missing.
- **Are date, time and position measurements?** Taken as no. They describe the sample, and are
  repeated on each of its rows.

## Rules that must always hold
1. A measurement carries its own flag and unit, and never another's, whatever the column order.
2. -999 never comes out as a reading, however many decimal places it has.
3. Every real reading comes out once, with the digits that the file gave it, under its own sample.
4. A file that repeats a cruise, station, cast and sample number is rejected with both lines named,
   and samples that differ in any of the four are never called duplicates.
5. A file that's rejected or cut short gives no table at all, so a part can't pass for the whole.
