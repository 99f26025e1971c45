// The tidy table, which has one row for each measurement of each sample.
import csv
import ./cells
import ./columns { Columns, Measured }
import ./exchange { BottleFile }

// The value or the flag is none if it's missing.
data Measurement { parameter: Text, value: Text?, unit: Text, flag: Text? }

// The value and the unit come from the column with the measurement's name, and the flag from the
// column that's named after that. There's no flag if there's no such column.
spec fn is_faithful(found: Measurement, names: [Text], units: [Text], row: [Text]) -> Bool {
  units.size == names.size
    and row.size == names.size
    and (any name in names { name == found.parameter })
    and (found.flag is none or any name in names { name == found.parameter + "_FLAG_W" })
    and every at, name in names {
      (if name == found.parameter { found.unit == units[at] and stands_for(found.value, row[at]) })
        and (if name == found.parameter + "_FLAG_W" { stands_for(found.flag, row[at]) })
    }
}

spec fn stands_for(output: Text?, cell: Str) -> Bool {
  if cells.is_missing(cell) { output is none } else { output == cell }
}

fn measurement(header: Columns, pair: Measured, units: [Text], row: [Text]) -> Measurement {
  require units.size == header.names.size and row.size == header.names.size
  proved require header.is_paired(pair)
  claim result.parameter == header.names[pair.column]
  claim is_faithful(result, header.names, units, row)
  claim if result.value is some(value) { not cells.is_written_fill(value.bytes) }

  prove if pair.flag is some(at) { header.names[at] == header.names[pair.column] + "_FLAG_W" }
  Measurement {
    parameter: header.names[pair.column],
    value: cells.reading(row[pair.column]),
    unit: units[pair.column],
    flag: if pair.flag is some(at) { cells.reading(row[at]) } else { none },
  }
}

// The first headings stand for columns.identity_names and columns.context_names, in that order.
const headings = "cruise,station,cast,sample,section,date,time,latitude,longitude,bottle,"
  + "parameter,value,unit,flag\n"

// Returns the cells that begin each of a sample's rows.
fn sample_cells(header: Columns, row: [Text]) -> List<Text> {
  (columns.identity_names + columns.context_names).map(name => {
    at = header.find(name) else return ""
    cells.reading(row[at]) else ""
  })
}

// Passes the table to `add` as CSV, a sample at a time, since it's much larger than the file.
pub fn write<E>(file: BottleFile, add: fn([u8]) fails E) {
  add(headings)
  measured = file.columns.measured()
  var out = csv.Writer.for_programs(',', line_ending: :lf)
  for sample in file.samples.all {
    about_sample = sample_cells(file.columns, sample.cells)
    for pair in measured {
      found = measurement(file.columns, pair, file.units, sample.cells)
      for cell in about_sample { out.write_cell(cell) }
      out.write_cell(found.parameter)
      out.write_cell(found.value else "")
      out.write_cell(found.unit)
      out.write_cell(found.flag else "")
      out.end_row()
    }

    add(out.take_text())
  }
}
