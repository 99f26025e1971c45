// The tidy table, which has one row for each measurement of each sample.
import csv
import io
import system
import ./cells
import ./columns { Columns, Measured, cell_under }
import ./exchange { BottleFile }
import ./screen { Reason }
import ./view { View }

// The first headings stand for columns.identity_names and columns.context_names, in that order.
fn headings(view: View) -> Text {
  claim result == headings_for(view)

  var line = "cruise,station,cast,sample,section,date,time,latitude,longitude,bottle,"
    + "parameter,value,unit,flag"
  if view.screen is not none { line += ",pressure,pressure_unit,pressure_flag,bottle_flag" }
  if view.shows_left_out() { line += ",reason" }
  line + "\n"
}

// The whole table, for a file with these names, units and rows of data. It has a line for each
// column of each row that the view prints, in the file's order.
pub spec fn table_for(view: View, names: [Text], units: [Text], rows: [List<Text>]) -> [u8] {
  headings_for(view) + rows.flat_map(row => lines_for(view, names, units, row))
}

spec fn headings_for(view: View) -> [u8] {
  opaque
  "cruise,station,cast,sample,section,date,time,latitude,longitude,bottle,parameter,value,unit,flag"
    + (if view.screen is none { "" } else { ",pressure,pressure_unit,pressure_flag,bottle_flag" })
    + (if view.shows_left_out() { ",reason" } else { "" })
    + "\n"
}

spec fn lines_for(view: View, names: [Text], units: [Text], row: [Text]) -> [u8] {
  opaque
  view.printed_names(names, row).flat_map(name => line_for(view, name, names, units, row))
}

spec fn line_for(view: View, name: Text, names: [Text], units: [Text], row: [Text]) -> [u8] {
  opaque
  line = row_for(view, name, names, units, row)
  csv.format_row(line, line.size, ',') + "\n"
}

pub spec fn row_for(view: View, name: Text, names: [Text], units: [Text], row: [Text]) -> [Text] {
  cells_for(view, name, names, units, row)
    + about_screening(view, names, units, row)
    + word_for(view.reason_for(name, names, row))
}

pub spec fn word_for(reason: Reason?) -> [Text] {
  match reason {
    none => []
    some(:missing) => ["missing"]
    some(:flag) => ["flag"]
    some(:bottle) => ["bottle"]
    some(:pressure) => ["pressure"]
  }
}

spec fn about_screening(view: View, names: [Text], units: [Text], row: [Text]) -> [Text] {
  if view.screen is none { return [] }
  [
    view.reading_for(shown("CTDPRS", names, row)),
    cell_under("CTDPRS", names, units),
    shown("CTDPRS_FLAG_W", names, row),
    shown("BTLNBR_FLAG_W", names, row),
  ]
}

pub spec fn cells_for(view: View, name: Text, names: [Text], units: [Text], row: [Text]) -> [Text] {
  claim result.size == 14

  about_sample(names, row) + about_measurement(view, name, names, units, row)
}

// The value and the unit come from the column with the measurement's name, and the flag from the
// column that's named after that. The flag is empty if there's no such column.
spec fn about_measurement(
  view: View,
  name: Text,
  names: [Text],
  units: [Text],
  row: [Text],
) -> [Text] {
  [
    name,
    view.reading_for(shown(name, names, row)),
    cell_under(name, names, units),
    shown(name + "_FLAG_W", names, row),
  ]
}

spec fn about_sample(names: [Text], row: [Text]) -> [Text] {
  [
    shown("EXPOCODE", names, row),
    shown("STNNBR", names, row),
    shown("CASTNO", names, row),
    shown("SAMPNO", names, row),
    shown("SECT_ID", names, row),
    shown("DATE", names, row),
    shown("TIME", names, row),
    shown("LATITUDE", names, row),
    shown("LONGITUDE", names, row),
    shown("BTLNBR", names, row),
  ]
}

// The row's cell under this name, as the file wrote it, or an empty one if it's missing.
spec fn shown(name: [u8], names: [Text], row: [Text]) -> Text {
  cell = cell_under(name, names, row)
  if cells.is_absent(cell) { "" } else { cell }
}

// Returns the cells that begin each of a sample's rows.
fn leading_cells(header: Columns, row: [Text]) -> List<Text> {
  claim result == about_sample(header.names, row)

  (columns.identity_names + columns.context_names).map(name => shown_under(header, row, name))
}

fn shown_under(header: Columns, row: [Text], name: Str) -> Text {
  claim result == shown(name, header.names, row)

  shown_at(row, header.find(name))
}

// A cell is printed empty if it's missing, or if the file has no such column.
fn shown_at(row: [Text], column: Size?) -> Text {
  at = column else return ""
  cells.reading(row[at]) else ""
}

fn add_measurement(
  edit line: List<Text>,
  view: View,
  header: Columns,
  pair: Measured,
  units: [Text],
  row: [Text],
) {
  require units.size == header.names.size and row.size == header.names.size
  proved require header.is_paired(pair)
  claim line == old line + about_measurement(view, header.name_of(pair), header.names, units, row)

  prove if pair.flag is some(at) { header.names[at] == header.names[pair.column] + "_FLAG_W" }
  line.push(header.names[pair.column])
  line.push(view.round_reading(shown_at(row, pair.column)))
  line.push(units[pair.column])
  line.push(shown_at(row, pair.flag))
}

// Returns the cells that --screen adds to each of a sample's rows.
fn screening_cells(view: View, header: Columns, units: [Text], row: [Text]) -> List<Text> {
  claim result == about_screening(view, header.names, units, row)

  if view.screen is none { return [] }
  [
    view.round_reading(shown_under(header, row, "CTDPRS")),
    units[screen.pressure_in(header).column],
    shown_under(header, row, "CTDPRS_FLAG_W"),
    shown_under(header, row, "BTLNBR_FLAG_W"),
  ]
}

// Prints a line at a time, since even one sample's lines can be much larger than the file.
fn print_sample(view: View, header: Columns, picked: [Measured], units: [Text], row: [Text]) {
  proved require not view.lacks_pressure(header.names)
  proved require every pair in picked { header.is_paired(pair) }
  proved require picked.map(pair => header.name_of(pair)) == view.picked_names(header.names)
  claim io.printed() == lines_for(view, header.names, units, row)

  var text = "", line = leading_cells(header, row)
  shared_size = line.size
  ending = screening_cells(view, header, units, row)
  reasons = view.reasons(header, picked, row)
  for done, pair in picked {
    invariant line.size >= shared_size and line[..shared_size] == about_sample(header.names, row)
    invariant io.printed()
      == view.picked_names(header.names)[..done]
        .filter(name => view.prints(name, header.names, row))
        .flat_map(name => line_for(view, name, header.names, units, row))

    is_left_out = reasons[done] is not none
    if is_left_out != view.shows_left_out() { continue }
    line.truncate(shared_size)
    add_measurement(edit line, view, header, pair, units, row)
    line.extend(ending)
    if reasons[done] is some(reason) { line.push(reason.name) }
    prove view.picked_names(header.names)[done] == header.names[pair.column]
    prove line == row_for(view, header.names[pair.column], header.names, units, row)
    text.clear()
    csv.add_exact_row(edit text, line, ',', line_ending: :lf)
    Stdout.write(text)
  }
}

// Prints the table as CSV. The output is buffered, and the caller has to check that none was lost.
pub fn print(view: View, file: BottleFile) {
  proved require not view.lacks_pressure(file.columns.names)
  claim io.printed()
    == table_for(view, file.columns.names, file.units, file.samples.all.map(sample => sample.cells))

  Stdout.write(headings(view))
  picked = view.picked(file.columns)
  for sample in file.samples.all {
    print_sample(view, file.columns, picked, file.units, sample.cells)
  }
}
