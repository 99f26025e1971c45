// The harms that the program must never do, worded without looking at how it works. Those about
// joined files, screening and rounding have files of their own.
import ./cells { cells_of, is_absent }
import ./columns { cell_under, measured_names }
import ./exchange { Rejection }
import ./layout { filled_line, filled_lines, line_at }
import ./position
import ./samples { unpadded }
import ./tidy { cells_for }
import ./view { View }

// Only the parameter's name and its unit are left out here, since they don't come from a sample.
pub proof fn the_fill_value_is_never_printed(
  view: View,
  name: Text,
  names: [Text],
  units: [Text],
  row: [Text],
) {
  claim every at, cell in cells_for(view, name, names, units, row) {
    if at != position.parameter and at != position.unit {
      cell == "" or not (cells.is_written_fill(cell.bytes) or is_absent(cell))
    }
  }
}

// Every reading, flag, date and position of a sample is in one of its rows, if it has any rows.
// It's there as written, unless it's the row's value and --decimals has rounded it.
pub proof fn no_cell_is_lost(view: View, names: [Text], units: [Text], row: [Text], column: Int) {
  require columns.are_usable(names) and measured_names(names).size > 0
  require row.size == names.size and 0 <= column < row.size and not is_absent(row[column])
  claim any name in measured_names(names) {
    line = cells_for(view, name, names, units, row)
    line.has(row[column])
      or (view.decimals is not none and line[position.value] == view.reading_for(row[column]))
  }

  name = names[column]
  prove cell_under(name, names, row) == row[column]
  if columns.is_measured(name, names) {
    // A reading is the value in its own row.
    prove cells_for(view, name, names, units, row)[position.value] == view.reading_for(row[column])
  } else if name.ends_with("_FLAG_W") {
    // A flag is in the row of the column that it's named after.
    if names.first_where(other => name == other + "_FLAG_W" and not other.ends_with("_FLAG_W"))
        is some(owner) {
      prove measured_names(names).has(owner)
      prove cells_for(view, owner, names, units, row)[position.flag] == row[column]
    }
  } else {
    // Anything else is about the sample, and so is in every row, including the first.
    line = cells_for(view, measured_names(names)[0], names, units, row)
    cell = row[column]
    prove if name == "LONGITUDE" { line[position.longitude] == cell }
    prove if name == "BTLNBR" { line[position.bottle] == cell }
  }
}

// Every unit in a file is in its own column's rows, unless it's that of a date, a position or the
// like, which may have no rows.
pub proof fn no_unit_is_lost(view: View, input: [u8], row: [Text], column: Int) {
  spec names = layout.names_of(input)
  spec units = layout.units_of(input)

  require exchange.read(input) succeeds and 0 <= column < units.size and units[column] != ""

  claim measured_names(names).has(names[column]) or columns.context_names.has(names[column])
  claim cells_for(view, names[column], names, units, row)[position.unit] == units[column]

  prove layout.is_units_row(filled_line(input, layout.names_index(input) + 1), names)
  prove cell_under(names[column], names, units) == units[column]
}

// No column that's called a flag gets rows in the table.
pub proof fn a_flag_is_never_a_measurement(input: [u8]) {
  require exchange.read(input) succeeds
  claim every name in measured_names(layout.names_of(input)) { not columns.speaks_of_flag(name) }
}

// In a file that's accepted, any line that looks like a sample is read as one, unless it's part of
// the file's frame, or has been set aside with # above the names or below END_DATA.
pub proof fn no_sample_is_left_out(input: [u8], index: Int) {
  require exchange.read(input) succeeds and 0 <= index < filled_lines(input).size
  require layout.looks_like_sample(filled_line(input, index), layout.names_of(input))

  spec names_at = layout.names_index(input)
  spec end_at = layout.end_index(input)
  claim layout.sample_lines(input).has(filled_lines(input)[index])
    or (index == 0 or index == names_at or index == end_at)
    or (filled_line(input, index).starts_with("#") and (index < names_at or index > end_at))

  line = filled_line(input, index)
  if index == names_at + 1 {
    prove not layout.is_units_row(line, layout.names_of(input))
  } else if index > end_at {
    prove layout.may_follow(line, filled_line(input, index - 1), layout.names_of(input))
  }
}

// These are two lines of data with the same cruise, station, cast and sample number.
spec fn is_repeat(input: [u8], first: Int, second: Int) -> Bool {
  (names, numbers) = (layout.names_of(input), layout.sample_lines(input))
  (one, other) = (cells_of(line_at(input, first)), cells_of(line_at(input, second)))
  first < second
    and numbers.has(first)
    and numbers.has(second)
    and cell_under("EXPOCODE", names, one) == cell_under("EXPOCODE", names, other)
    and unpadded(cell_under("STNNBR", names, one)) == unpadded(cell_under("STNNBR", names, other))
    and unpadded(cell_under("CASTNO", names, one)) == unpadded(cell_under("CASTNO", names, other))
    and unpadded(cell_under("SAMPNO", names, one)) == unpadded(cell_under("SAMPNO", names, other))
}

pub proof fn a_repeat_is_never_accepted(input: [u8], first: Int, second: Int) {
  require is_repeat(input, first, second)
  claim not exchange.read(input) succeeds

  if exchange.read(input) returns file {
    numbers = layout.sample_lines(input)
    if numbers.find(first) is some(one) and numbers.find(second) is some(other) {
      // The claim on Samples rules this out.
      prove file.samples.all[one].identity == file.samples.all[other].identity
    }
  }
}

pub proof fn only_a_repeat_is_called_one(input: [u8]) {
  claim if exchange.read(input) fails Rejection { problem: :duplicate(found), .. } {
    is_repeat(input, found.first_line, found.second_line)
  }
}
