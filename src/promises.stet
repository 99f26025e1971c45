// The harms that the program must never do, worded without looking at how it works.
import ./cells { cells_of, is_absent }
import ./columns { cell_under, measured_names }
import ./exchange { Rejection }
import ./layout { filled_line, filled_lines, line_at }
import ./samples { unpadded }
import ./tidy { cells_for }

// Only the parameter's name and its unit are left out here, since they don't come from a sample.
pub proof fn the_fill_value_is_never_printed(
  name: Text,
  names: [Text],
  units: [Text],
  row: [Text],
) {
  claim every at, cell in cells_for(name, names, units, row) {
    if at != 10 and at != 12 {
      cell == "" or not (cells.is_written_fill(cell.bytes) or is_absent(cell))
    }
  }
}

// Every reading, flag, date and position of a sample is in one of its rows, if it has any rows.
pub proof fn no_cell_is_lost(names: [Text], units: [Text], row: [Text], column: Int) {
  require columns.are_usable(names) and measured_names(names).size > 0
  require row.size == names.size and 0 <= column < row.size and not is_absent(row[column])
  claim any name in measured_names(names) { cells_for(name, names, units, row).has(row[column]) }

  name = names[column]
  prove every at in 0..column { names[..column][at] != name }
  prove cell_under(name, names, row) == row[column]
  if columns.is_measured(name, names) {
    prove measured_names(names).has(name) and cells_for(name, names, units, row)[11] == row[column]
  } else if name.ends_with("_FLAG_W") {
    prove any owner in names { name == owner + "_FLAG_W" and not owner.ends_with("_FLAG_W") }
    if names.first_where(other => name == other + "_FLAG_W" and not other.ends_with("_FLAG_W"))
        is some(owner) {
      prove columns.is_measured(owner, names)
      prove measured_names(names).has(owner)
      prove cells_for(owner, names, units, row)[13] == row[column]
      prove cells_for(owner, names, units, row).has(row[column])
    }
  } else {
    line = cells_for(measured_names(names)[0], names, units, row)
    cell = row[column]
    prove if name == "EXPOCODE" { line[0] == cell }
    prove if name == "STNNBR" { line[1] == cell }
    prove if name == "CASTNO" { line[2] == cell }
    prove if name == "SAMPNO" { line[3] == cell }
    prove if name == "SECT_ID" { line[4] == cell }
    prove if name == "DATE" { line[5] == cell }
    prove if name == "TIME" { line[6] == cell }
    prove if name == "LATITUDE" { line[7] == cell }
    prove if name == "LONGITUDE" { line[8] == cell }
    prove if name == "BTLNBR" { line[9] == cell }
    prove line.has(cell)
  }
}

// These are two lines of data with the same cruise, station, cast and sample number.
spec fn is_repeat(input: [u8], first: Int, second: Int) -> Bool {
  (names, numbers) = (layout.names_of(input), layout.sample_lines(input))
  (one, other) = (cells_of(line_at(input, first)), cells_of(line_at(input, second)))
  first < second
    and numbers.has(first)
    and numbers.has(second)
    and cell_under("EXPOCODE", names, one) == cell_under("EXPOCODE", names, other)
    and unpadded(cell_under("STNNBR", names, one)) == unpadded(cell_under("STNNBR", names, other))
    and unpadded(cell_under("CASTNO", names, one)) == unpadded(cell_under("CASTNO", names, other))
    and unpadded(cell_under("SAMPNO", names, one)) == unpadded(cell_under("SAMPNO", names, other))
}

pub proof fn a_repeat_is_never_accepted(input: [u8], first: Int, second: Int) {
  require is_repeat(input, first, second)
  claim not exchange.read(input) succeeds

  if exchange.read(input) returns file {
    numbers = layout.sample_lines(input)
    if numbers.find(first) is some(one) and numbers.find(second) is some(other) {
      prove file.samples.all[one].line == first and file.samples.all[other].line == second
      prove file.samples.all[one].identity == file.samples.all[other].identity
    }
  }
}

pub proof fn only_a_repeat_is_called_one(input: [u8]) {
  claim if exchange.read(input) fails Rejection { problem: :duplicate(found), .. } {
    is_repeat(input, found.first_line, found.second_line)
  }
}

// Joining two files, as cat does, never gives a table of just the first.
pub proof fn a_joined_file_is_never_lost(first: [u8], second: [u8], joined: [u8]) {
  require first.ends_with("\n") and joined == first + second
  require exchange.read(first) succeeds and exchange.read(second) succeeds
  claim not exchange.read(joined) succeeds

  texts_join(first[..first.size - 1], second)
  texts_join(first[..first.size - 1], "")
  prove first == first[..first.size - 1] + "\n" + ""
  prove texts(joined) == texts(first) + texts(second)
  texts_are_filled_lines(first)
  texts_are_filled_lines(second)
  texts_are_filled_lines(joined)
  first_end = layout.end_index(first)
  second_end = texts(first).size + layout.end_index(second)
  prove filled_line(joined, first_end) == filled_line(first, first_end)
  prove layout.is_end_marker(filled_line(joined, first_end))
  prove layout.end_index(joined) <= first_end
  prove filled_line(joined, second_end) == filled_line(second, layout.end_index(second))
  prove filled_line(joined, second_end - 1) == filled_line(second, layout.end_index(second) - 1)
  prove not layout.may_follow(filled_line(joined, second_end), filled_line(joined, second_end - 1))
  prove not layout.is_one_file(joined)
}

spec fn texts(input: [u8]) -> [[u8]] {
  input.parts('\n').map(raw => layout.without_padding(raw)).filter(line => line != "")
}

proof fn texts_join(first: [u8], second: [u8]) {
  claim texts(first + "\n" + second) == texts(first) + texts(second)

  parts_join(first, '\n', second)
}

proof fn texts_are_filled_lines(input: [u8]) {
  claim texts(input).size == filled_lines(input).size
  claim every index, line in texts(input) { line == filled_line(input, index) }

  raws = input.parts('\n')
  texts_so_far(input, raws.size)
  prove raws[..raws.size] == raws
}

proof fn texts_so_far(input: [u8], count: Int) {
  require 0 <= count <= input.parts('\n').size
  claim input.parts('\n')[..count]
      .map(raw => layout.without_padding(raw))
      .filter(line => line != "")
    == range_list(1, count + 1)
      .filter(number => line_at(input, number) != "")
      .map(number => line_at(input, number))

  if count > 0 {
    texts_so_far(input, count - 1)
    prove line_at(input, count) == layout.without_padding(input.parts('\n')[count - 1])
  }
}
