// The harms that the program must never do, worded without looking at how it works.
import ./cells { cells_of, is_absent }
import ./columns { cell_under, measured_names }
import ./exchange { Rejection }
import ./layout { as_searched, filled_line, filled_lines, line_at }
import ./position
import ./samples { unpadded }
import ./tidy { cells_for }
import ./view { View }

// Only the parameter's name and its unit are left out here, since they don't come from a sample.
pub proof fn the_fill_value_is_never_printed(
  view: View,
  name: Text,
  names: [Text],
  units: [Text],
  row: [Text],
) {
  claim every at, cell in cells_for(view, name, names, units, row) {
    if at != position.parameter and at != position.unit {
      cell == "" or not (cells.is_written_fill(cell.bytes) or is_absent(cell))
    }
  }
}

// Every reading, flag, date and position of a sample is in one of its rows, if it has any rows.
// It's there as written, unless it's the row's value and --decimals has rounded it.
pub proof fn no_cell_is_lost(view: View, names: [Text], units: [Text], row: [Text], column: Int) {
  require columns.are_usable(names) and measured_names(names).size > 0
  require row.size == names.size and 0 <= column < row.size and not is_absent(row[column])
  claim any name in measured_names(names) {
    line = cells_for(view, name, names, units, row)
    line.has(row[column])
      or (view.decimals is not none and line[position.value] == view.reading_for(row[column]))
  }

  name = names[column]
  prove cell_under(name, names, row) == row[column]
  if columns.is_measured(name, names) {
    // A reading is the value in its own row.
    prove cells_for(view, name, names, units, row)[position.value] == view.reading_for(row[column])
  } else if name.ends_with("_FLAG_W") {
    // A flag is in the row of the column that it's named after.
    if names.first_where(other => name == other + "_FLAG_W" and not other.ends_with("_FLAG_W"))
        is some(owner) {
      prove measured_names(names).has(owner)
      prove cells_for(view, owner, names, units, row)[position.flag] == row[column]
    }
  } else {
    // Anything else is about the sample, and so is in every row, including the first.
    line = cells_for(view, measured_names(names)[0], names, units, row)
    cell = row[column]
    prove if name == "LONGITUDE" { line[position.longitude] == cell }
    prove if name == "BTLNBR" { line[position.bottle] == cell }
  }
}

// Every unit in a file is in its own column's rows, unless it's that of a date, a position or the
// like, which may have no rows.
pub proof fn no_unit_is_lost(view: View, input: [u8], row: [Text], column: Int) {
  spec names = layout.names_of(input)
  spec units = layout.units_of(input)

  require exchange.read(input) succeeds and 0 <= column < units.size and units[column] != ""

  claim measured_names(names).has(names[column]) or columns.context_names.has(names[column])
  claim cells_for(view, names[column], names, units, row)[position.unit] == units[column]

  prove layout.is_units_row(filled_line(input, layout.names_index(input) + 1), names)
  prove cell_under(names[column], names, units) == units[column]
}

// No column that's called a flag gets rows in the table.
pub proof fn a_flag_is_never_a_measurement(input: [u8]) {
  require exchange.read(input) succeeds
  claim every name in measured_names(layout.names_of(input)) { not columns.speaks_of_flag(name) }
}

// In a file that's accepted, any line that looks like a sample is read as one, unless it's part of
// the file's frame, or has been set aside with # above the names or below END_DATA.
pub proof fn no_sample_is_left_out(input: [u8], index: Int) {
  require exchange.read(input) succeeds and 0 <= index < filled_lines(input).size
  require layout.looks_like_sample(filled_line(input, index), layout.names_of(input))

  spec names_at = layout.names_index(input)
  spec end_at = layout.end_index(input)
  claim layout.sample_lines(input).has(filled_lines(input)[index])
    or (index == 0 or index == names_at or index == end_at)
    or (filled_line(input, index).starts_with("#") and (index < names_at or index > end_at))

  line = filled_line(input, index)
  if index == names_at + 1 {
    prove not layout.is_units_row(line, layout.names_of(input))
  } else if index > end_at {
    prove layout.may_follow(line, filled_line(input, index - 1), layout.names_of(input))
  }
}

// These are two lines of data with the same cruise, station, cast and sample number.
spec fn is_repeat(input: [u8], first: Int, second: Int) -> Bool {
  (names, numbers) = (layout.names_of(input), layout.sample_lines(input))
  (one, other) = (cells_of(line_at(input, first)), cells_of(line_at(input, second)))
  first < second
    and numbers.has(first)
    and numbers.has(second)
    and cell_under("EXPOCODE", names, one) == cell_under("EXPOCODE", names, other)
    and unpadded(cell_under("STNNBR", names, one)) == unpadded(cell_under("STNNBR", names, other))
    and unpadded(cell_under("CASTNO", names, one)) == unpadded(cell_under("CASTNO", names, other))
    and unpadded(cell_under("SAMPNO", names, one)) == unpadded(cell_under("SAMPNO", names, other))
}

pub proof fn a_repeat_is_never_accepted(input: [u8], first: Int, second: Int) {
  require is_repeat(input, first, second)
  claim not exchange.read(input) succeeds

  if exchange.read(input) returns file {
    numbers = layout.sample_lines(input)
    if numbers.find(first) is some(one) and numbers.find(second) is some(other) {
      // The claim on Samples rules this out.
      prove file.samples.all[one].identity == file.samples.all[other].identity
    }
  }
}

pub proof fn only_a_repeat_is_called_one(input: [u8]) {
  claim if exchange.read(input) fails Rejection { problem: :duplicate(found), .. } {
    is_repeat(input, found.first_line, found.second_line)
  }
}

// Joining two files, as cat does, never gives a table, whether or not a line break parts them.
pub proof fn a_joined_file_is_never_lost(first: [u8], second: [u8], joined: [u8]) {
  require joined == first + second
  require exchange.read(first) succeeds and exchange.read(second) succeeds
  claim not exchange.read(joined) succeeds

  a_partial_file_is_never_lost(first, second, joined)
}

// Nor is a second file lost if it's cut short or damaged, as long as its column names are there.
pub proof fn a_partial_file_is_never_lost(first: [u8], second: [u8], joined: [u8]) {
  require joined == first + second and exchange.read(first) succeeds
  require columns.has_identity_columns(layout.names_of(second))
  claim not exchange.read(joined) succeeds

  names_look_like_names(filled_line(second, layout.names_index(second)))
  a_resaved_file_is_never_lost(first, second, joined, layout.names_index(second))
}

// Nor need its names be a row that could be read. They may have any separators, quotes or NUL
// bytes, on any line after its first.
pub proof fn a_resaved_file_is_never_lost(first: [u8], second: [u8], joined: [u8], index: Int) {
  require joined == first + second and exchange.read(first) succeeds
  require 1 <= index < filled_lines(second).size
  require layout.looks_like_names(filled_line(second, index))
  claim not exchange.read(joined) succeeds

  // The second file's first line may run on from the first's last, but the rest stay as they were.
  (opening, after) = second.cut('\n')
  rest = after else []
  texts_are_filled_lines(first)
  texts_are_filled_lines(second)
  texts_are_filled_lines(joined)
  prove 1 <= index < texts(second).size
  prove second == opening + "\n" + rest
  prove joined == (first + opening) + "\n" + rest
  texts_join(opening, rest)
  texts_join(first + opening, rest)

  // The first file's END_DATA is still there, among the lines before the seam.
  the_end_survives(first, opening)
  seam = texts(first + opening).size
  prove any at in 0..seam { filled_line(joined, at).starts_with("END_DATA") }

  // The second file's column names come after the seam, where they aren't allowed.
  names_at = seam - texts(opening).size + index
  prove not layout.may_follow(
    filled_line(joined, names_at),
    filled_line(joined, names_at - 1),
    layout.names_of(joined),
  )
}

// A file whose line feeds were turned into carriage returns gives no table, whatever is joined to
// either end of it.
pub proof fn a_file_with_returns_is_never_lost(front: [u8], file: [u8], back: [u8], joined: [u8]) {
  require joined == front + with_returns(file) + back and exchange.read(file) succeeds
  claim not exchange.read(joined) succeeds

  // There's a carriage return between its stamp and its END_DATA.
  texts_are_filled_lines(file)
  a_return_parts_two_lines(file, layout.end_index(file))
  an_inner_return_survives(front, with_returns(file), back)
}

spec fn with_returns(file: [u8]) -> [u8] {
  file.map(byte => if byte == '\n' { '\r' } else { byte })
}

spec fn has_text(bytes: [u8]) -> Bool {
  any byte in bytes { byte > ' ' }
}

proof fn a_return_parts_two_lines(file: [u8], index: Int) {
  require 1 <= index < texts(file).size
  require has_text(texts(file)[0]) and has_text(texts(file)[index])
  decreases file.size
  claim layout.has_inner_return(with_returns(file))

  (line, after) = file.cut('\n')
  rest = after else []
  one_text_at_most(line)
  prove file == line + "\n" + rest
  texts_join(line, rest)
  if texts(line).size == 0 {
    a_return_parts_two_lines(rest, index)
    prove with_returns(file) == with_returns(line + "\n") + with_returns(rest) + []
    a_line_keeps_its_return(with_returns(line + "\n"), with_returns(rest), [])
  } else {
    text_is_from_the_file(line, 0)
    text_is_from_the_file(rest, index - 1)
    if line.find_where(byte => byte > ' ') is some(earlier)
        and rest.find_where(byte => byte > ' ') is some(later) {
      prove with_returns(file)[earlier] > ' '
      prove with_returns(file)[line.size] == '\r'
      prove with_returns(file)[line.size + 1 + later] > ' '
    }
  }
}

proof fn text_is_from_the_file(file: [u8], index: Int) {
  require 0 <= index < texts(file).size and has_text(texts(file)[index])
  decreases file.size
  claim has_text(file)

  (line, after) = file.cut('\n')
  one_text_at_most(line)
  if after is some(rest) {
    prove file == line + "\n" + rest
    texts_join(line, rest)
    if index >= texts(line).size { text_is_from_the_file(rest, index - texts(line).size) }
  }
}

proof fn an_inner_return_survives(front: [u8], part: [u8], back: [u8]) {
  require layout.has_inner_return(part) and not part.has('\n')
  decreases front.size + back.size
  claim layout.hides_a_line(front + part + back)

  if front.cut('\n') is (line, some(rest)) {
    an_inner_return_survives(rest, part, back)
  } else if back.cut('\n') is (line, some(rest)) {
    an_inner_return_survives(front, part, line)
  }
}

proof fn a_line_keeps_its_return(front: [u8], part: [u8], back: [u8]) {
  require layout.has_inner_return(part)
  claim layout.has_inner_return(front + part + back)
}

proof fn names_look_like_names(line: [u8]) {
  require not line.starts_with("#") and columns.has_identity_columns(layout.names_on(line))
  claim layout.looks_like_names(line)

  // Each of the four is a cell, and so is somewhere in the line.
  a_name_is_mentioned(line, "EXPOCODE")
  a_name_is_mentioned(line, "STNNBR")
  a_name_is_mentioned(line, "CASTNO")
  a_name_is_mentioned(line, "SAMPNO")
}

proof fn a_name_is_mentioned(line: [u8], name: Text) {
  require layout.names_on(line).has(name) and not name.has(0)
  decreases line.size
  claim layout.mentions(line, name)

  (piece, after) = line.cut(',')
  cell = cells_of(line)[0]
  if layout.names_on(line)[0] == name {
    filter_all(cell.bytes, byte => byte != 0)
    prove layout.mentions(cell.bytes, name)
    a_mention_survives(cell.bytes, piece, name)
    a_mention_survives(piece, line, name)
  } else if after is some(rest) {
    a_name_is_mentioned(rest, name)
    a_mention_survives(rest, line, name)
  }
}

proof fn a_mention_survives(part: [u8], whole: [u8], name: [u8]) {
  require whole.contains(part) and layout.mentions(part, name)
  claim layout.mentions(whole, name)

  if whole.find_bytes(part) is some(at) {
    (front, back) = (whole[..at], whole[at + part.size..])
    prove as_searched(whole) == as_searched(front) + as_searched(part) + as_searched(back)
  }
}

spec fn has_end(input: [u8]) -> Bool {
  any line in texts(input) { line.starts_with("END_DATA") }
}

// Adding to a file's last line can't hide its END_DATA.
proof fn the_end_survives(input: [u8], more: [u8]) {
  require has_end(input) and not more.has('\n')
  decreases input.size
  claim has_end(input + more)

  (line, after) = input.cut('\n')
  if after is some(rest) {
    texts_join(line, rest)
    texts_join(line, rest + more)
    if has_end(rest) { the_end_survives(rest, more) } else { prove has_end(line) }
  } else {
    one_text_at_most(input)
    one_text_at_most(input + more)
    the_start_survives(input, more)
  }
}

proof fn the_start_survives(line: [u8], more: [u8]) {
  require layout.trimmed_line(line).starts_with("END_DATA")
  claim layout.trimmed_line(line + more).starts_with("END_DATA")
}

proof fn one_text_at_most(line: [u8]) {
  require not line.has('\n')
  claim texts(line).size <= 1
  claim layout.trimmed_line(line) == (texts(line).first() else [])
}

// The lines that aren't blank, without their numbers, which joining would change.
spec fn texts(input: [u8]) -> [[u8]] {
  input.parts('\n').map(raw => layout.trimmed_line(raw)).filter(line => line != "")
}

proof fn texts_join(first: [u8], second: [u8]) {
  claim texts(first + "\n" + second) == texts(first) + texts(second)

  parts_join(first, '\n', second)
}

proof fn texts_are_filled_lines(input: [u8]) {
  claim texts(input).size == filled_lines(input).size
  claim every index, line in texts(input) { line == filled_line(input, index) }

  raws = input.parts('\n')
  texts_so_far(input, raws.size)
}

proof fn texts_so_far(input: [u8], count: Int) {
  require 0 <= count <= input.parts('\n').size
  claim input.parts('\n')[..count].map(raw => layout.trimmed_line(raw)).filter(line => line != "")
    == range_list(1, count + 1)
      .filter(number => line_at(input, number) != "")
      .map(number => line_at(input, number))

  if count > 0 {
    texts_so_far(input, count - 1)
    prove line_at(input, count) == layout.trimmed_line(input.parts('\n')[count - 1])
  }
}
