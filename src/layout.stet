// Where things are in a bottle file, in terms of its bytes and its line numbers. The reader's
// claims are written in these words. None of this runs, or calls the reader's functions.
import ./cells { cells_of, is_absent }
import ./columns { cell_under }

// The line that an editor shows at this number, without its padding or a byte-order mark.
pub spec fn line_at(input: [u8], number: Int) -> [u8] {
  opaque
  raw = input.parts('\n').get(number - 1) else return []
  trimmed_line(raw)
}

pub spec fn trimmed_line(raw: [u8]) -> [u8] { (raw.strip_prefix("\u{feff}") else raw).trim() }

// The numbers of the lines that aren't blank. An index below is a position in this list.
pub spec fn filled_lines(input: [u8]) -> [Int] {
  claim every later in 0..result.size {
    every earlier in 0..later { result[earlier] < result[later] }
  }

  range_list(1, input.parts('\n').size + 1).filter(number => line_at(input, number) != "")
}

pub spec fn filled_line(input: [u8], index: Int) -> [u8] {
  line_at(input, filled_lines(input).get(index) else 0)
}

pub spec fn is_end_marker(line: [u8]) -> Bool {
  opaque
  line.starts_with("END_DATA") and every at in 8..line.size { line[at] == ',' or line[at] == ' ' }
}

// The index of the first line that starts with END_DATA, or the number of lines if there's none.
pub spec fn end_index(input: [u8]) -> Int {
  numbers = filled_lines(input)
  numbers.find_where(number => line_at(input, number).starts_with("END_DATA")) else numbers.size
}

// The names are on the first line after the stamp that isn't a comment, and the units come next.
pub spec fn names_index(input: [u8]) -> Int { past_comments(input, 1) }

pub spec fn past_comments(input: [u8], from: Int) -> Int {
  decreases filled_lines(input).size - from
  claim from <= result
  claim every index in from..result { filled_line(input, index).starts_with("#") }
  claim if result < filled_lines(input).size { not filled_line(input, result).starts_with("#") }

  is_comment = from < filled_lines(input).size and filled_line(input, from).starts_with("#")
  if is_comment { past_comments(input, from + 1) } else { from }
}

pub spec fn names_on(line: [u8]) -> [Text] { cells_of(line).map(name => in_capitals(name)) }

spec fn in_capitals(name: Text) -> Text {
  if name.size <= Size.max_items() { name.upper_ascii() } else { name }
}

pub spec fn names_of(input: [u8]) -> [Text] { names_on(filled_line(input, names_index(input))) }

pub spec fn units_of(input: [u8]) -> [Text] { cells_of(filled_line(input, names_index(input) + 1)) }

// The numbers of all the lines between the units and END_DATA that aren't blank.
pub spec fn sample_lines(input: [u8]) -> [Int] {
  (first, end) = (names_index(input) + 2, end_index(input))
  if first <= end { filled_lines(input)[first..end] } else { [] }
}

pub spec fn rows_of(input: [u8]) -> [List<Text>] {
  sample_lines(input).map(number => cells_of(line_at(input, number)))
}

// The file keeps every rule of the format, though it may repeat a sample.
pub spec fn is_well_formed(input: [u8]) -> Bool {
  names = names_of(input)
  not hides_a_line(input)
    and opens_file(filled_line(input, 0))
    and names_index(input) + 2 <= end_index(input) < filled_lines(input).size
    and is_end_marker(filled_line(input, end_index(input)))
    and ends_in_free_text(input)
    and is_row(filled_line(input, names_index(input)))
    and columns.are_usable(names)
    and is_units_row(filled_line(input, names_index(input) + 1), names)
    and every number in sample_lines(input) { is_sample_row(line_at(input, number), names) }
}

pub spec fn hides_a_line(input: [u8]) -> Bool {
  opaque
  any raw in input.parts('\n') { has_inner_return(raw) }
}

// A carriage return has text, which is any byte above a space, somewhere on each side of it.
pub spec fn has_inner_return(raw: [u8]) -> Bool {
  opaque
  any at in 0..raw.size {
    raw[at] == '\r'
      and (any earlier in 0..at { raw[earlier] > ' ' })
      and (any later in at + 1..raw.size { raw[later] > ' ' })
  }
}

pub spec fn opens_file(line: [u8]) -> Bool { line.cut(',').0.trim() == "BOTTLE" }

// The stamp stands alone, or has a date of eight digits.
pub spec fn is_clear_stamp(line: [u8]) -> Bool {
  rest = (line.cut(',').1 else []).trim()
  is_bare = every byte in rest { byte == ',' or byte == ' ' }
  is_dated = rest.size >= 8 and every at in 0..8 { '0' <= rest[at] <= '9' }
  opens_file(line) and (is_bare or is_dated)
}

// The line isn't a comment, and mentions all four identity columns, whatever stands between them.
pub spec fn looks_like_names(line: [u8]) -> Bool {
  opaque
  not line.starts_with("#")
    and mentions(line, "EXPOCODE")
    and mentions(line, "STNNBR")
    and mentions(line, "CASTNO")
    and mentions(line, "SAMPNO")
}

// The name is somewhere in the line, in either case, once the line's NUL bytes are left out.
pub spec fn mentions(line: [u8], name: [u8]) -> Bool { as_searched(line).contains(name) }

pub spec fn as_searched(line: [u8]) -> [u8] {
  line.filter(byte => byte != 0).map(byte => byte.upper_ascii())
}

// What follows END_DATA has no clear stamp, no column names, no END_DATA of its own, and nothing
// that looks like a sample unless it starts with #.
pub spec fn ends_in_free_text(input: [u8]) -> Bool {
  every index in end_index(input) + 1..filled_lines(input).size {
    may_follow(filled_line(input, index), filled_line(input, index - 1), names_of(input))
  }
}

pub spec fn may_follow(line: [u8], previous: [u8], names: [Text]) -> Bool {
  opaque
  not is_clear_stamp(line)
    and not looks_like_names(line)
    and (if is_end_marker(line) { is_end_marker(previous) })
    and (if looks_like_sample(line, names) { line.starts_with("#") })
}

pub spec fn is_row(line: [u8]) -> Bool {
  opaque
  is_utf8(line) and every cell in cells_of(line) { not cell.starts_with("\"") }
}

pub spec fn is_row_under(line: [u8], names: [Text]) -> Bool {
  is_row(line) and cells_of(line).size == names.size
}

// Unlike the other rows, this one may start with #.
pub spec fn is_units_row(line: [u8], names: [Text]) -> Bool {
  opaque
  units = cells_of(line)
  is_row_under(line, names)
    and (every cell in identity_cells(names, units) { cell == "" })
    and every at, name in names {
      if name.ends_with("_FLAG_W") { units[at] == "" }
    }
}

pub spec fn is_sample_row(line: [u8], names: [Text]) -> Bool {
  opaque
  row = cells_of(line)
  not line.starts_with("#")
    and is_row_under(line, names)
    and has_sound_flags(names, row)
    and is_identified(names, row)
}

// The line has a cell for each column, and none of its identity cells is empty. It needn't be a row
// that could be read, so it may have quotes, a fill value for a station, or bytes that aren't
// UTF-8.
pub spec fn looks_like_sample(line: [u8], names: [Text]) -> Bool {
  row = cells_of(line.utf8_lossy())
  row.size == names.size and every cell in identity_cells(names, row) { cell != "" }
}

pub spec fn has_sound_flags(names: [Text], row: [Text]) -> Bool {
  every at, name in names {
    cell = row.get(at) else ""
    if name.ends_with("_FLAG_W") {
      is_absent(cell) or (cell.size == 1 and '0' <= cell[0] <= '9')
    }
  }
}

pub spec fn is_identified(names: [Text], row: [Text]) -> Bool {
  every cell in identity_cells(names, row) { not is_absent(cell) }
}

spec fn identity_cells(names: [Text], row: [Text]) -> [Text] {
  [
    cell_under("EXPOCODE", names, row),
    cell_under("STNNBR", names, row),
    cell_under("CASTNO", names, row),
    cell_under("SAMPNO", names, row),
  ]
}
