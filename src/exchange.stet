// Reads a WHP-Exchange bottle file: a stamp, comments, column names, units, samples and END_DATA.
import ./cells { cells_of }
import ./columns { ColumnProblem, Columns, cell_under }
import ./layout { line_at }
import ./samples { Duplicate, Identity, Sample, Samples, unpadded }

pub type BottleFile {
  pub readonly columns: Columns,
  pub readonly units: List<Text>,
  pub readonly samples: Samples,
}
  claim @units.size == @columns.names.size
  claim every sample in @samples.all { sample.cells.size == @columns.names.size }
  claim every sample in @samples.all {
    is_identity_of(sample.identity, @columns.names, sample.cells)
  }

spec fn is_identity_of(identity: Identity, names: [Text], row: [Text]) -> Bool {
  opaque
  identity.cruise == cell_under("EXPOCODE", names, row)
    and identity.station == unpadded(cell_under("STNNBR", names, row))
    and identity.cast == unpadded(cell_under("CASTNO", names, row))
    and identity.sample == unpadded(cell_under("SAMPNO", names, row))
}

pub type Problem =
  | return_ends_lines
  | return_inside_line
  | no_stamp
  | ctd_file
  | no_end_marker
  | text_on_end_marker
  | second_file
  | second_end_marker
  | appended_sample
  | no_header
  | no_units
  | unit_under_flag(column: Text, unit: Text)
  | late_comment
  | not_utf8
  | quoted_cell
  | bad_columns(ColumnProblem)
  | cell_count(found: Int, expected: Int)
  | unidentified(column: Text)
  | bad_flag(column: Text, cell: Text)
  | duplicate(Duplicate)

fn Problem.message(self) -> Text {
  match self {
    :return_ends_lines =>
      "the file's lines end in carriage returns alone, but LF or CR LF is needed"
    :return_inside_line =>
      "a carriage return has text on both sides, but LF or CR LF is needed to end a line"
    :no_stamp => "expected the BOTTLE stamp that opens a WHP-Exchange bottle file"
    :ctd_file => "this is a CTD profile, and only bottle files are supported"
    :no_end_marker => "the file ends without END_DATA, so it may have been cut short"
    :text_on_end_marker =>
      "END_DATA has more text on its line, as if another file were joined to it"
    :second_file => "another bottle file begins after END_DATA, so read each one by itself, "
      + "or if this is a note, set it aside with a leading #"
    :second_end_marker => "a second END_DATA suggests joined files, so read each one by itself"
    :appended_sample => "this looks like a sample after END_DATA, "
      + "so move it above END_DATA, or set it aside with a leading #"
    :no_header => "expected rows of column names and units before END_DATA"
    :no_units =>
      "expected the row of units, which is blank under EXPOCODE, STNNBR, CASTNO and SAMPNO"
    :unit_under_flag(column, unit) => "a flag has no unit, but {unit} is under {column}"
    :late_comment => "comments have to come before the column names"
    :not_utf8 => "the line isn't UTF-8"
    :quoted_cell => "a cell is in quotes, which WHP-Exchange doesn't use"
    :bad_columns(problem) => problem.message()
    :cell_count(found, expected) => "expected {expected} cells, but found {found}"
    :unidentified(column) => "{column} is missing, so the sample can't be identified"
    :bad_flag(column, cell) => "{column} should be one digit, but is {cell}"
    :duplicate(duplicate) => duplicate.message()
  }
}

pub data Rejection { line: Int, problem: Problem }

pub fn Rejection.message(self) -> Text { "line {@line}: {@problem.message()}" }

// `read` has claims about when it reports these three faults. Their proofs need to know that no
// other stage reports one, so each long stage claims that its own faults are ordinary.
spec fn Rejection.is_ordinary(self) -> Bool {
  not (@problem is :return_ends_lines | :return_inside_line | :duplicate(_))
}

// A line stays bytes until its cells are needed, since older files have comments in Latin-1.
type Line { number: Int, bytes: [u8] }

fn Line.rejection(self, take problem: Problem) -> Rejection { Rejection { line: @number, problem } }

fn Line.first_cell(self) -> [u8] { @bytes.cut(',').0.trim() }

fn Line.is_comment(self) -> Bool { @bytes.starts_with("#") }

// A spreadsheet pads every line with commas, including this one.
fn Line.is_end_marker(self) -> Bool {
  claim result == layout.is_end_marker(@bytes)

  @bytes.strip_prefix("END_DATA") is some(rest) and rest.all(byte => byte is ',' | ' ')
}

// Free text may follow END_DATA, so a line such as "BOTTLE, 12 leaked" doesn't count. A stamp does
// if it stands alone or has its date.
fn Line.is_clear_stamp(self) -> Bool {
  claim result == layout.is_clear_stamp(@bytes)

  date = (@bytes.cut(',').1 else "").trim()
  is_dated = date.size >= 8 and date[..8].all(byte => byte.is_digit())
  @first_cell() == "BOTTLE" and (is_dated or date.all(byte => byte is ',' | ' '))
}

fn Line.cells(self) -> List<Text> {
  claim succeeds == layout.is_row(@bytes)
  claim if succeeds { result == cells_of(@bytes) }

  text = @bytes.utf8() else fail @rejection(:not_utf8)
  row = cells.split(text)

  // Quotes would hide a fill value or a repeated identity.
  if row.any(cell => cell.starts_with("\"")) { fail @rejection(:quoted_cell) }
  row
}

fn Line.names(self) -> List<Text> { @cells().map(name => name.upper_ascii()) }

// This doesn't use `names`, since a spreadsheet may have saved a second file with semicolons, with
// quotes, or in UTF-16, which has a NUL beside each letter.
fn Line.looks_like_names(self) -> Bool {
  claim result == layout.looks_like_names(@bytes)

  if @is_comment() { return false }
  text = @bytes.filter(byte => byte != 0).upper_ascii()
  columns.identity_names.all(name => text.contains(name))
}

// Unlike `cells`, this never fails, since a row that couldn't be read mustn't pass for a note or a
// comment.
fn Line.lossy_cells(self) -> List<Text> { cells.split(@bytes.utf8_lossy()) }

type RowKind = units | sample

// Both kinds have a cell for each column. The identity cells are all empty in the units, and all
// filled in a sample.
fn looks_like(kind: RowKind, header: Columns, row: [Text]) -> Bool {
  is_units = kind is :units
  row.size == header.names.size
    and columns.identity_names.all(name => identity_cell(header, row, name).is_empty() == is_units)
}

fn Line.looks_like_sample(self, header: Columns) -> Bool {
  claim result == layout.looks_like_sample(@bytes, header.names)

  looks_like(:sample, header, @lossy_cells())
}

fn Line.cells_under(self, header: Columns) -> List<Text> {
  claim succeeds == layout.is_row_under(@bytes, header.names)
  claim if succeeds {
    result.size == header.names.size and result == cells_of(@bytes)
  }

  row = @cells()
  if row.size != header.names.size { fail @rejection(:cell_count(row.size, header.names.size)) }
  row
}

fn nonblank_lines(input: [u8]) -> List<Line> {
  claim result.map(line => line.number) == layout.filled_lines(input)
  claim every line in result { line.bytes == line_at(input, line.number) }

  var lines = List<Line>(), number = 0
  for raw in input.split('\n') {
    invariant 0 <= number <= input.parts('\n').size
    invariant _rest.remaining() == input.parts('\n')[number..]
    invariant lines.map(line => line.number)
      == range_list(1, number + 1).filter(each => line_at(input, each) != "")
    invariant every line in lines { line.bytes == line_at(input, line.number) }

    number += 1
    bytes = (raw.strip_prefix("\u{feff}") else raw).trim()
    if not bytes.is_empty() { lines.push(Line { number, bytes }) }
  }

  lines
}

spec fn is_sample_on(input: [u8], number: Int, identity: Identity) -> Bool {
  layout.sample_lines(input).has(number)
    and is_identity_of(identity, layout.names_of(input), cells_of(line_at(input, number)))
}

pub fn read(input: [u8]) -> BottleFile {
  // A file is rejected only if it breaks a rule of the format, or has a duplicate.
  claim if succeeds { layout.is_well_formed(input) }
  claim if layout.is_well_formed(input) {
    succeeds or fails Rejection { problem: :duplicate(_), .. }
  }

  claim if succeeds { result.columns.names == layout.names_of(input) }
  claim if succeeds { result.units == layout.units_of(input) }

  // Each line of data gives one sample, in order, with that line's own number and cells.
  claim if succeeds {
    result.samples.all.map(sample => sample.line) == layout.sample_lines(input)
  }

  claim if succeeds {
    every sample in result.samples.all { sample.cells == cells_of(line_at(input, sample.line)) }
  }

  // A duplicate is reported with two different lines of data, which both have its identity.
  claim if fails Rejection { line, problem: :duplicate(found) } {
    found.first_line < found.second_line
      and line == found.second_line
      and is_sample_on(input, found.first_line, found.identity)
      and is_sample_on(input, found.second_line, found.identity)
  }

  // Whatever else such a file seems to lack, its line ends are blamed, and no other file's are.
  claim (fails Rejection { problem: :return_ends_lines, .. })
    == (input.has('\r') and not input.has('\n'))
  claim (fails Rejection { problem: :return_inside_line, .. })
    == (input.has('\n') and layout.hides_a_line(input))

  // Only the first fault is reported, so the order of these stages is the order of faults.
  check_line_ends(input)
  lines = nonblank_lines(input)
  proof the_lines_match_the_layout(input, lines)
  check_stamp(lines)
  end_at = find_end_marker(lines)
  names_at = find_names(lines, end_at)
  header = read_names(lines[names_at])
  check_ending(lines[end_at..], header)
  units = read_units(lines[names_at + 1], header)
  found = read_samples(lines[names_at + 2..end_at], header)
  BottleFile { columns: header, units, samples: found }
}

// Lines that end in CR alone would pass for one line, and could all be lost in a stamp or a note.
fn check_line_ends(input: [u8]) {
  if not input.has('\n') and input.has('\r') {
    fail Rejection { line: 1, problem: :return_ends_lines }
  }

  var number = 0
  for raw in input.split('\n') {
    invariant 0 <= number <= input.parts('\n').size
    invariant _rest.remaining() == input.parts('\n')[number..]
    invariant every done in 0..number { not layout.has_inner_return(input.parts('\n')[done]) }

    number += 1
    if has_inner_return(raw) {
      fail Rejection { line: number, problem: :return_inside_line }
    }
  }
}

fn has_inner_return(raw: [u8]) -> Bool {
  claim result == layout.has_inner_return(raw)

  first = raw.find_where(byte => byte > ' ') else return false
  last = raw.find_last_where(byte => byte > ' ') else return false
  raw[first..last].has('\r')
}

fn check_stamp(lines: [Line]) {
  stamp = lines.first() else fail Rejection { line: 1, problem: :no_stamp }
  if stamp.first_cell() == "CTD" { fail stamp.rejection(:ctd_file) }
  if stamp.first_cell() != "BOTTLE" { fail stamp.rejection(:no_stamp) }
}

fn find_end_marker(lines: [Line]) -> Size {
  // Whatever is joined to END_DATA, its line must never be read as a sample.
  at = lines.find_where(line => line.bytes.starts_with("END_DATA"))
    else fail lines[lines.size - 1].rejection(:no_end_marker)
  if not lines[at].is_end_marker() { fail lines[at].rejection(:text_on_end_marker) }
  at
}

// Passes over the stamp and the comments, and checks that there's room for the names and the units.
fn find_names(lines: [Line], end_at: Size) -> Size {
  var at = 1
  while at < end_at and lines[at].is_comment() {
    invariant 1 <= at and every done in 1..at { lines[done].is_comment() }

    at += 1
  }

  if end_at - at < 2 { fail lines[end_at].rejection(:no_header) }
  at
}

fn read_names(line: Line) -> Columns {
  claim if fails Rejection(fault) { fault.is_ordinary() }
  claim succeeds == (layout.is_row(line.bytes) and columns.are_usable(layout.names_on(line.bytes)))
  claim if succeeds { result.names == layout.names_on(line.bytes) }

  names = line.names()
  Columns.new(names) catch problem { fail line.rejection(:bad_columns(problem)) }
}

// Looks for an added sample or a second file in the lines from END_DATA on. A second file's stamp
// may be unusual, or be joined to a last line that had no line break, and it may be cut short, but
// its samples follow column names.
fn check_ending(lines: [Line], header: Columns) {
  claim if fails Rejection(fault) { fault.is_ordinary() }
  claim succeeds == every at in 1..lines.size {
    layout.may_follow(lines[at].bytes, lines[at - 1].bytes, header.names)
  }

  for at in 1..lines.size {
    line = lines[at]
    if line.is_clear_stamp() or line.looks_like_names() { fail line.rejection(:second_file) }
    if line.is_end_marker() and not lines[at - 1].is_end_marker() {
      fail line.rejection(:second_end_marker)
    }

    if not line.is_comment() and line.looks_like_sample(header) {
      fail line.rejection(:appended_sample)
    }
  }
}

fn read_units(line: Line, header: Columns) -> List<Text> {
  claim if fails Rejection(fault) { fault.is_ordinary() }
  claim succeeds == layout.is_units_row(line.bytes, header.names)
  claim if succeeds {
    result.size == header.names.size and result == cells_of(line.bytes)
  }

  // A unit such as #/ML may be in the first column.
  if line.is_comment() and not looks_like(:units, header, line.lossy_cells()) {
    fail line.rejection(:late_comment)
  }

  units = line.cells_under(header)

  // Without this, a file that lacks the row would lose its first sample.
  if not looks_like(:units, header, units) { fail line.rejection(:no_units) }

  for at, name in header.names {
    if columns.is_flag(name) and not units[at].is_empty() {
      fail line.rejection(:unit_under_flag(name, units[at]))
    }
  }

  units
}

spec fn Line.gives(self, sample: Sample, names: [Text]) -> Bool {
  sample.line == @number
    and sample.cells == cells_of(@bytes)
    and sample.cells.size == names.size
    and is_identity_of(sample.identity, names, sample.cells)
}

fn read_samples(lines: [Line], header: Columns) -> Samples {
  spec are_rows = every line in lines { layout.is_sample_row(line.bytes, header.names) }
  claim if fails Rejection(fault) { fault.is_ordinary() or fault.problem is :duplicate(_) }
  claim if succeeds { are_rows }
  claim if are_rows { succeeds or fails Rejection { problem: :duplicate(_), .. } }
  claim if succeeds { result.all.size == lines.size }
  claim if succeeds {
    every at, sample in result.all { lines[at].gives(sample, header.names) }
  }

  claim if fails Rejection { line, problem: :duplicate(found) } {
    line == found.second_line and any later in 0..lines.size {
      any earlier in 0..later {
        lines[earlier].number == found.first_line
          and lines[later].number == found.second_line
          and is_identity_of(found.identity, header.names, cells_of(lines[earlier].bytes))
          and is_identity_of(found.identity, header.names, cells_of(lines[later].bytes))
      }
    }
  }

  var found = Samples.new()
  for done, line in lines {
    invariant found.all.size == done

    if line.is_comment() { fail line.rejection(:late_comment) }
    row = line.cells_under(header)
    check_flags(line, header, row)
    sample = Sample { line: line.number, identity: identify(line, header, row), cells: row }
    found.add(sample) catch duplicate { fail line.rejection(:duplicate(duplicate)) }
  }

  found
}

// Anything but a digit under a flag's name suggests that the cells don't line up with the names.
fn check_flags(line: Line, header: Columns, row: [Text]) {
  claim succeeds == layout.has_sound_flags(header.names, row)

  for at, name in header.names {
    cell = row[at]
    is_code = cell.size == 1 and cell[0].is_digit()
    if columns.is_flag(name) and not is_code and not cells.is_missing(cell) {
      fail line.rejection(:bad_flag(name, cell))
    }
  }
}

fn identify(line: Line, header: Columns, row: [Text]) -> Identity {
  claim succeeds == layout.is_identified(header.names, row)
  claim if succeeds { is_identity_of(result, header.names, row) }

  for name in columns.identity_names {
    if cells.is_missing(identity_cell(header, row, name)) {
      fail line.rejection(:unidentified(name))
    }
  }

  Identity.of(
    cruise: identity_cell(header, row, "EXPOCODE"),
    station: identity_cell(header, row, "STNNBR"),
    cast: identity_cell(header, row, "CASTNO"),
    sample: identity_cell(header, row, "SAMPNO"),
  )
}

fn identity_cell(header: Columns, row: [Text], name: Str) -> Str {
  claim result == cell_under(name, header.names, row)

  row[header.find(name) else panic("Columns.new requires the identity columns")]
}

// The stages of `read` see only a list of lines, while its claims are about the input.
proof fn the_lines_match_the_layout(input: [u8], lines: [Line]) {
  require lines.map(line => line.number) == layout.filled_lines(input)
  require every line in lines { line.bytes == line_at(input, line.number) }

  claim lines.size == layout.filled_lines(input).size
  claim every at, line in lines {
    line.number == layout.filled_lines(input)[at] and line.bytes == layout.filled_line(input, at)
  }

  spec names_at = layout.names_index(input)
  spec end_at = layout.end_index(input)
  claim end_at == (lines.find_where(line => line.bytes.starts_with("END_DATA")) else lines.size)

  spec body = if names_at + 2 <= end_at { lines[names_at + 2..end_at] } else { [] }
  claim every at, line in body {
    line.number == layout.sample_lines(input)[at] and line.bytes == line_at(input, line.number)
  }

  // So any two of these lines are different lines of data, as a duplicate's have to be.
  claim every later in 0..body.size {
    layout.sample_lines(input).has(body[later].number)
      and every earlier in 0..later { body[earlier].number < body[later].number }
  }
}
