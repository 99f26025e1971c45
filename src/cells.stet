// The cells of a line, and the fill value that stands for a missing one.
import unicode

// The format has no quoting, and pads cells with spaces that mean nothing. A no-break space goes
// too, or it would hide a fill value.
pub fn split(line: Str) -> List<Text> {
  claim result == cells_of(line)

  line.split(',').map(cell => copy unicode.trim(cell))
}

// The pieces between a line's commas, each without the spaces around it.
pub spec fn cells_of(line: [u8]) -> [Text] { line.parts(',').map(piece => trimmed(piece)) }

spec fn trimmed(piece: [u8]) -> Text {
  if is_utf8(piece) and piece.size <= Size.max_items() { unicode.trim(piece) } else { "" }
}

// This is -999 as the specification writes it: bare, or with a point and any number of zeros.
pub spec fn is_written_fill(cell: [u8]) -> Bool {
  cell == "-999" or (cell.starts_with("-999.") and every at in 5..cell.size { cell[at] == '0' })
}

pub spec fn is_absent(cell: Text) -> Bool {
  opaque

  claim if is_plainly_absent(cell) { result }

  is_plainly_absent(cell) or is_plainly_absent(trimmed(as_seen(cell.bytes)))
}

// The cell is empty, or is -999 as written or as a number.
spec fn is_plainly_absent(cell: Text) -> Bool {
  is_fill_number =
    cell.size <= Size.max_items() and cell.starts_with("-") and cell.to_float() == -999.0
  cell == "" or is_written_fill(cell.bytes) or is_fill_number
}

// The cell without its invisible characters, and with - for any dash and E for Fortran's D.
spec fn as_seen(cell: [u8]) -> [u8] { utf8_chars(cell).flat_map(code => seen_for(code)) }

spec fn seen_for(code: Int) -> [u8] {
  if 0x2010 <= code <= 0x2015 or code == 0x2212 { return "-" }
  if code == 'D' or code == 'd' { return "E" }

  is_control = code <= 0x1f or code == 0x7f
  is_zero_width = 0x200b <= code <= 0x200f or code == 0x2060 or code == 0xfeff
  if is_control or is_zero_width or code > 0x10_ffff { [] } else { utf8_of(code) }
}

pub fn is_missing(cell: Str) -> Bool {
  claim result == is_absent(cell)
  claim if cell.is_empty() or is_written_fill(cell.bytes) { result }
  claim if not cell.is_empty() and '!' <= cell[0] <= '~' and cell[0] != '-' { not result }

  if is_plainly_missing(cell) { return true }

  // Nearly every cell has nothing to undo, and this saves copying it.
  if cell.bytes.all(is_plain) {
    proof plain_is_seen_as_written(cell.bytes)
    prove trimmed(cell.bytes) == cell
    return false
  }

  is_plainly_missing(without_spaces(undisguised(cell)))
}

fn without_spaces(cell: Str) -> Str {
  claim result == trimmed(cell.bytes)
  claim if cell.size > 0 and '!' <= cell[0] <= '~' { result.size > 0 and result[0] == cell[0] }

  bare = unicode.trim(cell)
  prove if cell.size > 0 and '!' <= cell[0] <= '~' { bare.size > 0 and bare == cell[..bare.size] }
  bare
}

// A byte that neither `undisguised` nor `without_spaces` would change.
fn is_plain(byte: u8) -> Bool { '!' <= byte <= '~' and byte != 'D' and byte != 'd' }

fn undisguised(cell: Str) -> Text {
  claim result == as_seen(cell.bytes)

  var plain = ""
  for char in cell.chars {
    invariant plain.bytes + as_seen(_rest.bytes) == as_seen(cell.bytes)

    match char {
      '\u{2010}'..='\u{2015}' | '\u{2212}' => plain.push('-')
      'D' | 'd' => plain.push('E')
      '\u{0}'..='\u{1f}' | '\u{7f}' | '\u{200b}'..='\u{200f}' | '\u{2060}' | '\u{feff}' => {}
      else => plain.push_char(char)
    }
  }

  plain
}

fn is_plainly_missing(cell: Str) -> Bool {
  claim result == is_plainly_absent(cell)

  if not cell.starts_with("-") { return cell.is_empty() }
  if cell == "-999" { return true }
  if cell.starts_with("-999.") and cell.bytes[5..].all(digit => digit == '0') { return true }

  // Whoever reads the table would also take -0999 or -9.99E+02 for a reading of -999.
  cell.to_float() == -999.0
}

// Returns the cell as it was written, or none if it's missing. Readings stay text, so that they
// keep the precision that they were reported with.
pub fn reading(cell: Str) -> Text? {
  claim result == if is_missing(cell) { none } else { cell }
  claim if result is some(text) { not is_written_fill(text.bytes) }

  if is_missing(cell) { none } else { copy cell }
}

proof fn plain_is_seen_as_written(cell: [u8]) {
  require every byte in cell { is_plain(byte) }
  decreases cell.size
  claim as_seen(cell) == cell

  if cell.size > 0 { plain_is_seen_as_written(cell[1..]) }
}
