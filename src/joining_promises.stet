// The harms that joining files, as cat does, must never do. A cruise would be lost if the result
// passed for one file.
part joining_lemmas

import ./cells { cells_of }
import ./columns
import ./exchange
import ./layout { as_searched, filled_line, filled_lines, line_at, trimmed_line }

// This is the general promise, and the next two are cases of it. An accepted file gives no table
// once anything is joined after it that has the four identity names on a line after its first. They
// may have any separators, quotes or NUL bytes, and no line break need part the two files.
pub proof fn joining_anything_with_names_is_rejected(
  first: [u8],
  second: [u8],
  joined: [u8],
  index: Int,
) {
  require joined == first + second and exchange.read(first) succeeds
  require 1 <= index < filled_lines(second).size
  require layout.looks_like_names(filled_line(second, index))
  claim not exchange.read(joined) succeeds

  joined_names_are_not_free_text(first, second, joined, index)
}

// In particular, the second file may be cut short or damaged, as long as its column names are
// there.
pub proof fn joining_a_partial_file_is_rejected(first: [u8], second: [u8], joined: [u8]) {
  require joined == first + second and exchange.read(first) succeeds
  require columns.has_identity_columns(layout.names_of(second))
  claim not exchange.read(joined) succeeds

  names_look_like_names(filled_line(second, layout.names_index(second)))
  joining_anything_with_names_is_rejected(first, second, joined, layout.names_index(second))
}

// Or it may be a file that's accepted alone.
pub proof fn joining_a_whole_file_is_rejected(first: [u8], second: [u8], joined: [u8]) {
  require joined == first + second
  require exchange.read(first) succeeds and exchange.read(second) succeeds
  claim not exchange.read(joined) succeeds

  joining_a_partial_file_is_rejected(first, second, joined)
}

// A file whose line feeds were turned into carriage returns gives no table, whatever is joined to
// either end of it.
pub proof fn a_file_with_returns_is_rejected(front: [u8], file: [u8], back: [u8], joined: [u8]) {
  require joined == front + with_returns(file) + back and exchange.read(file) succeeds
  claim not exchange.read(joined) succeeds

  // There's a carriage return between its stamp and its END_DATA.
  unnumbered_lines_match_the_layout(file)
  a_return_parts_two_lines(file, layout.end_index(file))
  an_inner_return_survives(front, with_returns(file), back)
}

spec fn with_returns(file: [u8]) -> [u8] {
  file.map(byte => if byte == '\n' { '\r' } else { byte })
}
